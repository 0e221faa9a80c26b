// Tooltips lie over the controls, and mustn't get in their way.
import test_tabs { BoundingBox, BrowserTab, css, open_tab, role, wait }
import ./helpers { figure, flipped_seats }

with test_tabs

const tooltip = role(:tooltip)

// It has no touch screen, since a pointer shows no tooltip on one.
fn open_window(width: Int, height: Int) -> BrowserTab {
  tab = open_tab("/")
  tab.set_frame_rate(5)
  tab.resize(width, height)
  wait(200ms)
  tab
}

test "the dial's 8 and 1 flip at the first press, though the tooltip of Pop now was showing" {
  set_time_limit(240s)
  (width, height) = each((700, 600), (320, 568), (1280, 720))
  tab = open_window(width, height)
  number = each("8", "1")
  arm = "Arm {number}, normal"
  box = tab.bounding_box(arm)
  tab.hover(css(".pop-now"))
  wait(400ms)
  expect tab.has_text(tooltip, "Skip the wait")
  tab.point_at(arm, box.width / 2, each(box.height / 2, 2.0))
  tab.pointer_down()
  wait(1s)
  expect flipped_seats(tab) == [number] and figure(tab, "flashes") == ["1"]
}

// Gives the boxes of the element that's pressed and those around it. Sliding off makes no click.
fn press_at(tab: BrowserTab, x: F64, y: F64) -> List<BoundingBox> {
  tab.point_at(css("main"), x, y)
  tab.pointer_down()
  pressed = tab.bounding_boxes(css(":active"))
  tab.point_at(css("main"), 1, 1)
  tab.pointer_up()
  pressed
}

test "a press on any tooltip reaches just what it would with no tooltip there" {
  set_time_limit(240s)
  (width, height) = each((320, 256), (320, 568), (700, 600), (1280, 720))
  tab = open_window(width, height)
  is_by_focus = each(false, true)
  owners = ["Mute", "Help", "Logbook", "Classic", "Pop now"].map(name => role(:button, name))
  expect tab.count(css("[data-tip]")) == owners.size
  for owner in owners {
    if is_by_focus {
      tab.press("tab")
      tab.focus(owner)
    } else {
      tab.hover(owner)
    }

    wait(400ms)
    box = tab.bounding_box(tooltip)
    (x, y) = (box.x + box.width / 2, box.y + box.height / 2)
    through_tooltip = press_at(tab, x, y)
    expect not tab.is_visible(tooltip)
    expect through_tooltip == press_at(tab, x, y)
  }
}
