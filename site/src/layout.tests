// Where the words, the figures and the controls lie, in windows of any shape.
import test_tabs { BoundingBox, BrowserTab, css, wait }
import ./helpers { figure, meet_first_animal, open_sea, rubber_button, rubber_label }

with test_tabs

const overlays = css("hgroup, .hint, .figures, .dial, .tools, .pop-now")

fn expect_fit(tab: BrowserTab, width: Int, height: Int) {
  tab.resize(width, height)
  boxes = tab.bounding_boxes(overlays)
  expect boxes.size == 6
  for index, box in boxes {
    expect 0 <= box.x <= F64(width) - box.width and 0 <= box.y <= F64(height) - box.height
    expect not boxes[..index].any(other => other.overlaps(box))
  }

  // The hint has room for a few words on each line.
  expect tab.bounding_box(css(".hint")).width >= 180
}

test "nothing overlaps or leaves a window of any shape, at first or with the longest words" {
  set_time_limit(120s)
  tab = open_sea(frames_a_second: 5)
  if each(false, true) {
    meet_first_animal(tab)
    expect tab.has_text(css(".hint"), "An alarm jelly!")
  }

  for width in [320, 400, 480, 560, 568, 667, 770, 1280] {
    for height in [280, 320, 340, 490, 568, 720] { expect_fit(tab, width, height) }
  }

  expect_fit(tab, 320, 256)
}

test "on a small phone, the longest figures and choice fit, and nothing covers the resting squid" {
  set_time_limit(240s)
  tab = open_sea(frames_a_second: 5)
  tab.press("r")
  for _ in 0..14 {
    tab.press("space")
    wait(1s)
  }

  tab.press("r")
  wait(400ms)
  expect rubber_label(tab) == "Quick, then Classic"
  expect figure(tab, "pop")[1] == "10.29 J of 11.52 J released"
  expect_fit(tab, 320, 568)
  expect not tab.overflows_horizontally(rubber_button) and not tab.overflows_horizontally(css("h1"))

  // At rest it reaches from the top of its head to the tips of its arms, as read from a screenshot.
  squid = BoundingBox { x: 45, y: 124, width: 230, height: 282 }
  parts = tab.bounding_boxes(overlays)
  expect not parts.any(box => box.overlaps(squid))
}
