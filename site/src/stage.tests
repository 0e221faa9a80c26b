// These read the picture back from the canvas.
import test_tabs { BrowserTab, TestColor, wait }
import ./helpers { all_met, canvas, choose_tough, flipped, flipped_seats, hold_space, open_sea }

with test_tabs

type Stuff = water | smooth_skin | lining | light

fn stuff_at(tab: BrowserTab, x: Int, y: Int) -> Stuff {
  color = tab.color_at(canvas, F64(x), F64(y))
  if min(color.r, min(color.g, color.b)) > 170 { return :light }
  if color.r > 120 and color.r > color.b + 50 { return :smooth_skin }
  if color.r > color.g + 15 { :lining } else { :water }
}

fn count_across(tab: BrowserTab, stuff: Stuff, from: Int, to: Int, y: Int) -> Int {
  List
    .filled_by((to - from) / 4, step => stuff_at(tab, from + 4 * step, y))
    .count(it => it == stuff)
}

test "the dome is smooth and red, and inside out it's purple with pale spines" {
  tab = open_sea()
  expect stuff_at(tab, 190, 245) == :smooth_skin and stuff_at(tab, 190, 310) == :smooth_skin
  expect count_across(tab, :light, 110, 270, 245) == 0
  tab.key_down("space")
  wait(1200ms)
  expect stuff_at(tab, 190, 245) == :lining
  expect count_across(tab, :light, 110, 270, 245) > 0
}

test "the side that's pushed is the side that lifts" {
  tab = open_sea()
  (keys, lifted_x, hanging_x) =
    each((["1", "2", "3", "4"], 260, 115), (["5", "6", "7", "8"], 120, 265))
  expect stuff_at(tab, lifted_x, 335) != :water
  for key in keys { tab.press(key) }
  wait(900ms)
  expect stuff_at(tab, lifted_x, 335) == :water and stuff_at(tab, hanging_x, 335) != :water
}

test "a flip shows a flash, which fades" {
  tab = open_sea()
  tab.key_down("4")
  wait(300ms)

  // The flash is wider than the lamp that an arm always carries.
  expect count_across(tab, :light, 190, 230, 112) >= 4
  wait(500ms)
  expect count_across(tab, :light, 190, 230, 112) <= 2
}

// A flash has a white heart that's too big for an arm's lamp or a speck.
fn has_flash_at(tab: BrowserTab, x: Int, y: Int) -> Bool {
  [(-7, 0), (7, 0), (0, -9), (0, 9)].all(
    ((right, down)) => stuff_at(tab, x + right, y + down) == :light
  )
}

test "all eight arms flash pink as they turn out, and blue as they snap home" {
  tab = open_sea()
  tab.resize(640, 600)
  tab.press("space")
  wait(200ms)

  // The arms' tips were read from `tab.screenshot`.
  rising_tips = [
    (411, 275), (552, 241), (532, 236), (412, 166), (228, 162), (122, 153), (97, 251), (224, 328),
  ]
  for (x, y) in rising_tips { expect has_flash_at(tab, x, y) }
  pink = tab.color_at(canvas, 97, 226)
  expect pink.r > pink.g

  wait(1500ms)
  falling_tips = [
    (375, 405), (462, 368), (446, 350), (377, 294), (260, 282), (175, 312), (178, 363), (264, 407),
  ]
  for (x, y) in falling_tips { expect has_flash_at(tab, x, y) }
  blue = tab.color_at(canvas, 156, 311)
  expect blue.g > blue.r + 50
  for (x, y) in rising_tips { expect not has_flash_at(tab, x, y) }
}

test "after a pop, the arrow points to the animal, and the squid can be grabbed where it's drawn" {
  tab = open_sea()
  tab.resize(640, 600)
  wait(100ms)
  expect tab.color_at(canvas, 320, 57).r < 100
  tab.press("space")
  wait(4s)
  expect tab.color_at(canvas, 320, 57).r > 100
  tab.point_at(canvas, 320, 170)
  tab.pointer_down()
  wait(400ms)
  expect flipped(tab) == 8
}

// The head is 100 pixels wide at a zoom of 1, and about 60 at the zoom that a calm camera keeps.
fn head_width(tab: BrowserTab) -> Int { 4 * count_across(tab, :smooth_skin, 110, 270, 245) }

test "reduced motion holds the zoom from when it's asked for, and from a page's first frame" {
  tab = open_sea()
  expect head_width(tab) == 100
  tab.set_reduced_motion(true)
  wait(100ms)
  expect head_width(tab) == 64
  tab.reload()
  expect head_width(tab) == 64
  wait(300ms)
  expect head_width(tab) == 64
  tab.set_reduced_motion(false)
  wait(1s)
  expect head_width(tab) > 80
}

test "a press on the lining of a lopsided cloak pushes just the arm that it's on" {
  tab = open_sea()
  tab.key_down("4")
  tab.key_down("5")
  wait(1200ms)

  // The first place is on the far side of the web, and the second on web that covers the head.
  (x, y, arms) = each((205.0, 352.0, "145"), (192.0, 215.0, "45"))
  tab.finger_down(canvas, x, y)
  wait(400ms)
  expect flipped_seats(tab).join("") == arms
}

// Gives a tab in which a full pop snapped 0.3 s ago. A small window is quicker to wait in.
fn full_pop_in(width: Int, height: Int) -> BrowserTab {
  tab = open_sea(frames_a_second: 5)
  hold_space(tab, 3400ms)
  wait(4400ms)
  tab.resize(width, height)
  tab.set_frame_rate(10)
  wait(300ms)
  tab
}

fn is_arrow_at(tab: BrowserTab, x: Int, y: Int) -> Bool {
  tab.color_at(canvas, F64(x), F64(y)) is TestColor { r: 255, g: 226, b: 166, .. }
}

test "in a full pop, the head stays in the window, with water between it and the arrow" {
  set_time_limit(240s)
  (width, height) = each((1280, 720), (390, 844), (1920, 480))
  tab = full_pop_in(width, height)
  for _ in 0..2 {
    rows = List.filled_by(height / 2, y => y)
    arrow = rows.first_where(y => is_arrow_at(tab, width / 2, y)) else panic("there's no arrow")
    head = rows[arrow + 4..].first_where(y => stuff_at(tab, width / 2, y) == :smooth_skin)
    expect (head else panic("there's no head")) >= arrow + 15
    wait(300ms)
  }
}

// Most specks are green or blue, where the distant flakes are gray.
fn has_speck(tab: BrowserTab, from: Int, to: Int) -> Bool {
  for y in 0..360 by 3 {
    water = tab.color_at(canvas, F64(from), F64(y))
    for x in from..to by 2 {
      color = tab.color_at(canvas, F64(x), F64(y))
      if color.g - water.g > 2 * (color.r - water.r).abs() + 6 { return true }
    }
  }

  false
}

test "in a full pop, there are specks in the outermost tenth of each side" {
  set_time_limit(240s)
  (width, height) = each((1280, 720), (390, 844), (1920, 480))
  tab = full_pop_in(width, height)
  for _ in 0..2 {
    expect has_speck(tab, 0, width / 10) and has_speck(tab, width - width / 10, width)
    wait(300ms)
  }
}

// The head, a fin and the dome.
fn skin_colors(tab: BrowserTab) -> List<TestColor> {
  wait(200ms)
  [(190.0, 225.0), (130.0, 148.0), (190.0, 310.0)].map(((x, y)) => tab.color_at(canvas, x, y))
}

test "Classic's skin is red, and Quick's is amber" {
  tab = open_sea()
  expect skin_colors(tab).all(color => color.r > 2 * color.g and color.b > color.g)
  tab.press("r")
  expect skin_colors(tab).all(color => color.r > color.g > color.b + 30)
}

test "in Tough's full pop, the head stays in the window" {
  set_time_limit(240s)
  (width, height) = each((1280, 720), (390, 844))
  tab = open_sea(frames_a_second: 5, logbook: all_met)
  choose_tough(tab)
  hold_space(tab, 4400ms)
  wait(6s)
  tab.resize(width, height)
  tab.set_frame_rate(10)
  for _ in 0..3 {
    wait(100ms)
    skin = List.filled_by(height / 4, step => 4 * step).filter(y => {
      color = tab.color_at(canvas, F64(width / 2), F64(y))
      color.g > color.r + 50 and color.g > color.b + 15
    })

    expect flipped(tab) == 0 and skin.size > 15 and skin[0] > 20
  }
}

test "Tough's skin is green" {
  tab = open_sea(logbook: all_met)
  choose_tough(tab)
  expect skin_colors(tab).all(color => color.g > 2 * color.r and color.g > color.b)
}
