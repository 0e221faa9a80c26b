// What the page tests share.
import test_tabs { BrowserTab, css, open_blank_tab, role, wait }

pub const canvas = css("canvas")

// In this window the squid's mouth is at (190, 264), and its dome's radius is about 90 pixels.
pub fn open_sea(frames_a_second: Int = 10, logbook: Str? = none) -> BrowserTab {
  tab = open_blank_tab()
  tab.add_touch_screen()
  tab.resize(380, 600)
  tab.set_frame_rate(frames_a_second)
  if logbook is some(text) { tab.store(:local, "logbook", text) }
  tab.visit("/")
  wait(200ms)
  tab
}

pub const all_met = `{"met":["jelly","angler","dumbo","gulper","whale"]}`

// How many arms are inside out. The picture has no text, so this reads its label, which says "A
// vampire squid, with 3 of its 8 arms inside out".
pub fn flipped(tab: BrowserTab) -> Int {
  label = tab.attribute(canvas, "aria-label") else panic("the canvas has no label")
  rest = label.strip_prefix("A vampire squid, with ") else panic("the label has another form")
  rest.cut(' ').0.to_int() else panic("the label has no count")
}

// The numbers of the arms that the dial shows as flipped.
pub fn flipped_seats(tab: BrowserTab) -> List<Text> { tab.texts(css(".seat.flipped")) }

pub fn figure(tab: BrowserTab, name: Str) -> List<Text> { tab.texts(css(".{name} dd")) }

// The style that sets how full an arm's gauge is, on the dial.
pub fn gauge(tab: BrowserTab, number: Int) -> Text? {
  tab.attribute(css(".seat:nth-child({number}) .gauge"), "style")
}

pub fn hint(tab: BrowserTab) -> Text { tab.texts(css(".hint"))[0] }

// The pop figure's label and its distance, as in "Last 2 pops 4.2 m".
pub fn last_pop(tab: BrowserTab) -> Text {
  tab.texts(css(".pop dt, .pop dd:not(.detail)")).join(" ")
}

// The figure's label and its distance, as in "New best 4.0 m".
pub fn best(tab: BrowserTab) -> Text { tab.texts(css(".best dt, .best dd")).join(" ") }

// A full pop in Classic, until the squid has stopped.
pub fn full_pop(tab: BrowserTab) {
  hold_space(tab, 3300ms)
  wait(7400ms)
}

// Two taps of Space in Classic reach the animal that's dead ahead. It ends with the squid at rest.
pub fn meet_first_animal(tab: BrowserTab) {
  for _ in 0..2 {
    tab.press("space")
    wait(4s)
  }

  wait(200ms)
}

pub const rubber_button = css(".rubber button")

pub fn rubber_label(tab: BrowserTab) -> Text { tab.texts(rubber_button)[0] }

// Goes from Classic past Quick to Tough, which has to have been earned.
pub fn choose_tough(tab: BrowserTab) {
  for _ in 0..2 { tab.press("r") }
  expect rubber_label(tab).ends_with("Tough")
}

// This is arm 3.
pub fn press_right_arm(tab: BrowserTab) {
  tab.point_at(canvas, 300, 380)
  tab.pointer_down()
}

pub fn hold_space(tab: BrowserTab, time: Duration) {
  tab.key_down("space")
  wait(time)
  tab.key_up("space")
}

pub fn expect_first_snap(tab: BrowserTab, delay: Duration) {
  arms = flipped(tab)
  wait(delay)
  expect flipped(tab) == arms
  wait(100ms)
  expect flipped(tab) == 0
}

// Opens the logbook, reads the texts that match a selector in it, and closes it.
pub fn read_logbook(tab: BrowserTab, selector: Str) -> List<Text> {
  tab.click(role(:button, "Logbook"))
  texts = tab.texts(css(".logbook {selector}"))
  tab.click("Back to the squid")
  texts
}
