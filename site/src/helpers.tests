// What the page tests share.
import test_tabs { BrowserTab, css, open_blank_tab, role, wait }

pub const canvas = css("canvas")

// In this window the squid's mouth is at (190, 264), and its dome's radius is about 90 pixels.
pub fn open_sea(frames_a_second: Int = 10, logbook: Str? = none) -> BrowserTab {
  tab = open_blank_tab()
  tab.add_touch_screen()
  tab.resize(380, 600)
  tab.set_frame_rate(frames_a_second)
  if logbook is some(text) { tab.store(:local, "logbook", text) }
  tab.visit("/")
  wait(200ms)
  tab
}

pub const all_met = `{"met":["jelly","angler","dumbo","gulper","whale"]}`

pub fn flipped(tab: BrowserTab) -> Int {
  label = tab.attribute(canvas, "aria-label") else panic("the canvas has no label")
  label.words().list()[4].to_int() else panic("the label has another form")
}

pub fn figure(tab: BrowserTab, name: Str) -> List<Text> { tab.texts(css(".{name} dd")) }

pub fn hint(tab: BrowserTab) -> Text { tab.texts(css(".hint"))[0] }

// The figure's label and its distance, as in "New best 4.0 m".
pub fn best(tab: BrowserTab) -> Text { tab.texts(css(".best dt, .best dd")).join(" ") }

// A full pop in Classic, until the squid has stopped.
pub fn full_pop(tab: BrowserTab) {
  hold_space(tab, 3300ms)
  wait(7400ms)
}

pub const rubber_button = css(".rubber button")

pub fn rubber_label(tab: BrowserTab) -> Text { tab.texts(rubber_button)[0] }

pub fn hold_space(tab: BrowserTab, time: Duration) {
  tab.key_down("space")
  wait(time)
  tab.key_up("space")
}

pub fn expect_first_snap(tab: BrowserTab, delay: Duration) {
  arms = flipped(tab)
  wait(delay)
  expect flipped(tab) == arms
  wait(100ms)
  expect flipped(tab) == 0
}

// Opens the logbook, reads the texts that match a selector in it, and closes it.
pub fn read_logbook(tab: BrowserTab, selector: Str) -> List<Text> {
  tab.click(role(:button, "Logbook"))
  texts = tab.texts(css(".logbook {selector}"))
  tab.click("Back to the squid")
  texts
}
