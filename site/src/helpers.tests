// What the page tests share.
import test_tabs { BrowserTab, css, open_blank_tab, wait }

pub const canvas = css("canvas")

// In this window the squid's mouth is at (190, 264), and its dome's radius is about 90 pixels.
pub fn open_sea(frames_a_second: Int = 10) -> BrowserTab {
  tab = open_blank_tab()
  tab.add_touch_screen()
  tab.resize(380, 600)
  tab.set_frame_rate(frames_a_second)
  tab.visit("/")
  wait(200ms)
  tab
}

pub fn flipped(tab: BrowserTab) -> Int {
  label = tab.attribute(canvas, "aria-label") else panic("the canvas has no label")
  label.words().list()[4].to_int() else panic("the label has another form")
}
