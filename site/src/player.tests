// Steps that the page's tests share.
import test_tabs { BrowserTab, css, open_blank_tab }

// These tests don't watch the animation, so a few frames are enough.
pub fn open_game() -> BrowserTab {
  tab = open_blank_tab()
  tab.set_frame_rate(4)
  tab.visit("/")
  tab
}

// The cut is written as in "PLAN|ET".
pub fn choose_cut(tab: BrowserTab, cut: Str) {
  tab.click(css(".arms .arm", text: cut.replace("|", "")))
  tab.click("Snip after {cut.cut('|').0}")
}

pub fn snip(tab: BrowserTab, cut: Str, stump: Str, piece: Str) {
  choose_cut(tab, cut)
  tab.type("Stump", stump)
  tab.type("Loose piece", piece)
  tab.click("Grow both")
}

// The words of each starfish in the panel.
pub fn animals(tab: BrowserTab) -> List<Text> {
  ["red", "purple", "blue"].map(color => tab.texts(css(".species-{color} .arms .arm")).join(" "))
}
