// What the page tests use to play the game as a person does.
import test_tabs { BrowserTab, css, open_blank_tab, wait }

// No rule depends on the frame rate, and a low one keeps a whole night quick to play.
pub fn open_cafe() -> BrowserTab {
  tab = open_blank_tab()
  tab.set_frame_rate(2)
  tab.visit("/")
  tab
}

// The four lengths on the page: back left, front left, back right and front right.
pub fn leg_lengths(tab: BrowserTab) -> List<Int> {
  tab.texts(css(".legs b")).map(length => length.to_int() else panic("a length isn't a number"))
}

pub fn prompt(tab: BrowserTab) -> Text { tab.texts(css("#hold"))[0] }
