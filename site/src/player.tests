// What the page tests use to play the game as a person does.
import test_tabs { BrowserTab, css, open_blank_tab, wait }

// No rule depends on the frame rate, and a low one keeps a whole night quick to play.
pub fn open_cafe() -> BrowserTab {
  tab = open_blank_tab()
  tab.set_frame_rate(2)
  tab.visit("/")
  tab
}

// The four lengths on the page: back left, front left, back right and front right.
pub fn leg_lengths(tab: BrowserTab) -> List<Int> {
  tab.texts(css(".legs b")).map(length => length.to_int() else panic("a length isn't a number"))
}

pub fn prompt(tab: BrowserTab) -> Text { tab.texts(css("#hold"))[0] }

fn current_length(tab: BrowserTab) -> Int {
  tab.texts(css(".legs [aria-current=true] b"))[0].to_int() else panic("a length isn't a number")
}

// Holds Space for each leg in turn, and lets go when the page shows the given length.
pub fn set_legs(tab: BrowserTab, lengths: [Int]) {
  for length in lengths {
    tab.key_down("space")
    for _ in 0..100 {
      if current_length(tab) >= length { break }
      wait(170ms)
    }

    expect current_length(tab) == length
    tab.key_up("space")
  }
}

// Makes a chair, and waits for it to land and for the next to come.
pub fn make_chair(tab: BrowserTab, lengths: [Int]) {
  set_legs(tab, lengths)
  wait(3s)
}
