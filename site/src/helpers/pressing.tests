// The ways that a player can press something on the page.
import test_tabs { BrowserTab, css, wait }

// A `key` goes to whatever has the focus. The others name their target, by its label or by `css`.
pub type Press =
  | key(Text)
  | enter(Text)
  | mouse(Text)
  | finger(Text)
  | slow_mouse(Text, Duration)
  | slow_finger(Text, Duration)
  // Another finger is resting on the page's title.
  | second_finger(Text)
  // A screen reader or a voice control may click without pressing.
  | bare_click(Text)

pub fn press(tab: BrowserTab, how: Press) {
  match how {
    :key(key) => tab.press(key)
    :enter(target) => tab.press_in(target, "enter")
    :mouse(target) => tab.click(target)
    :finger(target) => tab.tap(target)
    :slow_mouse(target, time) => keep_down(tab, :mouse(target), time)
    :slow_finger(target, time) => keep_down(tab, :finger(target), time)
    :second_finger(target) => {
      put_down(tab, :finger(css("h1")))
      put_down(tab, :finger(target), finger: 2)
      tab.finger_up(finger: 2)
      tab.finger_up()
    }
    :bare_click(target) => tab.fire_event(target, "click")
  }
}

fn keep_down(tab: BrowserTab, how: Press, time: Duration) {
  put_down(tab, how)
  wait(time)
  lift(tab, how)
}

// This and `lift` are the two halves of a plain press. Only a finger's has a use for `finger`.
pub fn put_down(tab: BrowserTab, how: Press, finger: Int = 1) {
  match how {
    :key(key) => tab.key_down(key)
    :enter(target) => {
      tab.focus(target)
      tab.key_down("enter")
    }
    :mouse(target) => {
      tab.hover(target)
      tab.pointer_down()
    }
    :finger(target) => tab.finger_down(target, 10.0, 10.0, finger: finger)
    else => panic("only a plain press has two halves")
  }
}

pub fn lift(tab: BrowserTab, how: Press, finger: Int = 1) {
  match how {
    :key(key) => tab.key_up(key)
    :enter(_) => tab.key_up("enter")
    :mouse(_) => tab.pointer_up()
    :finger(_) => tab.finger_up(finger: finger)
    else => panic("only a plain press has two halves")
  }
}
