import test_tabs { BrowserTab, css, wait }
import ./screen { opened, tally }

data FakeSounds {}

FakeSounds is Sounds {
  fn start(self, _source: AudioScheduledSourceNode, _at: F64, _seconds: F64) {}
}

with test_tabs, Sounds = FakeSounds {}

// Jiggles "The usual" until handles have snapped, bags have fallen and groceries have landed.
fn spill(tab: BrowserTab) {
  for _ in 0..8 {
    tab.press("j")
    wait(1.4s)
  }

  expect tab.count(css("button.slot")) < 3 and tally(tab)[3] != "0"
}

test "a spill starts sounds, unless the page is muted" {
  set_time_limit(120s)
  presses_q = each(true, false)
  tab = opened()
  if presses_q { tab.press("q") }
  spill(tab)
  expect (Sounds.start.calls.size == 0) == presses_q
}

test "a page that was muted before a reload is silent until it's unmuted" {
  set_time_limit(120s)
  tab = opened()
  tab.click("Mute")
  tab.reload()
  tab.click("Pack can")
  wait(1s)
  expect Sounds.start.calls.size == 0
  for button in ["Mute", "Pack can"] { tab.click(button) }
  wait(1s)
  expect Sounds.start.calls.size > 0
}

test "muting outlasts a reload" {
  tab = opened()
  expect tab.attribute("Mute", "aria-pressed") == "false"
  tab.click("Mute")
  tab.reload()
  expect tab.attribute("Mute", "aria-pressed") == "true"
}
