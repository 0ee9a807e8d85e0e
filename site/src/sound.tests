import test_tabs { open_tab, wait }
import ./player { wait_for_award }

// Like a browser's audio, this keeps its notes waiting while it's suspended.
shared type FakeSpeaker {
  is_suspended: Bool = false,
  was_asked_to_resume: Bool = false,
  heard: List<Int> = [],
  waiting: List<Int> = [],
}

FakeSpeaker is Speaker {
  fn play(edit self, frequency: F64, _loudness: F64, _seconds: F64) {
    hertz = frequency.round().to_int_clamped(0, 20_000)
    if @is_suspended { @waiting.push(hertz) } else { @heard.push(hertz) }
  }
}

with test_tabs, Speaker = FakeSpeaker {}

// A browser takes a moment over this.
fn resume_if_asked() {
  if not Speaker.was_asked_to_resume { return }
  Speaker.heard = Speaker.waiting
  Speaker.waiting = []
  Speaker.is_suspended = false
}

test "a draw chimes once for each prize, up the scale" {
  tab = open_tab("/")
  for _ in 0..2 { tab.press("space") }
  wait(500ms)
  expect Speaker.heard == [392, 440]
}

test "the next press brings back sound that the browser has suspended" {
  tab = open_tab("/")
  for _ in 0..2 { tab.press("space") }
  wait_for_award(tab)
  Speaker.is_suspended = true
  tab.press("space")
  resume_if_asked()
  expect not Speaker.is_suspended
}
