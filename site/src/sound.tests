import test_tabs { BrowserTab, css, open_tab, wait }
import ./page_helpers { wait_for_award }

// Like a browser's audio, this keeps its notes waiting while it's suspended.
shared type FakeSpeaker {
  is_suspended: Bool = false,
  was_asked_to_resume: Bool = false,
  heard: List<Int> = [],
  waiting: List<Int> = [],
}

FakeSpeaker is Speaker {
  fn is_running(self) -> Bool { not @is_suspended }

  fn resume(edit self) { @was_asked_to_resume = true }

  fn play(edit self, frequency: F64, _loudness: F64, _seconds: F64) {
    hertz = frequency.round().to_int_clamped(0, 20_000)
    if @is_suspended { @waiting.push(hertz) } else { @heard.push(hertz) }
  }
}

with test_tabs, Speaker = FakeSpeaker {}

// A browser takes a moment over this.
fn resume_if_asked() {
  if not Speaker.was_asked_to_resume { return }
  Speaker.heard = Speaker.waiting
  Speaker.waiting = []
  Speaker.is_suspended = false
}

test "a draw chimes once for each prize, up the scale" {
  tab = open_tab("/")
  for _ in 0..2 { tab.press("space") }
  wait(500ms)
  expect Speaker.heard == [392, 440]
}

test "the next press brings back sound that the browser has suspended" {
  tab = open_tab("/")
  for _ in 0..2 { tab.press("space") }
  wait_for_award(tab)
  Speaker.is_suspended = true
  tab.press("space")
  resume_if_asked()
  expect not Speaker.is_suspended
}

type Press = key(Text) | click(Text) | tap(Text)

const presses: List<Press> = [
  :key("space"), :key("enter"), :click("#lever"), :click(".wheel"), :tap("#lever"), :tap(".wheel"),
]

fn press_by(tab: BrowserTab, press: Press) {
  match press {
    :key(key) => tab.press_in(css("#lever"), key)
    :click(part) => tab.click(css(part))
    :tap(part) => {
      tab.finger_down(css(part), 60.0, 30.0)

      // A browser needn't count a touch as a reason for sound until the finger lifts.
      Speaker.was_asked_to_resume = false
      tab.finger_up()
    }
  }
}

test "any press resumes the sound if it's on, and the notes that were missed stay unheard" {
  set_time_limit(120s)
  (has_sound, is_turning) = (each(true, false), each(true, false))
  tab = open_tab("/")
  tab.set_frame_rate(10)
  if not has_sound { tab.click("Sound") }
  for press in presses {
    // The audio is suspended early in a count, and misses the rest of it and some clacks.
    tab.press("r")
    for _ in 0..2 { tab.press("space") }
    Speaker.is_suspended = true
    Speaker.was_asked_to_resume = false
    wait(2s)
    if not is_turning { tab.press("p") }
    expect not Speaker.was_asked_to_resume

    press_by(tab, press)
    resume_if_asked()
    expect (press, Speaker.is_suspended) == (press, not has_sound)
    expect Speaker.heard == if has_sound and is_turning { [392] } else { [] }
    expect Speaker.waiting.is_empty()
  }
}
