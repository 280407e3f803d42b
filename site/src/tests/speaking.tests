// Reading the boarding order aloud.
import test_tabs
import ../voice { Voice }
import ./helpers/opening { at_the_ramp }
import ./helpers/reading { notices }

type FakeVoice { is_mute: Bool }

FakeVoice is Voice {
  fn speak(self, _text: Str) -> Voice.speak {
    if @is_mute { :mute } else { :finished }
  }

  fn stop(self) {}
}

test "the order is read aloud" with test_tabs, Voice = FakeVoice { is_mute: false } {
  tab = at_the_ramp()
  tab.click("Read aloud")
  expect Voice.speak.calls[0].args.text.starts_with(
    "At Kirkhaven:\nPort lane:\n1. The feed truck, for Calfholm."
  )
  expect notices(tab).is_empty()
}

test "a browser with no voice says so" with test_tabs, Voice = FakeVoice { is_mute: true } {
  tab = at_the_ramp()
  tab.click("Read aloud")
  expect notices(tab) == ["This browser has no voice to read with."]
}
