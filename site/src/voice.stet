// Reads text out. The voice is a port, so that tests don't depend on what a machine has installed.
import browser
import widgets/toasts

pub port Voice {
  speak(text: Str) within forever -> finished | mute
  stop()
}

pub data BrowserVoice {}

pub BrowserVoice is Voice {
  fn speak(self, text: Str) -> Voice.speak {
    speech = SpeechSynthesisUtterance(text) catch _ { return :mute }
    speech.lang = "en-GB"
    speaker = window.speech_synthesis
    speaker.speak(speech)
    while speaker.speaking or speaker.pending { await sleep(250ms) }

    // Some browsers only list their voices once they've been asked to speak.
    if speaker.get_voices().is_empty() { :mute } else { :finished }
  }

  fn stop(self) { window.speech_synthesis.cancel() }
}

pub live is_speaking = read_out.running

pub action read_out(text: Text) {
  skip if running

  if await Voice.speak(text) is :mute { toasts.show("This browser has no voice to read with.") }
}

pub fn hush() {
  if not @is_speaking { return }
  read_out.stop()
  Voice.stop()
}
