// Stand-ins for the speaker, and what they have been asked to play.
import ../song { Sound }
import ../speaker { Speaker }
import ../synth
import ../whale { Whale }

// Its sound takes no time, so a song lasts just as long as the page waits for it.
pub data FakeSpeaker { is_working: Bool = true }

pub FakeSpeaker is Speaker {
  fn wake(self) -> Speaker.wake {
    if @is_working { :ready } else { :unavailable }
  }

  fn play(self, _sounds: [Sound], _whale: Whale) {}
  fn is_sounding(self) -> Bool { false }
  fn time_played(self) -> Duration { 0s }
  fn stop_at(self, _time: Duration) {}
  fn hush(self) {}
}

// Its sound goes by the test's clock, so it can be paused partway.
pub data TimedSpeaker { began: Moment? = none, length: Duration = 0s }

pub TimedSpeaker is Speaker {
  fn wake(self) -> Speaker.wake { :ready }

  fn play(edit self, sounds: [Sound], whale: Whale) {
    if @is_sounding() { panic("two songs overlap") }
    (@began, @length) = (Clock.now(), synth.time_to_sing(sounds, whale))
  }

  fn is_sounding(self) -> Bool { @time_played() < @length }
  fn time_played(self) -> Duration { Clock.now() - (@began else return 0s) }
  fn stop_at(edit self, time: Duration) { @length = time }
  fn hush(edit self) { @length = 0s }
}

// All that has been played so far, each as in "Alba: rise . . hum .", where a dot is a click.
pub fn played() -> List<Text> {
  Speaker.play.calls.map(call => "{call.args.whale.title}: {spell(call.args.sounds)}")
}

// As `played`, but each song ends where the speaker was told to stop. Empty ones are left out.
pub fn sung() -> List<Text> {
  var songs = List<Text>()
  for index, call in Speaker.play.calls {
    next = Speaker.play.calls.get(index + 1)?.start_index else Int.max_value()
    stop = Speaker.stop_at.calls.last_where(it => call.start_index < it.start_index < next)
    (sounds, whale) = (call.args.sounds, call.args.whale)
    count = synth.starting_times(sounds, whale).count(start => start < (stop?.args.time else 1m))
    if count > 0 { songs.push("{whale.title}: {spell(sounds[..count])}") }
  }

  songs
}

fn spell(sounds: [Sound]) -> Text {
  sounds.map(sound => if sound is :moan(moan) { "{moan.name}" } else { "." }).join(" ")
}
