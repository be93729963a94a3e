// Plays the sounds of a performance, for those who turn it on.
import browser
import storage
import ./music { Sound, Voice }

live wants_sound = storage.slot("sound", false)
pub live is_on = @wants_sound.value

// A browser allows audio only after a click or a key press, so this is made for the first sound.
var audio: AudioContext? = none

pub fn toggle() {
  @wants_sound.set(not @is_on)
  play(Sound { time: 0.0, pitch: 12, voice: :pluck })
}

// How loud a voice starts, and how many seconds it takes to die away.
table envelope(voice: Voice) -> (F64, F64) {
  :bass  => (0.22, 0.35)
  :pluck => (0.16, 0.5)
  :horn  => (0.05, 1.8)
  :thud  => (0.1, 0.25)
}

pub fn play(sound: Sound) {
  if not @is_on { return }
  if @audio is none and window.supports("AudioContext") { @audio = AudioContext() }
  context = @audio else return
  (loudness, seconds) = envelope(sound.voice)
  now = context.current_time
  tone = OscillatorNode(
    context,
    frequency: sound.hertz(),
    type: if sound.voice is :horn | :thud { :sawtooth } else { :triangle },
  )
  volume = GainNode(context)
  volume.gain.set_value_at_time(loudness, now)
  volume.gain.exponential_ramp_to_value_at_time(0.001, now + seconds)
  tone.connect(volume)
  volume.connect(context.destination)
  tone.start(now)
  tone.stop(now + seconds)
}
