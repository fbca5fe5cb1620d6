// The crack of a spark. It's silent until the player asks for it.
import browser

var audio: AudioContext? = none
pub var is_on = false

// A browser allows sound only after a click, so this is where it's set up.
pub fn toggle() {
  @is_on = not @is_on
  if @audio is none and window.supports("AudioContext") { @audio = AudioContext() }
  crack(1)
}

// A larger spark is lower, and lasts longer.
pub fn crack(size: Int) {
  if not @is_on { return }
  context = @audio else return
  now = context.current_time
  end = now + 0.06 + 0.03 * F64(size)
  buzz = OscillatorNode(context, type: :sawtooth)
  buzz.frequency.set_value_at_time(3600.0 / F64(size + 1), now)
  buzz.frequency.exponential_ramp_to_value_at_time(70, end)
  volume = GainNode(context)
  volume.gain.set_value_at_time(0.08, now)
  volume.gain.exponential_ramp_to_value_at_time(0.001, end)
  buzz.connect(volume)
  volume.connect(context.destination)
  buzz.start(now)
  buzz.stop(end)
}
