// Barks, sniffs and a few notes on the lyre, all made from plain tones.
import browser
import storage
import ./rules/heads { Head }
import ./rules/shift { Event, Shift }

// A tone slides from one pitch to another, in hertz, as it fades.
data Tone {
  from: F64,
  to: F64,
  seconds: F64,
  volume: F64,
  delay: F64 = 0.0,
  is_rough: Bool = false,
}

live muted = storage.slot("muted", false)
pub live is_muted = @muted.value

var audio: AudioContext? = none

pub fn toggle() { @muted.set(not @is_muted) }

// A browser allows sound only after a click or a key press, so this is called as a shift starts.
pub fn wake() {
  if @audio is none and window.supports("AudioContext") { @audio = AudioContext() }
}

// Plays whatever happened in the shift's latest tick.
pub fn follow(shift: Shift) {
  if @is_muted { return }
  context = @audio else return
  for tone in tones_for(shift) { play(context, tone) }
}

fn tones_for(shift: Shift) -> List<Tone> {
  if shift.is_over() { return lyre([392.0, 494.0, 587.0, 784.0, 988.0]) }
  latest = shift.news.filter(news => news.tick == shift.tick)
  latest.flat_map(news => jingle(news.event)) + Head.all.filter_map(head => voice(shift, head))
}

fn jingle(event: Event) -> List<Tone> {
  match event {
    :done(:sniff) => lyre([587.0, 784.0])
    :done(:bark) => lyre([392.0, 587.0, 784.0])
    :done(:fetch) => lyre([494.0, 659.0, 988.0])
    :missed(_) => lyre([208.0, 147.0])
    :unmasked => [Tone { from: 500.0, to: 1400.0, seconds: 0.3, volume: 0.12, delay: 0.2 }]
    :thrown => [Tone { from: 300.0, to: 900.0, seconds: 0.5, volume: 0.06 }]
    :refused(_) | :appeased(_) => []
    :eaten => [Tone { from: 320.0, to: 90.0, seconds: 0.2, volume: 0.2 }]
    :crossed => [Tone { from: 110.0, to: 170.0, seconds: 0.16, volume: 0.05, is_rough: true }]
    :uncrossed => [Tone { from: 330.0, to: 660.0, seconds: 0.12, volume: 0.08 }]
  }
}

fn lyre(pitches: [F64]) -> List<Tone> {
  List.filled_by(pitches.size, i => {
    Tone { from: pitches[i], to: pitches[i], seconds: 0.7, volume: 0.12, delay: 0.08 * F64(i) }
  })
}

table pitch_of(head: Head) -> F64 {
  :gobble => 300.0
  :twig   => 460.0
  :doze   => 190.0
}

// The heads are a few ticks apart, so that they can be told apart when they bark together.
fn voice(shift: Shift, head: Head) -> Tone? {
  if (shift.tick + 5 * Int(head)) % 17 != 0 { return none }
  pitch = pitch_of(head)
  match shift.mind(head).activity {
    :barking => Tone { from: pitch, to: pitch * 0.45, seconds: 0.2, volume: 0.14, is_rough: true }
    :sniffing => Tone { from: pitch * 4.0, to: pitch * 6.0, seconds: 0.07, volume: 0.03 }
    else => none
  }
}

fn play(context: AudioContext, tone: Tone) {
  start = context.current_time + tone.delay
  end = start + tone.seconds
  source = OscillatorNode(context, type: if tone.is_rough { :sawtooth } else { :triangle })
  source.frequency.set_value_at_time(tone.from, start)
  source.frequency.exponential_ramp_to_value_at_time(tone.to, end)
  volume = GainNode(context)
  volume.gain.set_value_at_time(tone.volume, start)
  volume.gain.exponential_ramp_to_value_at_time(0.001, end)
  source.connect(volume)
  volume.connect(context.destination)
  source.start(start)
  source.stop(end)
}
