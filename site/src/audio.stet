// The page's sounds, which are all made from tones and filtered noise.
import browser
import random
import storage
import ./goods { Kind }
import ./watcher { Happening }

// A browser allows sound only after a click or a key press, so this is made at the first of those.
data Speaker { context: AudioContext, noise: AudioBuffer }

var speaker: Speaker? = none

// Every sound is started through this, so that a test can count them.
pub port Sounds {
  start(source: AudioScheduledSourceNode, at: F64, seconds: F64)
}

pub data BrowserSounds {}

pub BrowserSounds is Sounds {
  fn start(self, source: AudioScheduledSourceNode, at: F64, seconds: F64) {
    source.start(at)
    source.stop(at + seconds)
  }
}

// Creaks and thuds can come at every tick, so each is followed by a short silence.
var quiet_until = Map<Text, F64>()

live muting = storage.slot("muted", false)
pub live is_muted = @muting.value

pub fn toggle() { @muting.set(not @is_muted) }

// A touch only counts once it has ended, and a phone may suspend the sound again later.
pub action wake() {
  overlap if running

  if @speaker is none and window.supports("AudioContext") { @speaker = Speaker() }
  out = @speaker else return
  if out.context.state != :running {
    await out.context.resume() catch _ { return }
  }
}

fn Speaker.new() -> Speaker {
  context = AudioContext()
  samples = context.sample_rate.to_int_clamped(1, 1_000_000)
  noise = AudioBuffer(length: samples, sample_rate: context.sample_rate)
  var rng = random.new(1)
  noise.copy_to_channel(Float32Array(List.filled_by(samples, _ => F32(rng.float() * 2.0 - 1.0))), 0)
  Speaker { context, noise }
}

pub fn play(happening: Happening) {
  claim before Sounds.start(_, _, _) { not old @is_muted }

  out = @speaker else return
  if @is_muted or out.context.state != :running { return }
  match happening {
    :snap(_, _) => {
      out.hiss(3800.0, 0.07, 0.9)
      out.tone(1300.0, 0.09, 0.25, falls_to: 0.15)
    }
    :rip(_) => out.hiss(1700.0, 0.35, 0.7)
    :rustle => out.hiss(5200.0, 0.3, 0.18)
    :creak if is_due(out, "creak", 0.045) => {
      out.tone(700.0 + F64(Random.below(500)), 0.025, 0.035, falls_to: 1.4)
    }
    :thud(kind, speed) if is_due(out, kind.name, 0.06) => out.thud(kind, min(speed / 1400.0, 0.45))
    else => return
  }
}

fn is_due(out: Speaker, name: Str, pause: F64) -> Bool {
  now = out.context.current_time
  if now < (@quiet_until.get(name) else 0.0) { return false }
  @quiet_until[name] = now + pause
  true
}

fn Speaker.thud(self, kind: Kind, volume: F64) {
  match kind {
    :orange => @tone(260.0, 0.09, volume, falls_to: 0.5)
    :can => for pitch in [830.0, 1370.0] { @tone(pitch, 0.13, volume * 0.3) }
    :box => @hiss(650.0, 0.11, volume * 2.0)
    :milk => @tone(150.0, 0.14, volume, falls_to: 0.6)
    :melon => @tone(105.0, 0.22, volume * 1.5, falls_to: 0.5)
  }
}

// The pitch slides to `falls_to` times what it started at.
fn Speaker.tone(self, pitch: F64, seconds: F64, volume: F64, falls_to: F64 = 1.0) {
  now = @context.current_time
  wave = OscillatorNode(@context, type: :triangle)
  wave.frequency.set_value_at_time(pitch, now)
  wave.frequency.exponential_ramp_to_value_at_time(pitch * falls_to, now + seconds)
  wave.connect(@fader(seconds, volume))
  Sounds.start(wave, now, seconds)
}

fn Speaker.hiss(self, pitch: F64, seconds: F64, volume: F64) {
  source = AudioBufferSourceNode(@context, buffer: @noise)
  band = BiquadFilterNode(@context, type: :bandpass, frequency: pitch, q: 1.2)
  source.connect(band)
  band.connect(@fader(seconds, volume))
  Sounds.start(source, @context.current_time, seconds)
}

fn Speaker.fader(self, seconds: F64, volume: F64) -> GainNode {
  now = @context.current_time
  fader = GainNode(@context)
  fader.gain.set_value_at_time(volume, now)
  fader.gain.exponential_ramp_to_value_at_time(0.001, now + seconds)
  fader.connect(@context.destination)
  fader
}
