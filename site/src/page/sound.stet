// Plays the drumming of the scrapers, the sizzle of the food and the hiss of the gravy.
import browser
import ../kitchen/kitchen { Kitchen }
import ../kitchen/vapor { hiss_of, sizzle_of }
import ../rules/plane { ease }
import ./waves

// Each scraper has a clang of its own. The other sounds play all the time, and are turned up when
// they're wanted.
type Speakers {
  context: AudioContext,
  clangs: List<AudioBuffer>,
  sizzle: GainNode,
  hiss: GainNode,
  rasp: GainNode,
}

var speakers: Speakers? = none
pub var is_on = true
pub live is_awake = @speakers is not none

// A browser allows sound only once a mouse or a key has been pressed, or a finger lifted.
pub fn wake() {
  if @speakers is not none or not window.supports("AudioContext") { return }
  context = AudioContext()
  @speakers = Speakers {
    context,
    clangs: [buffer_of(waves.clang(820)), buffer_of(waves.clang(655))],
    sizzle: start_hiss(context, 6000),
    hiss: start_hiss(context, 3600),
    rasp: start_hiss(context, 1900),
  }
}

pub fn toggle() {
  wake()
  @is_on = not @is_on
}

fn buffer_of(samples: [F32]) -> AudioBuffer {
  buffer = AudioBuffer(length: samples.size, sample_rate: waves.sample_rate)
  buffer.copy_to_channel(samples, 0)
  buffer
}

fn start_hiss(context: AudioContext, pitch: F64) -> GainNode {
  source = AudioBufferSourceNode(context, buffer: buffer_of(waves.hiss()), loop_value: true)
  filter = BiquadFilterNode(context, frequency: pitch, type: :bandpass)
  volume = GainNode(context, gain: 0)
  source.connect(filter)
  filter.connect(volume)
  volume.connect(context.destination)
  source.start()
  volume
}

// Sounds whatever happened in the kitchen's last tick.
pub fn play(kitchen: Kitchen, tick: Int) {
  playing = @speakers else return
  if not @is_on { return }
  for hand, motion in kitchen.motions {
    match motion.stroke {
      :chop => strike(playing.context, playing.clangs[hand], motion.pose.at.x / 450.0)
      :scrape(travel) => swell(playing.rasp, min(travel.length() / 25.0, 0.8), 0.05)
      :idle | :toss(_) => {}
    }
  }

  if tick % 15 == 0 {
    swell(
      playing.sizzle,
      kitchen.batch.pieces.sum(piece => sizzle_of(piece, kitchen.flame)) * 0.25,
      0.6,
    )
  }

  if tick % 5 == 0 and kitchen.batch.puddles.weight > 0 {
    swell(playing.hiss, hiss_level(kitchen), 0.2)
  }
}

// Gravy is loudest as it hits the steel.
fn hiss_level(kitchen: Kitchen) -> F64 {
  freshness = ease(1.5, 0.3, kitchen.ladle.last?.seconds else 0.0)
  min(hiss_of(kitchen.batch.puddles, kitchen.flame) * (0.3 + freshness * 1.2), 0.9)
}

fn strike(context: AudioContext, clang: AudioBuffer, pan: F64) {
  source = AudioBufferSourceNode(context, buffer: clang, detune: pan.abs() * 200.0)
  panner = StereoPannerNode(context, pan: pan)
  source.connect(panner)
  panner.connect(context.destination)
  source.start()
}

// The sound fades unless this is called again in time, so a hidden tab falls silent.
fn swell(volume: GainNode, level: F64, seconds: F64) {
  now = volume.context.current_time
  volume.gain.cancel_scheduled_values(now)
  volume.gain.set_target_at_time(level, now, seconds / 3.0)
  volume.gain.set_target_at_time(0, now + seconds, seconds / 3.0)
}
