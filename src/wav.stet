// Reads a mono WAV file as the power of its sound in each window of a tenth of a second.

import io
import math
import tasks
import ./windows { windows_per_second }

// What's wrong with a recording.
pub type AudioFault =
  | not_wav
  | not_mono
  | unsupported_samples
  | cut_short
  | damaged
  | empty
  | overlong
  | over_full_scale

pub AudioFault is Shown {
  fn text(self) -> Text {
    match self {
      :not_wav => "isn't a WAV file"
      :not_mono => "isn't mono"
      :unsupported_samples => "isn't PCM of 8, 16, 24 or 32 bits, or floats of 32"
      :cut_short => "was cut short"
      :damaged => "is damaged"
      :empty => "holds less than a tenth of a second"
      :overlong => "is longer than its header says"
      :over_full_scale => "is over full scale"
    }
  }
}

table Encoding | width: Int {
  pcm8         | 1
  pcm16        | 2
  pcm24        | 3
  pcm32        | 4
  float32      | 4
}

// Samples a second. A window needs two samples to have any sound in it.
type Rate = Int where 2 * windows_per_second <= it < 1 << 32

type Format { encoding: Encoding, rate: Rate }

// Where a file's samples are.
type Track { format: Format, start: Int, sample_count: Int }

// The power of each whole window of a recording, where a full-scale square wave's is 1. It's 0
// exactly when the window is flat, which means that its samples are all equal. One window may be
// over full scale, as a knock is, but their mean isn't.
pub type Powers = List<F64> where not it.is_empty() and not is_over_full_scale(it)

fn is_over_full_scale(powers: [F64]) -> Bool { powers.sum() > F64(powers.size) }

// A power's level, in decibels from full scale.
pub fn dbfs(power: F64) -> F64 { 10.0 * power.log10() }

// It only holds one window's samples at a time, and lets other tasks run between windows.
pub fn window_powers(file: io.File) -> Powers {
  track = find_track(file)
  Format { encoding, rate } = track.format
  window_count = track.sample_count * windows_per_second / rate
  if window_count == 0 { fail AudioFault.empty }

  most_samples = rate.ceil_div(windows_per_second)
  var bytes = List.filled(most_samples * encoding.width, u8(0))
  var samples = List.filled(most_samples, 0.0)
  var powers = List<F64>()
  for window in 0..window_count {
    if not tasks.yield_now() { fail file.error(:canceled) }

    // At a rate such as 11,025 Hz, windows differ by a sample, so that they keep time.
    first = window * rate / windows_per_second
    count = (window + 1) * rate / windows_per_second - first
    size = count * encoding.width
    if file.read_at(track.start + first * encoding.width, edit bytes[..size]) < size {
      fail AudioFault.cut_short
    }

    decode(encoding, bytes[..size], edit samples[..count])
    power = variance(edit samples[..count])
    if not power.is_finite() { fail AudioFault.damaged }
    powers.push(power)
  }

  // Floats that were saved on another scale would make even a shut trap loud.
  if is_over_full_scale(powers) { fail AudioFault.over_full_scale }
  powers
}

fn find_track(file: io.File) -> Track {
  head = file.read_exact(0, 12) else fail AudioFault.not_wav
  if not (head.starts_with("RIFF") and head.ends_with("WAVE")) { fail AudioFault.not_wav }

  var at = 12, format: Format? = none
  loop {
    chunk = chunk_at(file, at)
    if chunk.name == "fmt " {
      body = file.read_exact(chunk.start, min(chunk.size, 40)) else fail AudioFault.cut_short
      format = parse_format(body)
    } else if chunk.name == "data" {
      known = format else fail AudioFault.damaged
      check_no_more_sound(file, chunk, known)
      return Track {
        format: known,
        start: chunk.start,
        sample_count: chunk.size / known.encoding.width,
      }
    }

    at = chunk.end()
  }
}

// A recorder that dies may leave a header that only covers its first samples, and the rest might
// have gaps. So only tags may follow them, and then padding that's too short to be a window.
fn check_no_more_sound(file: io.File, samples: Chunk, format: Format) {
  window_size = format.rate / windows_per_second * format.encoding.width
  var at = samples.end()
  while file.size() - at >= window_size {
    chunk = chunk_at(file, at) catch AudioFault(_) { fail AudioFault.overlong }
    if chunk.name == "data" or chunk.name == "RIFF" { fail AudioFault.overlong }
    at = chunk.end()
  }
}

// A part of a file. `start` and `size` are those of its body.
type Chunk { name: List<u8>, start: Size, size: Size }

// A body of an odd size has a byte of padding after it.
fn Chunk.end(self) -> Int { @start + @size.round_up(2) }

fn chunk_at(file: io.File, at: Int) -> Chunk {
  header = file.read_exact(at, 8) else fail AudioFault.cut_short
  if not header[..4].all(byte => byte is ' '..='~') { fail AudioFault.damaged }
  start = at + 8
  size = Int(header.load_le32(4))

  // What's left of a cut recording might hide the gaps that the rest had.
  if size > file.size() - start { fail AudioFault.cut_short }
  Chunk { name: copy header[..4], start, size }
}

const pcm_tag = 1
const float_tag = 3
const extensible_tag = 0xfffe

fn parse_format(chunk: [u8]) -> Format {
  if chunk.size < 16 { fail AudioFault.damaged }

  // Nothing says which channel is the probe's, and a voice note would pass for a leak.
  if chunk.load_le16(2) != 1 { fail AudioFault.not_mono }

  var tag = chunk.load_le16(0)
  if tag == extensible_tag { tag = chunk.le16(24) else fail AudioFault.damaged }
  encoding: Encoding = match (tag, chunk.load_le16(14)) {
    (wav.pcm_tag, 8) => :pcm8
    (wav.pcm_tag, 16) => :pcm16
    (wav.pcm_tag, 24) => :pcm24
    (wav.pcm_tag, 32) => :pcm32
    (wav.float_tag, 32) => :float32
    else => fail AudioFault.unsupported_samples
  }

  if chunk.load_le16(12) != encoding.width { fail AudioFault.damaged }

  // The rate is given in samples and in bytes. A wrong one could stretch a discharge to any length.
  rate = Rate.of(chunk.load_le32(4)) else fail AudioFault.damaged
  if chunk.load_le32(8) != rate * encoding.width { fail AudioFault.damaged }
  Format { encoding, rate }
}

// Converts samples to floats, with full scale at 1.
simd fn decode(encoding: Encoding, bytes: [u8], edit samples: [F64]) {
  require bytes.size == samples.size * encoding.width

  match encoding {
    :pcm8 => for i, edit sample in samples { sample = F64(i32(bytes[i]) - 128) / 128.0 }
    :pcm16 => for i, edit sample in samples {
      sample = F64(i16.wrap(bytes.load_le16(2 * i))) / 32_768.0
    }
    :pcm24 => for i, edit sample in samples {
      high = i32(i8.wrap(bytes[3 * i + 2]))
      sample = F64(high * 65_536 + i32(bytes.load_le16(3 * i))) / 8_388_608.0
    }
    :pcm32 => for i, edit sample in samples {
      sample = F64(i32.wrap(bytes.load_le32(4 * i))) / 2_147_483_648.0
    }
    :float32 => for i, edit sample in samples {
      sample = F64(F32.from_bits(bytes.load_le32(4 * i)))
    }
  }
}

// Takes the mean out of the samples first, since a recorder's steady offset isn't sound.
simd fn variance(edit samples: [F64]) -> F64 {
  require not samples.is_empty()

  // A long sum is rounded, which could leave a flat window with a little power.
  is_flat = samples.all(sample => sample == samples[0])
  mean = if is_flat { samples[0] } else { math.sum(samples) / F64(samples.size) }
  for edit sample in samples { sample -= mean }
  math.dot(samples, samples) / F64(samples.size)
}
