import codec
import system { FakeDisk }
import ./recorder { chunk, format, pcm16, riff, wav_file }

with Fs, Disk, FileInfo, FileControl = FakeDisk.new()

fn powers_of(bytes: [u8]) -> List<F64> {
  Fs.files["a.wav"] = bytes
  window_powers(io.open("a.wav"))
}

// One window of a square wave at half of full scale, whose power is a quarter.
fn half_scale() -> List<u8> { pcm16([16_384, -16_384, 16_384, -16_384]) }

test "every encoding has the same scale" {
  u8s: List<u8> = [0xc0, 0x40]
  i24s: List<u8> = [0, 0, 0x40, 0, 0, 0xc0]
  i32s: List<u8> = [0, 0, 0, 0x40, 0, 0, 0, 0xc0]
  floats: List<u8> = [0, 0, 0, 0x3f, 0, 0, 0, 0xbf]
  expect powers_of(wav_file(format(), half_scale())) == [0.25]
  expect powers_of(wav_file(format(bits: 8), u8s + u8s)) == [0.25]
  expect powers_of(wav_file(format(bits: 24), i24s + i24s)) == [0.25]
  expect powers_of(wav_file(format(bits: 32), i32s + i32s)) == [0.25]
  expect powers_of(wav_file(format(tag: 3, bits: 32), floats + floats)) == [0.25]
}

test "an extensible header, and other chunks around the samples, are accepted" {
  extension: List<u8> = [22, 0, 16, 0, 4, 0, 0, 0, 1, 0]
  header = chunk("fmt ", format(tag: 0xfffe) + extension + List.filled(14, u8(0)))
  file = riff(chunk("JUNK", "odd") + header + chunk("data", half_scale()) + chunk("LIST", "note"))
  expect powers_of(file) == [0.25]
}

// It has three 24-bit samples, and lacks the byte of padding that should follow them.
test "a file that Python's wave module wrote is read" {
  hex = "524946462d00000057415645666d742010000000010001001e0000005a00000003001800"
    + "64617461090000000000300000000000d0"
  expect powers_of(codec.from_hex(hex) else panic("it's hex")) == [0.09375]
}

test "a steady offset isn't sound, and a last part of a window is left out" {
  expect powers_of(wav_file(format(), pcm16([9000, 9000, 9000, 9000, 1, -1]))) == [0.0]
}

// A square wave at half of full scale reads the same with its sign bit flipped or its low bytes
// lost.
test "every encoding keeps each sample's sign and its lowest bit" {
  bits = each(8, 16, 24, 32)
  top = (1 << (bits - 1)) - 1
  (low, high) =
    each((-1, 0), (0, 1), (-1, 1), (-top - 1, top), (top / 3, top / 2), (-top / 3, -top / 2))
  var data = List<u8>()
  for sample in [low, high, low, high] {
    stored = if bits == 8 { sample + 128 } else { sample }
    data.extend(u32.wrap(stored).le_bytes()[..bits / 8])
  }

  amplitude = F64(high - low) / 2.0 / F64(top + 1)
  expect powers_of(wav_file(format(bits: u16(bits)), data)) == [amplitude * amplitude]
}

// The proofs about a dead probe take this as given.
test "a window has no power exactly when its samples are all equal, in any encoding" (
  level: u32,
  extra: u8,
) {
  (tag, bits): (u16, u16) = each((1, 8), (1, 16), (1, 24), (1, 32), (3, 32))
  if tag == 3 and not F32.from_bits(level).is_finite() { return }

  count = 2 + Int(extra)
  header = format(tag, bits, rate: u32(count * 10))
  sample = level.le_bytes()
  var data = List.filled_by(count * bits / 8, at => sample[at % (bits / 8)])
  expect powers_of(wav_file(header, data)) == [0.0]

  data[each(0, count - 1) * bits / 8] ^= 1

  // The lowest bit of a huge float is a step that's far over full scale.
  step = if tag == 3 { F64(F32.from_bits(level ^ 1)) - F64(F32.from_bits(level)) } else { 0.0 }
  if step * step * F64(count - 1) > F64(count * count) {
    expect powers_of(wav_file(header, data)) fails AudioFault.over_full_scale
  } else {
    expect powers_of(wav_file(header, data))[0] > 0.0
  }
}

test "a flat window has no power, even if it's too long for its samples to be added exactly" {
  var samples = List.filled(5_000_001, 1_829_705_869.0 / 2_147_483_648.0)
  expect variance(edit samples) == 0.0
}

test "an extensible header's own tag decides the encoding" {
  floats: List<u8> = [0, 0, 0, 0x3f, 0, 0, 0, 0xbf]
  extension: List<u8> = [22, 0, 32, 0, 4, 0, 0, 0, 3, 0]
  header = format(tag: 0xfffe, bits: 32)
  expect powers_of(wav_file(header + extension + List.filled(14, u8(0)), floats + floats)) == [0.25]
  expect powers_of(wav_file(header, floats + floats)) fails AudioFault.damaged
}

test "each window's power is what the plain formula gives" (samples: List<i16>, extra: u8) {
  rate = 20 + Int(extra) % 40
  file = wav_file(format(rate: u32(rate)), pcm16(samples))
  if samples.size * 10 < rate {
    expect powers_of(file) fails AudioFault.empty
    return
  }

  powers = powers_of(file)
  expect powers.size == samples.size * 10 / rate
  for at, power in powers {
    window = samples[at * rate / 10..(at + 1) * rate / 10].map(sample => Int(sample))
    spread = window.size * window.sum(x => x * x) - window.sum().pow(2)
    expect (power - F64(spread) / F64(window.size * 32_768).powi(2)).abs() < 1e-12
  }
}

// The peaks are in eighths of full scale, so the sums are exact.
test "floats are refused exactly when their mean power is over full scale's" (eighths: List<u8>) {
  if eighths.is_empty() { return }
  most = each(10, 16, 256)
  peaks = eighths.map(peak => Int(peak) % most)
  file = recorder.with_float_peaks(peaks.map(peak => F64(peak) / 8.0))
  if peaks.sum(peak => peak * peak) > 64 * peaks.size {
    expect powers_of(file) fails AudioFault.over_full_scale
  } else {
    expect powers_of(file).size == peaks.size
  }
}

test "the loudest sound that an encoding holds is accepted, however its windows divide it" {
  (tag, bits, high, low): (u16, u16, u32, u32) = each(
    (1, 8, 0xff, 0),
    (1, 16, 0x7fff, 0x8000),
    (1, 24, 0x7f_ffff, 0x80_0000),
    (1, 32, 0x7fff_ffff, 0x8000_0000),
    (3, 32, F32(1).bits(), F32(-1).bits()),
  )
  rate: u32 = each(20, 35, 11_025)
  var data = List<u8>()
  for at in 0..rate {
    data.extend((if at % 2 == 0 { high } else { low }).le_bytes()[..bits / 8])
  }

  expect powers_of(wav_file(format(tag, bits, rate), data)).size == 10
}

test "a file that's cut anywhere is refused" {
  file = wav_file(format(), half_scale() + half_scale())
  size = each(0..file.size)
  if size < 12 {
    expect powers_of(file[..size]) fails AudioFault.not_wav
  } else {
    expect powers_of(file[..size]) fails AudioFault.cut_short
  }
}

test "a file that's only lost a last part of a window is refused too" {
  file = wav_file(format(), half_scale() + pcm16([1, -1]))
  expect powers_of(file[..file.size - 1]) fails AudioFault.cut_short
}

// What a file has after its first chunk of samples.
type Rest = bare_samples | second_chunk | second_file

test "however a file holds its samples, it's measured to within a window of their end, or refused" (
  samples: List<i16>,
  first_share: u8,
  rest: Rest,
) {
  data = half_scale() + pcm16(samples)
  split = Int(first_share) % (data.size / 2 + 1) * 2
  file = wav_file(format(), data[..split]) + match rest {
    :bare_samples => copy data[split..]
    :second_chunk => chunk("data", data[split..])
    :second_file => wav_file(format(), data[split..])
  }

  whole = powers_of(wav_file(format(), data))
  powers = powers_of(file) catch AudioFault(_) { return }
  expect powers.size >= whole.size - 1
  expect powers == whole[..powers.size]
}

test "tags, and less than a window of padding, may follow the samples" {
  bits: u16 = each(8, 16)
  data = List.filled(801 * bits / 8, u8(0))
  tags = each([], chunk("LIST", List.filled(901, u8(1))) + chunk("iXML", "<a/>".repeat(500)))
  padding = List.filled(each(0, 1, 799 * bits / 8), u8(each(0, 0xff)))
  expect powers_of(wav_file(format(bits: bits, rate: 8000), data) + tags + padding) == [0.0]
}

test "a header with one wrong field is refused" {
  (at, byte, expected) = each(
    (3, u8('X'), AudioFault.not_wav),  // RIFX, whose samples are big-endian
    (8, u8('A'), AudioFault.not_wav),
    (16, u8(14), AudioFault.damaged),             // the format's size
    (20, u8(6), AudioFault.unsupported_samples),  // A-law
    (22, u8(0), AudioFault.not_mono),
    (22, u8(4), AudioFault.not_mono),
    (24, u8(19), AudioFault.damaged),              // a rate at which a window could have one sample
    (32, u8(8), AudioFault.damaged),               // the bytes in a frame
    (34, u8(64), AudioFault.unsupported_samples),  // the bits in a sample
  )
  var file = wav_file(format(bits: 32), half_scale() + half_scale())
  expect powers_of(file) succeeds
  file[at] = byte
  expect powers_of(file) fails AudioFault(fault) and fault == expected
}

// It leaves out 32 bits, where the tag alone tells integers from floats.
test "whichever bit of a header is flipped, the recording reads the same or is refused" {
  bits: u16 = each(8, 16, 24)
  var file =
    wav_file(format(bits: bits, rate: 100), List.filled_by(96 * bits / 8, i => u8.wrap(i * i)))
  whole = powers_of(file)
  file[each(0..44)] ^= u8(1 << each(0..8))
  powers = powers_of(file) catch AudioFault(_) { return }

  // A length that's less than a window too short can't be told from padding.
  expect powers == whole or powers == whole[..whole.size - 1]
}

test "a file that can't be trusted says why" {
  expect powers_of("seconds,upstream_c,downstream_c") fails AudioFault.not_wav
  expect powers_of(wav_file(format(channels: 2), half_scale())) fails AudioFault.not_mono
  expect powers_of(wav_file(format(tag: 2), half_scale())) fails AudioFault.unsupported_samples
  expect powers_of(wav_file(format(rate: each(0, 19)), half_scale())) fails AudioFault.damaged
  expect powers_of(wav_file(format(rate: 2_000_000_000), half_scale())) fails AudioFault.empty
  expect powers_of(riff(chunk("data", half_scale()))) fails AudioFault.damaged
  expect powers_of(riff(List.filled(64, u8(0)))) fails AudioFault.damaged

  not_numbers = List.filled(16, u8(0xff))
  expect powers_of(wav_file(format(tag: 3, bits: 32), not_numbers)) fails AudioFault.damaged

  infinities = List.filled_by(16, at => u32(0x7f80_0000).le_bytes()[at % 4])
  expect powers_of(wav_file(format(tag: 3, bits: 32), infinities)) fails AudioFault.damaged
}
