// Makes WAV files for the tests.

pub fn chunk(name: Str, body: [u8]) -> List<u8> {
  concat([name, u32(body.size).le_bytes(), body, List.filled(body.size % 2, u8(0))])
}

pub fn riff(chunks: [u8]) -> List<u8> { chunk("RIFF", concat(["WAVE", chunks])) }

// The body of a format chunk.
pub fn format(tag: u16 = 1, bits: u16 = 16, rate: u32 = 40, channels: u16 = 1) -> List<u8> {
  frame = channels * bits / 8
  var body = List<u8>()
  body.put_le16(tag)
  body.put_le16(channels)
  body.put_le32(rate)
  body.put_le32(rate * frame)
  body.put_le16(frame)
  body.put_le16(bits)
  body
}

pub fn wav_file(format_body: [u8], data: [u8]) -> List<u8> {
  riff(chunk("fmt ", format_body) + chunk("data", data))
}

pub fn pcm16(samples: [i16]) -> List<u8> {
  var data = List<u8>()
  for sample in samples { data.put_le16(u16.wrap(sample)) }
  data
}

// A recording in which each # of the sketch is a loud second, and each . a quiet one.
pub fn sketched(sketch: Str) -> List<u8> {
  with_peaks(sketch.bytes.flat_map(mark => List.filled(10, if mark == '#' { loud } else { quiet })))
}

pub const loud: i16 = 8000
pub const quiet: i16 = 30

// A recording that has a window of a square wave for each peak.
pub fn with_peaks(peaks: [i16]) -> List<u8> {
  var samples = List<i16>()
  for peak in peaks { samples.extend([peak, -peak, peak, -peak]) }

  wav_file(format(rate: 40), pcm16(samples))
}

// The same in floats, where full scale is 1.
pub fn with_float_peaks(peaks: [F64]) -> List<u8> {
  var data = List<u8>()
  for peak in peaks {
    for sample in [peak, -peak, peak, -peak] { data.put_le32(F32(sample).bits()) }
  }

  wav_file(format(tag: 3, bits: 32, rate: 40), data)
}

// Sets every sample to `level` in a sketched recording's windows from `start` up to `end`.
pub fn flatten(edit file: List<u8>, start: Size, end: Size, level: i16 = 0) {
  for window in start..end {
    for at, byte in pcm16([level; 4]) { file[44 + window * 8 + at] = byte }
  }
}
