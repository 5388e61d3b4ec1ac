//! Makes up sessions, for the demo and the tests.

use std::{fs, io, path::Path};

/// A 16-bit WAV file with a second of hiss for each `#` of the sketch, and a second of faint
/// background noise for each `.`.
pub fn recording(sketch: &str, rate: u32) -> Vec<u8> {
    let size = sketch.len() as u32 * rate * 2;
    let mut file = Vec::new();
    file.extend(b"RIFF");
    file.extend((size + 36).to_le_bytes());
    file.extend(b"WAVEfmt ");
    file.extend(16u32.to_le_bytes());
    file.extend([1, 0, 1, 0]); // PCM, one channel
    file.extend(rate.to_le_bytes());
    file.extend((rate * 2).to_le_bytes());
    file.extend([2, 0, 16, 0]); // bytes in a frame, bits in a sample
    file.extend(b"data");
    file.extend(size.to_le_bytes());

    let mut seed = 1u32;
    for mark in sketch.bytes() {
        let damping = if mark == b'#' { 4 } else { 400 };
        for _ in 0..rate {
            seed = seed.wrapping_mul(1_664_525).wrapping_add(1_013_904_223);
            file.extend(((seed >> 16) as i16 / damping).to_le_bytes());
        }
    }
    file
}

/// A log with a reading each second, which wavers around the two temperatures.
pub fn log(seconds: usize, upstream: f64, downstream: f64) -> String {
    let mut text = String::from("seconds,upstream_c,downstream_c\n");
    for second in 0..=seconds {
        let waver = if second % 2 == 0 { 0.3 } else { -0.3 };
        text += &format!("{second},{:.1},{:.1}\n", upstream + waver, downstream - waver);
    }
    text
}

/// Creates a folder that has one trap of each kind, and their sheet, pressures.csv.
pub fn write_session(folder: &Path) -> io::Result<()> {
    fs::create_dir(folder)?; // This refuses an existing folder, which might hold a real session.
    let mut sheet =
        String::from("trap,pressure_barg,trap_type,in_service,return_barg,orifice_mm\n");
    for (trap, sketch, bar, upstream, downstream, details) in [
        ("ST-101", "..###.....###.....##", 7.0, 168.0, 101.0, "disc,yes,0,3"),
        ("ST-102", "####################", 7.0, 167.5, 118.0, "bucket,,,"),
        ("ST-103", "####################", 10.0, 182.0, 178.5, "disc,yes,2,4"),
        ("ST-104", "....................", 7.0, 46.0, 28.0, ",,,3"),
        ("ST-105", "....................", 3.5, 145.0, 92.0, ",,,"),
    ] {
        fs::write(folder.join(format!("{trap}.wav")), recording(sketch, 44_100))?;
        fs::write(folder.join(format!("{trap}.csv")), log(sketch.len(), upstream, downstream))?;
        sheet += &format!("{trap},{bar},{details}\n");
    }
    fs::write(folder.join("pressures.csv"), sheet)
}
