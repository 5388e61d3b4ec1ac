//! A small survey tool on top of the library.

pub mod sample;

use stet_traps::Report;

/// Writes a trap's label on one line, and its evidence on the lines below.
pub fn describe(report: &Report) -> String {
    let mut lines = vec![format!("{}: {}", report.trap, report.label)];
    if let Some(duty) = &report.duty {
        let mut line = format!("loud for {} of {} s", duty.loud_time, duty.length);
        if let Some(level) = report.sound_dbfs {
            line += &format!(", mean {level:.0} dBFS");
        }
        let gaps: Vec<_> =
            duty.gaps.iter().map(|gap| format!("{}-{}", gap.start, gap.end)).collect();
        if !gaps.is_empty() {
            line += &format!(", gaps at {} s", gaps.join(", "));
        }
        lines.push(line);
    }
    if let Some(pipe) = &report.temperatures {
        let (up, down) = (&pipe.upstream_extremes, &pipe.downstream_extremes);
        lines.push(format!(
            "{} °C upstream ({} to {}), {} °C downstream ({} to {})",
            pipe.upstream, up.lowest, up.highest, pipe.downstream, down.lowest, down.highest
        ));
    }
    if let (Some(saturation), Some(pressure)) = (report.saturation, report.pressure) {
        lines.push(format!("saturation is {saturation} °C at {pressure} barg"));
    }
    lines.join("\n    ")
}
