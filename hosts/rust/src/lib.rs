//! A small survey tool on top of the library.

pub mod sample;

use stet_traps::{RepairList, Report};

/// Writes a trap's label on one line, and its evidence on the lines below.
pub fn describe(report: &Report) -> String {
    let mut lines = vec![format!("{}: {}", report.trap, report.label)];
    if let Some(duty) = &report.duty {
        let mut line = format!("loud for {} of {} s", duty.loud_time, duty.length);
        if let Some(level) = report.sound_dbfs {
            line += &format!(", mean {level:.0} dBFS");
        }
        let gaps: Vec<_> =
            duty.gaps.iter().map(|gap| format!("{}-{}", gap.start, gap.end)).collect();
        if !gaps.is_empty() {
            line += &format!(", gaps at {} s", gaps.join(", "));
        }
        lines.push(line);
    }
    if let Some(pipe) = &report.temperatures {
        let (up, down) = (&pipe.upstream_extremes, &pipe.downstream_extremes);
        lines.push(format!(
            "{} °C upstream ({} to {}), {} °C downstream ({} to {})",
            pipe.upstream, up.lowest, up.highest, pipe.downstream, down.lowest, down.highest
        ));
    }
    if let (Some(saturation), Some(pressure)) = (report.saturation, report.pressure) {
        lines.push(format!("saturation is {saturation} °C at {pressure} barg"));
    }
    let details = describe_details(report);
    if !details.is_empty() {
        lines.push(details.join(", "));
    }
    lines.join("\n    ")
}

/// Returns a phrase for each detail that the sheet gave.
fn describe_details(report: &Report) -> Vec<String> {
    let details = &report.details;
    let mut phrases = Vec::new();
    if let Some(trap_type) = &details.trap_type {
        phrases.push(format!("{trap_type} trap"));
    }
    if let Some(in_service) = details.in_service {
        phrases.push(if in_service { "in service" } else { "out of service" }.into());
    }
    if let Some(orifice) = details.orifice {
        phrases.push(format!("{orifice} mm orifice"));
    }
    if let (Some(pressure), Some(saturation)) = (details.return_pressure, report.return_saturation)
    {
        phrases.push(format!("return at {pressure} barg (saturation {saturation} °C)"));
    }
    phrases
}

/// Writes a heading, a line for each repair, and then the totals.
pub fn describe_repairs(list: &RepairList) -> String {
    let mut lines = vec![String::from("Repair list")];
    for repair in &list.repairs {
        let loss = repair.loss.map_or("no estimate".into(), |loss| format!("{loss} kg/h"));
        lines.push(format!("    {}: {}, {loss}", repair.trap, repair.label));
    }
    lines.push(format!("Estimated loss: {} kg/h", list.total_loss));
    lines.push(format!("Leaking or blowing through with no estimate: {}", list.unestimated_count));
    lines.push(format!("Unreadable, apart from those out of service: {}", list.unreadable_count));
    lines.join("\n")
}
