//! A call as a whole: how it fails, how it yields, and a season's worth of traps.

use crate::session::{is_rejected, number, usual, yields, Session, SAMPLE_LABELS};
use std::fs;
use stet_traps::{stet, Label, Settings, SurveyError};
use survey::sample;

#[test]
fn a_missing_sheet_is_a_failure_and_a_negative_margin_is_rejected() {
    let session = Session::new("errors");
    assert!(is_rejected(session.labels(Settings::with_defaults(number("-1")))));
    fs::remove_file(&session.sheet).unwrap();
    assert!(matches!(
        session.labels(usual()),
        Err(stet::Error::Failed(SurveyError::SheetUnreadable(_)))
    ));
}

#[test]
fn a_survey_yields_to_its_executor_and_can_be_dropped() {
    let session = Session::new("dropped");
    fs::write(session.file("ST-102.wav"), sample::recording(&"#".repeat(120), 192_000)).unwrap();

    let mut call = Box::pin(session.survey(usual()));
    for _ in 0..4 {
        assert!(yields(call.as_mut()));
    }
    drop(call);
    assert_eq!(session.labels(usual()).unwrap(), SAMPLE_LABELS);
}

/// The traps share one file by hard links, so that 11.5 GB is read but little is stored.
#[test]
fn a_season_of_500_full_bandwidth_minutes_is_labeled() {
    let session = Session::new("season");
    fs::write(session.file("T0.wav"), sample::recording(&"###.......".repeat(6), 192_000)).unwrap();
    let mut sheet = String::from("trap,pressure_barg\n");
    for trap in 0..500 {
        if trap > 0 {
            fs::hard_link(session.file("T0.wav"), session.file(&format!("T{trap}.wav"))).unwrap();
        }
        fs::write(session.file(&format!("T{trap}.csv")), sample::log(60, 168.0, 101.0)).unwrap();
        sheet += &format!("T{trap},7\n");
    }
    fs::write(&session.sheet, sheet).unwrap();

    let reports =
        stet::block_on(stet_traps::survey(&session.folder, &session.sheet, &usual())).unwrap();
    assert_eq!(reports.len(), 500 + SAMPLE_LABELS.len());
    for (trap, report) in reports[..500].iter().enumerate() {
        assert_eq!(report.trap, format!("T{trap}"));
        assert_eq!(report.label, Label::Cycling);
        assert_eq!(report.duty.as_ref().unwrap().gaps.len(), 5);
    }
}
