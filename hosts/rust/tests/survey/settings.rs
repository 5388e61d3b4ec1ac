//! The settings, as a Rust caller gives them.

use crate::session::{is_rejected, number, usual, Session, SAMPLE_LABELS};
use std::{fs, thread};
use stet_traps::{Label, Reason, Settings};
use survey::sample;

#[test]
fn a_rust_caller_gets_the_documented_defaults() {
    let settings = Settings::with_defaults("10".parse().unwrap());
    assert_eq!(settings.quiet_below_dbfs, -40);
    assert_eq!(settings.min_stretch.to_string(), "0.5");
    assert_eq!(settings.min_length.to_string(), "15.0");
    assert_eq!(settings.max_spread.to_string(), "20.0");
    assert_eq!(settings.subcooling.to_string(), "30.0");
    assert_eq!(settings.lead_in.to_string(), "0.0");
    assert_eq!(settings.lead_out.to_string(), "0.0");
}

#[test]
fn a_rust_caller_may_set_each_lead_to_zero_or_more() {
    let session = Session::new("leads");
    let survey = |lead_in, lead_out| {
        session.labels(Settings { lead_in: number(lead_in), lead_out: number(lead_out), ..usual() })
    };

    // The probe scrapes as it's placed on ST-103, and is lifted a second early.
    fs::write(session.file("ST-103.wav"), sample::recording("#.#.###############.", 44_100))
        .unwrap();
    assert_eq!(survey("0", "0").unwrap()[2], Label::Cycling);
    assert_eq!(survey("4", "0").unwrap()[2], Label::Unreadable(Reason::IrregularSound));
    assert_eq!(survey("4", "1").unwrap()[2], Label::BlowingThrough);
    assert!(is_rejected(survey("-0.1", "0")));
    assert!(is_rejected(survey("0", "-0.1")));
}

#[test]
fn a_rust_caller_may_set_the_spread_to_zero_or_more() {
    let session = Session::new("spread");
    let survey = |spread| session.labels(Settings { max_spread: number(spread), ..usual() });

    // The sample's readings spread by 0.6 °C.
    assert_eq!(survey("0.6").unwrap()[2], Label::BlowingThrough);
    assert_eq!(survey("0").unwrap()[2], Label::Unreadable(Reason::NotSteady));
    assert!(is_rejected(survey("-0.1")));
}

#[test]
fn a_negative_subcooling_is_rejected() {
    let session = Session::new("subcooling");
    assert!(is_rejected(session.labels(Settings { subcooling: number("-0.1"), ..usual() })));
}

#[test]
fn surveys_on_several_threads_keep_their_own_margins() {
    let session = Session::new("threads");
    let labels = |margin| session.labels(Settings::with_defaults(number(margin))).unwrap();
    thread::scope(|scope| {
        for _ in 0..4 {
            // ST-103 is 5.6 °C below saturation downstream.
            scope.spawn(|| assert_eq!(labels("5.6"), SAMPLE_LABELS));
            scope.spawn(|| assert_eq!(labels("5.5")[2], Label::Leaking));
        }
    });
}
