//! Files that are damaged, or that change during a survey, on a real disk.

use crate::session::{usual, yields, Session, SAMPLE_LABELS};
use std::fs;
use std::process::Command;
use std::time::UNIX_EPOCH;
use stet_traps::{stet, AudioFault, FileFault, Label, Reason};
use survey::sample;

/// Starts a survey, calls `meddle` once it has first yielded, and returns its labels.
fn labels_while(session: &Session, meddle: impl FnOnce()) -> Vec<Label> {
    // This first recording is too long to be read without yielding.
    fs::write(session.file("ST-101.wav"), sample::recording(&"#".repeat(120), 192_000)).unwrap();

    let mut call = Box::pin(session.survey(usual()));
    assert!(yields(call.as_mut()));
    meddle();
    stet::block_on(call).unwrap()
}

/// A session whose files all have an old modification time, however coarse the disk's clock is.
fn backdated(name: &str) -> Session {
    let session = Session::new(name);
    for entry in fs::read_dir(&session.folder).unwrap() {
        fs::File::open(entry.unwrap().path()).unwrap().set_modified(UNIX_EPOCH).unwrap();
    }
    session
}

const RECORDING_CHANGED: Label = Label::Unreadable(Reason::RecordingFile(FileFault::Changed));

#[test]
fn a_cut_recording_a_pipe_or_a_lost_log_spoils_only_its_trap() {
    let session = Session::new("damaged");
    let whole = fs::read(session.file("ST-101.wav")).unwrap();
    fs::write(session.file("ST-101.wav"), &whole[..whole.len() / 2]).unwrap();
    fs::remove_file(session.file("ST-102.csv")).unwrap();
    fs::remove_file(session.file("ST-105.csv")).unwrap();
    assert!(Command::new("mkfifo").arg(session.file("ST-105.csv")).status().unwrap().success());

    let labels = session.labels(usual()).unwrap();
    assert_eq!(labels[0], Label::Unreadable(Reason::Recording(AudioFault::CutShort)));
    assert_eq!(labels[1], Label::Unreadable(Reason::LogFile(FileFault::Missing)));
    assert_eq!(labels[2..4], SAMPLE_LABELS[2..4]);
    assert!(matches!(labels[4], Label::Unreadable(Reason::LogFile(FileFault::Failed(_)))));
}

#[test]
fn files_that_are_moved_in_during_a_survey_spoil_only_their_traps() {
    let (session, retakes) = (Session::new("moved"), backdated("retakes"));
    let labels = labels_while(&session, || {
        for name in ["ST-101.wav", "ST-101.csv", "ST-103.csv"] {
            fs::rename(retakes.file(name), session.file(name)).unwrap();
        }
    });

    let mut expected = SAMPLE_LABELS;
    expected[0] = RECORDING_CHANGED;
    expected[2] = Label::Unreadable(Reason::LogFile(FileFault::Changed));
    assert_eq!(labels, expected);
}

#[test]
fn a_folder_that_is_swapped_during_a_survey_spoils_every_trap() {
    let (session, other) = (Session::new("swapped"), backdated("other"));
    let labels = labels_while(&session, || {
        let aside = format!("{}-aside", session.folder);
        fs::rename(&session.folder, &aside).unwrap();
        fs::rename(&other.folder, &session.folder).unwrap();
        fs::rename(&aside, &other.folder).unwrap();
    });
    assert_eq!(labels, [RECORDING_CHANGED; 5]);
}
