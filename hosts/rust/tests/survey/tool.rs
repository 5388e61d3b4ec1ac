//! What the small tool prints, and how it fails.

use crate::session::Session;
use std::collections::BTreeMap;
use std::ffi::OsStr;
use std::fs;
use std::net::Shutdown;
use std::os::fd::OwnedFd;
use std::os::unix::{ffi::OsStrExt, net::UnixStream};
use std::process::Command;

fn tool() -> Command {
    Command::new(env!("CARGO_BIN_EXE_survey"))
}

/// Runs the tool with a margin of 10 °C, and returns the lines of its reports and of its repair
/// list, which have a blank line between them.
pub fn printed_for(session: &Session) -> (Vec<String>, Vec<String>) {
    let output = tool().args([&session.folder, &session.sheet, "10"]).output().unwrap();
    assert!(output.status.success());
    let text = String::from_utf8(output.stdout).unwrap();
    let (reports, list) = text.split_once("\n\n").unwrap();
    (reports.lines().map(String::from).collect(), list.lines().map(String::from).collect())
}

/// Runs the tool, and returns its message once it has exited as a failure and not by a panic.
fn failure_of(tool: &mut Command) -> String {
    let output = tool.output().unwrap();
    assert_eq!(output.status.code(), Some(1));
    String::from_utf8(output.stderr).unwrap()
}

#[test]
fn the_tool_prints_each_label_with_its_evidence() {
    let (reports, _) = printed_for(&Session::new("tool"));
    assert_eq!(
        reports,
        [
            "ST-101: cycling",
            "    loud for 8.0 of 20.0 s, mean -21 dBFS, gaps at 5.0-10.0, 13.0-18.0 s",
            "    168.0 °C upstream (167.7 to 168.3), 101.0 °C downstream (100.7 to 101.3)",
            "    saturation is 170.5 °C at 7.000 barg",
            "    disc trap, in service, 3.0 mm orifice, return at 0.000 barg (saturation 100.0 °C)",
            "ST-102: leaking",
            "    loud for 20.0 of 20.0 s, mean -17 dBFS",
            "    167.5 °C upstream (167.2 to 167.8), 118.0 °C downstream (117.7 to 118.3)",
            "    saturation is 170.5 °C at 7.000 barg",
            "    bucket trap",
            "ST-103: blowing through",
            "    loud for 20.0 of 20.0 s, mean -17 dBFS",
            "    182.0 °C upstream (181.7 to 182.3), 178.5 °C downstream (178.2 to 178.8)",
            "    saturation is 184.1 °C at 10.000 barg",
            "    disc trap, in service, 4.0 mm orifice, return at 2.000 barg (saturation 133.7 °C)",
            "ST-104: plugged",
            "    loud for 0.0 of 20.0 s, mean -57 dBFS",
            "    46.0 °C upstream (45.7 to 46.3), 28.0 °C downstream (27.7 to 28.3)",
            "    saturation is 170.5 °C at 7.000 barg",
            "    3.0 mm orifice",
            "ST-105: unreadable: it's hot, but didn't discharge during the recording",
            "    loud for 0.0 of 20.0 s, mean -57 dBFS",
            "    145.0 °C upstream (144.7 to 145.3), 92.0 °C downstream (91.7 to 92.3)",
            "    saturation is 148.0 °C at 3.500 barg",
        ]
    );
}

#[test]
fn the_tool_ends_with_the_repair_list() {
    let (_, list) = printed_for(&Session::new("list"));
    assert_eq!(
        list,
        [
            "Repair list",
            "    ST-104: plugged, no estimate",
            "    ST-103: blowing through, 43.5 kg/h",
            "    ST-102: leaking, no estimate",
            "Estimated loss: 43.5 kg/h",
            "Leaking or blowing through with no estimate: 1",
            "Unreadable, apart from those out of service: 1",
        ]
    );
}

#[test]
fn the_tool_neither_lists_nor_counts_a_trap_that_is_out_of_service() {
    let session = Session::new("shut");
    fs::write(&session.sheet, "trap,pressure_barg,in_service\nST-104,7,no\n").unwrap();
    let (reports, list) = printed_for(&session);
    assert_eq!(reports[0], "ST-104: unreadable: it's out of service");
    assert_eq!(reports[4], "    out of service");

    // The other four are unreadable, since they aren't on this sheet.
    assert_eq!(
        list,
        [
            "Repair list",
            "Estimated loss: 0.0 kg/h",
            "Leaking or blowing through with no estimate: 0",
            "Unreadable, apart from those out of service: 4",
        ]
    );
}

#[test]
fn the_tool_says_when_it_cannot_write_its_reports() {
    let session = Session::new("closed");
    let (closed, _peer) = UnixStream::pair().unwrap();
    closed.shutdown(Shutdown::Write).unwrap();
    let mut tool = tool();
    tool.args([&session.folder, &session.sheet, "10"]).stdout(OwnedFd::from(closed));
    assert_eq!(failure_of(&mut tool), "survey: Broken pipe (os error 32)\n");
}

#[test]
fn the_tool_gives_its_usage_if_it_has_no_arguments() {
    assert_eq!(
        failure_of(&mut tool()),
        "survey: usage: survey FOLDER SHEET MARGIN_C, or survey --sample NEW_FOLDER\n"
    );
}

#[test]
fn the_tool_writes_no_sample_into_a_folder_that_is_already_there() {
    let session = Session::new("taken");
    fs::write(&session.sheet, "a real sheet").unwrap();
    fs::remove_file(session.file("ST-101.wav")).unwrap();
    let contents = || -> BTreeMap<_, _> {
        let paths = fs::read_dir(&session.folder).unwrap().map(|entry| entry.unwrap().path());
        paths.map(|path| (path.clone(), fs::read(path).unwrap())).collect()
    };

    let before = contents();
    failure_of(tool().args(["--sample", &session.folder]));
    assert!(contents() == before);
}

#[test]
fn the_tool_refuses_a_path_that_is_not_utf8() {
    let mut tool = tool();
    tool.arg(OsStr::from_bytes(b"caf\xe9")).args(["pressures.csv", "10"]);
    assert_eq!(failure_of(&mut tool), "survey: \"caf\\xE9\" isn't UTF-8\n");
}
