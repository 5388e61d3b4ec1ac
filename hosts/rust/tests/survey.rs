use std::collections::BTreeMap;
use std::ffi::OsStr;
use std::fmt::Debug;
use std::future::Future;
use std::net::Shutdown;
use std::os::fd::OwnedFd;
use std::os::unix::{ffi::OsStrExt, net::UnixStream};
use std::path::{Path, PathBuf};
use std::process::Command;
use std::str::FromStr;
use std::sync::Arc;
use std::task::{Context, Wake, Waker};
use std::time::UNIX_EPOCH;
use std::{fs, thread};
use stet_traps::{stet, AudioFault, FileFault, Label, Reason, Settings, SurveyError};
use survey::sample;

type Outcome = Result<Vec<Label>, stet::Error<SurveyError>>;

/// The default settings, with a margin of 10 °C.
fn usual() -> Settings {
    Settings::with_defaults(number("10"))
}

/// A number of degrees or seconds.
fn number<T: FromStr<Err: Debug>>(text: &str) -> T {
    text.parse().unwrap()
}

fn is_rejected(outcome: Outcome) -> bool {
    matches!(outcome, Err(stet::Error::Call(_)))
}

/// A new sample session, which is removed when it's dropped.
struct Session {
    folder: String,
    sheet: String,
}

impl Session {
    fn new(name: &str) -> Session {
        let folder = format!("{}/{name}-{}", env!("CARGO_TARGET_TMPDIR"), std::process::id());
        sample::write_session(Path::new(&folder)).unwrap();
        Session { sheet: format!("{folder}/pressures.csv"), folder }
    }

    fn file(&self, name: &str) -> PathBuf {
        Path::new(&self.folder).join(name)
    }

    /// The labels of a survey with these settings.
    async fn survey(&self, settings: Settings) -> Outcome {
        let reports = stet_traps::survey(&self.folder, &self.sheet, &settings).await?;
        Ok(reports.into_iter().map(|report| report.label).collect())
    }

    fn labels(&self, settings: Settings) -> Outcome {
        stet::block_on(self.survey(settings))
    }
}

impl Drop for Session {
    fn drop(&mut self) {
        fs::remove_dir_all(&self.folder).unwrap();
    }
}

const SAMPLE_LABELS: [Label; 5] = [
    Label::Cycling,
    Label::Leaking,
    Label::BlowingThrough,
    Label::Plugged,
    Label::Unreadable(Reason::SilentButHot),
];

fn tool() -> Command {
    Command::new(env!("CARGO_BIN_EXE_survey"))
}

/// Runs the tool with a margin of 10 °C, and returns the lines of its reports and of its repair
/// list, which have a blank line between them.
fn printed_for(session: &Session) -> (Vec<String>, Vec<String>) {
    let output = tool().args([&session.folder, &session.sheet, "10"]).output().unwrap();
    assert!(output.status.success());
    let text = String::from_utf8(output.stdout).unwrap();
    let (reports, list) = text.split_once("\n\n").unwrap();
    (reports.lines().map(String::from).collect(), list.lines().map(String::from).collect())
}

#[test]
fn the_tool_prints_each_label_with_its_evidence() {
    let (reports, _) = printed_for(&Session::new("tool"));
    assert_eq!(
        reports,
        [
            "ST-101: cycling",
            "    loud for 8.0 of 20.0 s, mean -21 dBFS, gaps at 5.0-10.0, 13.0-18.0 s",
            "    168.0 °C upstream (167.7 to 168.3), 101.0 °C downstream (100.7 to 101.3)",
            "    saturation is 170.5 °C at 7.000 barg",
            "    disc trap, in service, 3.0 mm orifice, return at 0.000 barg (saturation 100.0 °C)",
            "ST-102: leaking",
            "    loud for 20.0 of 20.0 s, mean -17 dBFS",
            "    167.5 °C upstream (167.2 to 167.8), 118.0 °C downstream (117.7 to 118.3)",
            "    saturation is 170.5 °C at 7.000 barg",
            "    bucket trap",
            "ST-103: blowing through",
            "    loud for 20.0 of 20.0 s, mean -17 dBFS",
            "    182.0 °C upstream (181.7 to 182.3), 178.5 °C downstream (178.2 to 178.8)",
            "    saturation is 184.1 °C at 10.000 barg",
            "    disc trap, in service, 4.0 mm orifice, return at 2.000 barg (saturation 133.7 °C)",
            "ST-104: plugged",
            "    loud for 0.0 of 20.0 s, mean -57 dBFS",
            "    46.0 °C upstream (45.7 to 46.3), 28.0 °C downstream (27.7 to 28.3)",
            "    saturation is 170.5 °C at 7.000 barg",
            "    3.0 mm orifice",
            "ST-105: unreadable: it's hot, but didn't discharge during the recording",
            "    loud for 0.0 of 20.0 s, mean -57 dBFS",
            "    145.0 °C upstream (144.7 to 145.3), 92.0 °C downstream (91.7 to 92.3)",
            "    saturation is 148.0 °C at 3.500 barg",
        ]
    );
}

#[test]
fn the_tool_ends_with_the_repair_list() {
    let (_, list) = printed_for(&Session::new("list"));
    assert_eq!(
        list,
        [
            "Repair list",
            "    ST-104: plugged, no estimate",
            "    ST-103: blowing through, 43.5 kg/h",
            "    ST-102: leaking, no estimate",
            "Estimated loss: 43.5 kg/h",
            "Leaking or blowing through with no estimate: 1",
            "Unreadable, apart from those out of service: 1",
        ]
    );
}

#[test]
fn the_tool_neither_lists_nor_counts_a_trap_that_is_out_of_service() {
    let session = Session::new("shut");
    fs::write(&session.sheet, "trap,pressure_barg,in_service\nST-104,7,no\n").unwrap();
    let (reports, list) = printed_for(&session);
    assert_eq!(reports[0], "ST-104: unreadable: it's out of service");
    assert_eq!(reports[4], "    out of service");

    // The other four are unreadable, since they aren't on this sheet.
    assert_eq!(
        list,
        [
            "Repair list",
            "Estimated loss: 0.0 kg/h",
            "Leaking or blowing through with no estimate: 0",
            "Unreadable, apart from those out of service: 4",
        ]
    );
}

#[test]
fn a_negative_subcooling_is_rejected() {
    let session = Session::new("subcooling");
    assert!(is_rejected(session.labels(Settings { subcooling: number("-0.1"), ..usual() })));
}

/// Runs the tool, and returns its message once it has exited as a failure and not by a panic.
fn failure_of(tool: &mut Command) -> String {
    let output = tool.output().unwrap();
    assert_eq!(output.status.code(), Some(1));
    String::from_utf8(output.stderr).unwrap()
}

#[test]
fn the_tool_says_when_it_cannot_write_its_reports() {
    let session = Session::new("closed");
    let (closed, _peer) = UnixStream::pair().unwrap();
    closed.shutdown(Shutdown::Write).unwrap();
    let mut tool = tool();
    tool.args([&session.folder, &session.sheet, "10"]).stdout(OwnedFd::from(closed));
    assert_eq!(failure_of(&mut tool), "survey: Broken pipe (os error 32)\n");
}

#[test]
fn the_tool_gives_its_usage_if_it_has_no_arguments() {
    assert_eq!(
        failure_of(&mut tool()),
        "survey: usage: survey FOLDER SHEET MARGIN_C, or survey --sample NEW_FOLDER\n"
    );
}

#[test]
fn the_tool_writes_no_sample_into_a_folder_that_is_already_there() {
    let session = Session::new("taken");
    fs::write(&session.sheet, "a real sheet").unwrap();
    fs::remove_file(session.file("ST-101.wav")).unwrap();
    let contents = || -> BTreeMap<_, _> {
        let paths = fs::read_dir(&session.folder).unwrap().map(|entry| entry.unwrap().path());
        paths.map(|path| (path.clone(), fs::read(path).unwrap())).collect()
    };

    let before = contents();
    failure_of(tool().args(["--sample", &session.folder]));
    assert!(contents() == before);
}

#[test]
fn the_tool_refuses_a_path_that_is_not_utf8() {
    let mut tool = tool();
    tool.arg(OsStr::from_bytes(b"caf\xe9")).args(["pressures.csv", "10"]);
    assert_eq!(failure_of(&mut tool), "survey: \"caf\\xE9\" isn't UTF-8\n");
}

#[test]
fn a_rust_caller_gets_the_documented_defaults() {
    let settings = Settings::with_defaults("10".parse().unwrap());
    assert_eq!(settings.quiet_below_dbfs, -40);
    assert_eq!(settings.min_stretch.to_string(), "0.5");
    assert_eq!(settings.min_length.to_string(), "15.0");
    assert_eq!(settings.max_spread.to_string(), "20.0");
    assert_eq!(settings.subcooling.to_string(), "30.0");
    assert_eq!(settings.lead_in.to_string(), "0.0");
    assert_eq!(settings.lead_out.to_string(), "0.0");
}

#[test]
fn a_rust_caller_may_set_each_lead_to_zero_or_more() {
    let session = Session::new("leads");
    let survey = |lead_in, lead_out| {
        session.labels(Settings { lead_in: number(lead_in), lead_out: number(lead_out), ..usual() })
    };

    // The probe scrapes as it's placed on ST-103, and is lifted a second early.
    fs::write(session.file("ST-103.wav"), sample::recording("#.#.###############.", 44_100))
        .unwrap();
    assert_eq!(survey("0", "0").unwrap()[2], Label::Cycling);
    assert_eq!(survey("4", "0").unwrap()[2], Label::Unreadable(Reason::IrregularSound));
    assert_eq!(survey("4", "1").unwrap()[2], Label::BlowingThrough);
    assert!(is_rejected(survey("-0.1", "0")));
    assert!(is_rejected(survey("0", "-0.1")));
}

#[test]
fn a_rust_caller_may_set_the_spread_to_zero_or_more() {
    let session = Session::new("spread");
    let survey = |spread| session.labels(Settings { max_spread: number(spread), ..usual() });

    // The sample's readings spread by 0.6 °C.
    assert_eq!(survey("0.6").unwrap()[2], Label::BlowingThrough);
    assert_eq!(survey("0").unwrap()[2], Label::Unreadable(Reason::NotSteady));
    assert!(is_rejected(survey("-0.1")));
}

#[test]
fn surveys_on_several_threads_keep_their_own_margins() {
    let session = Session::new("threads");
    let labels = |margin| session.labels(Settings::with_defaults(number(margin))).unwrap();
    thread::scope(|scope| {
        for _ in 0..4 {
            // ST-103 is 5.6 °C below saturation downstream.
            scope.spawn(|| assert_eq!(labels("5.6"), SAMPLE_LABELS));
            scope.spawn(|| assert_eq!(labels("5.5")[2], Label::Leaking));
        }
    });
}

#[test]
fn a_cut_recording_a_pipe_or_a_lost_log_spoils_only_its_trap() {
    let session = Session::new("damaged");
    let whole = fs::read(session.file("ST-101.wav")).unwrap();
    fs::write(session.file("ST-101.wav"), &whole[..whole.len() / 2]).unwrap();
    fs::remove_file(session.file("ST-102.csv")).unwrap();
    fs::remove_file(session.file("ST-105.csv")).unwrap();
    assert!(Command::new("mkfifo").arg(session.file("ST-105.csv")).status().unwrap().success());

    let labels = session.labels(usual()).unwrap();
    assert_eq!(labels[0], Label::Unreadable(Reason::Recording(AudioFault::CutShort)));
    assert_eq!(labels[1], Label::Unreadable(Reason::LogFile(FileFault::Missing)));
    assert_eq!(labels[2..4], SAMPLE_LABELS[2..4]);
    assert!(matches!(labels[4], Label::Unreadable(Reason::LogFile(FileFault::Failed(_)))));
}

#[test]
fn a_missing_sheet_is_a_failure_and_a_negative_margin_is_rejected() {
    let session = Session::new("errors");
    assert!(is_rejected(session.labels(Settings::with_defaults(number("-1")))));
    fs::remove_file(&session.sheet).unwrap();
    assert!(matches!(
        session.labels(usual()),
        Err(stet::Error::Failed(SurveyError::SheetUnreadable(_)))
    ));
}

struct NoWake;

impl Wake for NoWake {
    fn wake(self: Arc<Self>) {}
}

#[test]
fn a_survey_yields_to_its_executor_and_can_be_dropped() {
    let session = Session::new("dropped");
    fs::write(session.file("ST-102.wav"), sample::recording(&"#".repeat(120), 192_000)).unwrap();

    let waker = Waker::from(Arc::new(NoWake));
    let mut call = Box::pin(session.survey(usual()));
    for _ in 0..4 {
        assert!(call.as_mut().poll(&mut Context::from_waker(&waker)).is_pending());
    }
    drop(call);
    assert_eq!(session.labels(usual()).unwrap(), SAMPLE_LABELS);
}

/// Starts a survey, calls `meddle` once it has first yielded, and returns its labels.
fn labels_while(session: &Session, meddle: impl FnOnce()) -> Vec<Label> {
    // This first recording is too long to be read without yielding.
    fs::write(session.file("ST-101.wav"), sample::recording(&"#".repeat(120), 192_000)).unwrap();

    let waker = Waker::from(Arc::new(NoWake));
    let mut call = Box::pin(session.survey(usual()));
    assert!(call.as_mut().poll(&mut Context::from_waker(&waker)).is_pending());
    meddle();
    stet::block_on(call).unwrap()
}

/// A session whose files all have an old modification time, however coarse the disk's clock is.
fn backdated(name: &str) -> Session {
    let session = Session::new(name);
    for entry in fs::read_dir(&session.folder).unwrap() {
        fs::File::open(entry.unwrap().path()).unwrap().set_modified(UNIX_EPOCH).unwrap();
    }
    session
}

const RECORDING_CHANGED: Label = Label::Unreadable(Reason::RecordingFile(FileFault::Changed));

#[test]
fn files_that_are_moved_in_during_a_survey_spoil_only_their_traps() {
    let (session, retakes) = (Session::new("moved"), backdated("retakes"));
    let labels = labels_while(&session, || {
        for name in ["ST-101.wav", "ST-101.csv", "ST-103.csv"] {
            fs::rename(retakes.file(name), session.file(name)).unwrap();
        }
    });

    let mut expected = SAMPLE_LABELS;
    expected[0] = RECORDING_CHANGED;
    expected[2] = Label::Unreadable(Reason::LogFile(FileFault::Changed));
    assert_eq!(labels, expected);
}

#[test]
fn a_folder_that_is_swapped_during_a_survey_spoils_every_trap() {
    let (session, other) = (Session::new("swapped"), backdated("other"));
    let labels = labels_while(&session, || {
        let aside = format!("{}-aside", session.folder);
        fs::rename(&session.folder, &aside).unwrap();
        fs::rename(&other.folder, &session.folder).unwrap();
        fs::rename(&aside, &other.folder).unwrap();
    });
    assert_eq!(labels, [RECORDING_CHANGED; 5]);
}

/// The traps share one file by hard links, so that 11.5 GB is read but little is stored.
#[test]
fn a_season_of_500_full_bandwidth_minutes_is_labeled() {
    let session = Session::new("season");
    fs::write(session.file("T0.wav"), sample::recording(&"###.......".repeat(6), 192_000)).unwrap();
    let mut sheet = String::from("trap,pressure_barg\n");
    for trap in 0..500 {
        if trap > 0 {
            fs::hard_link(session.file("T0.wav"), session.file(&format!("T{trap}.wav"))).unwrap();
        }
        fs::write(session.file(&format!("T{trap}.csv")), sample::log(60, 168.0, 101.0)).unwrap();
        sheet += &format!("T{trap},7\n");
    }
    fs::write(&session.sheet, sheet).unwrap();

    let reports =
        stet::block_on(stet_traps::survey(&session.folder, &session.sheet, &usual())).unwrap();
    assert_eq!(reports.len(), 500 + SAMPLE_LABELS.len());
    for (trap, report) in reports[..500].iter().enumerate() {
        assert_eq!(report.trap, format!("T{trap}"));
        assert_eq!(report.label, Label::Cycling);
        assert_eq!(report.duty.as_ref().unwrap().gaps.len(), 5);
    }
}
