//! Makes sample sessions, and surveys them.

use std::fmt::Debug;
use std::fs;
use std::future::Future;
use std::path::{Path, PathBuf};
use std::pin::Pin;
use std::str::FromStr;
use std::sync::Arc;
use std::task::{Context, Wake, Waker};
use stet_traps::{stet, Label, Reason, Settings, SurveyError};
use survey::sample;

pub type Outcome = Result<Vec<Label>, stet::Error<SurveyError>>;

/// The default settings, with a margin of 10 °C.
pub fn usual() -> Settings {
    Settings::with_defaults(number("10"))
}

/// A number of degrees or seconds.
pub fn number<T: FromStr<Err: Debug>>(text: &str) -> T {
    text.parse().unwrap()
}

pub fn is_rejected(outcome: Outcome) -> bool {
    matches!(outcome, Err(stet::Error::Call(_)))
}

/// A new sample session, which is removed when it's dropped.
pub struct Session {
    pub folder: String,
    pub sheet: String,
}

impl Session {
    pub fn new(name: &str) -> Session {
        let folder = format!("{}/{name}-{}", env!("CARGO_TARGET_TMPDIR"), std::process::id());
        sample::write_session(Path::new(&folder)).unwrap();
        Session { sheet: format!("{folder}/pressures.csv"), folder }
    }

    pub fn file(&self, name: &str) -> PathBuf {
        Path::new(&self.folder).join(name)
    }

    /// The labels of a survey with these settings.
    pub async fn survey(&self, settings: Settings) -> Outcome {
        let reports = stet_traps::survey(&self.folder, &self.sheet, &settings).await?;
        Ok(reports.into_iter().map(|report| report.label).collect())
    }

    pub fn labels(&self, settings: Settings) -> Outcome {
        stet::block_on(self.survey(settings))
    }
}

impl Drop for Session {
    fn drop(&mut self) {
        fs::remove_dir_all(&self.folder).unwrap();
    }
}

pub const SAMPLE_LABELS: [Label; 5] = [
    Label::Cycling,
    Label::Leaking,
    Label::BlowingThrough,
    Label::Plugged,
    Label::Unreadable(Reason::SilentButHot),
];

struct NoWake;

impl Wake for NoWake {
    fn wake(self: Arc<Self>) {}
}

/// Polls a call once, and says whether it yielded.
pub fn yields(call: Pin<&mut impl Future>) -> bool {
    call.poll(&mut Context::from_waker(&Waker::from(Arc::new(NoWake)))).is_pending()
}
