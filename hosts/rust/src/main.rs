//! Prints the label and the evidence for each trap of a session.

use std::{env, error::Error, path::Path, process::ExitCode};
use stet_traps::{stet, Settings};

const USAGE: &str = "usage: survey FOLDER SHEET MARGIN_C, or survey --sample NEW_FOLDER";

fn run(args: &[String]) -> Result<(), Box<dyn Error>> {
    match args {
        [flag, folder] if flag == "--sample" => survey::sample::write_session(Path::new(folder))?,
        [folder, sheet, margin] => {
            let settings = Settings::with_defaults(margin.parse()?);
            for report in stet::block_on(stet_traps::survey(folder, sheet, &settings))? {
                println!("{}", survey::describe(&report));
            }
        }
        _ => return Err(USAGE.into()),
    }
    Ok(())
}

fn main() -> ExitCode {
    match run(&env::args().skip(1).collect::<Vec<_>>()) {
        Ok(()) => ExitCode::SUCCESS,
        Err(error) => {
            eprintln!("survey: {error}");
            ExitCode::FAILURE
        }
    }
}
