//! Prints the label and the evidence for each trap of a session, and then the repair list.

use std::io::{self, Write};
use std::{env, error::Error, path::Path, process::ExitCode};
use stet_traps::{stet, Settings};

const USAGE: &str = "usage: survey FOLDER SHEET MARGIN_C, or survey --sample NEW_FOLDER";

fn run() -> Result<(), Box<dyn Error>> {
    let args: Vec<String> = env::args_os()
        .skip(1)
        .map(|arg| arg.into_string().map_err(|arg| format!("{arg:?} isn't UTF-8")))
        .collect::<Result<_, _>>()?;
    match args.as_slice() {
        [flag, folder] if flag == "--sample" => survey::sample::write_session(Path::new(folder))?,
        [folder, sheet, margin] => {
            let settings = Settings::with_defaults(margin.parse()?);
            let reports = stet::block_on(stet_traps::survey(folder, sheet, &settings))?;
            for report in &reports {
                writeln!(io::stdout(), "{}", survey::describe(report))?;
            }
            let repairs = stet_traps::repair_list(&reports)?;
            writeln!(io::stdout(), "\n{}", survey::describe_repairs(&repairs))?;
        }
        _ => return Err(USAGE.into()),
    }
    Ok(())
}

fn main() -> ExitCode {
    match run() {
        Ok(()) => ExitCode::SUCCESS,
        Err(error) => {
            eprintln!("survey: {error}");
            ExitCode::FAILURE
        }
    }
}
