use stet_traps::{repair_list, stet, survey, Settings};

fn main() -> Result<(), Box<dyn std::error::Error>> {
    let settings = Settings::with_defaults("10".parse()?); // the margin, in °C
    let reports = stet::block_on(survey("target/demo", "target/demo/pressures.csv", &settings))?;
    for repair in repair_list(&reports)?.repairs {
        println!("{}: {}", repair.trap, repair.label);
    }
    Ok(())
}
