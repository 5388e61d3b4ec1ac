//! README.md shows what the sample holds, what the tool prints and the example that's built.

use crate::session::Session;
use crate::tool::printed_for;
use std::fs;

const README: &str = include_str!("../../../../README.md");

/// The indented block of README.md that begins with this line, without its indentation.
fn block_from(first_line: &str) -> String {
    let block = README.split("\n\n").find(|text| text.starts_with(&format!("    {first_line}\n")));
    block.unwrap().lines().map(|line| format!("{}\n", &line[4..])).collect()
}

#[test]
fn the_readme_shows_the_samples_sheet_and_the_start_of_a_log() {
    let session = Session::new("readme-files");
    let sheet = fs::read_to_string(&session.sheet).unwrap();
    assert_eq!(block_from(sheet.lines().next().unwrap()), sheet);

    let log = fs::read_to_string(session.file("ST-101.csv")).unwrap();
    assert!(log.starts_with(&block_from("seconds,upstream_c,downstream_c")));
}

#[test]
fn the_readme_shows_what_the_tool_prints() {
    let (reports, list) = printed_for(&Session::new("readme-output"));
    assert!(reports.join("\n").starts_with(&block_from("ST-101: cycling")));
    assert_eq!(list.join("\n") + "\n", block_from("Repair list"));
}

#[test]
fn the_readme_shows_the_example_that_is_built() {
    assert!(README.contains(include_str!("../../examples/repair_list.rs")));
}
