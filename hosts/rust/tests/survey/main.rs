//! Tests of a survey from Rust, with a module for each subject.

mod calls;
mod files;
mod readme;
mod session;
mod settings;
mod tool;
