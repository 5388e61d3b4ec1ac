[package]
name = "survey"
version = "0.1.0"
edition = "2021"

[dependencies]
stet_traps = { path = "../../dist/rust" }
