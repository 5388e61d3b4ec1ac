test "the defaults are the ones that README.md gives" {
  expect Settings { margin: 10 } == Settings {
    margin: 10,
    quiet_below_dbfs: -40,
    min_stretch: 0.5,
    min_length: 15,
    max_spread: 20,
    subcooling: 30,
    lead_in: 0,
    lead_out: 0,
  }
}
