use stet_traps::saturation_at;

#[test]
fn saturation_is_given_in_degrees_celsius() {
    let degrees = saturation_at("7".parse().unwrap()).unwrap();
    assert_eq!(degrees.to_string(), "170.5");
}

#[test]
fn a_pressure_past_the_critical_point_is_rejected() {
    assert!(saturation_at("220".parse().unwrap()).is_err());
}
