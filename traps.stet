// Labels steam traps from a survey's ultrasonic recordings, pipe temperatures and line pressures.
