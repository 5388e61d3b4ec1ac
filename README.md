# traps
Labels steam traps from a survey's ultrasonic recordings, pipe temperatures and line pressures.
It's a Stet library that a Rust program calls.
