// A crowd pauses for three seconds in reading the largest board, with memory full.
import ./helpers/slow_viewers { stall_briefly }

fn main() { stall_briefly("128M") }
