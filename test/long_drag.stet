// Drags the largest board's cards without a pause, on a built server whose memory is full.
import ./helpers/folder { drag_with_memory_full }
import ./helpers/server { least_memory }

fn main() { drag_with_memory_full(least_memory, 0s) }
