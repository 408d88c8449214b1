// Crowds are slow to read the largest board, on servers whose memory takes a while to fill.
import /test/helpers/slow_viewers { read_over_slow_links, stall_briefly }

fn main() {
  read_over_slow_links("128M")
  stall_briefly("256M")
}
