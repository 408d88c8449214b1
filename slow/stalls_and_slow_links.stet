// Crowds are slow to read the largest board, on servers whose memory takes a while to fill.
import settings
import /test/slow_viewers { read_over_slow_links, stall_briefly }

fn main() {
  port = settings.port("PORT") else panic("PORT isn't set")
  read_over_slow_links(port, "128M")
  stall_briefly(port, "256M")
}
