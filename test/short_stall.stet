// A crowd pauses for three seconds in reading the largest board, with memory full.
import settings
import ./slow_viewers { stall_briefly }

fn main() {
  stall_briefly(settings.port("PORT") else panic("PORT isn't set"), "128M")
}
