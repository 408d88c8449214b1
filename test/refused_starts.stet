// The built server exits with a code that says why it can't start.
import ./helpers/server { ensure, ensure_accepted, exit_code, port, start_server, stop_server }

fn main() {
  ensure(exit_code([]) == 2, "it exits with 2 without --listen")

  server = start_server()
  ensure(exit_code(["--listen", "127.0.0.1:{port() + 1}"]) == 3, "a folder in use gets 3")
  ensure(
    exit_code(["--listen", "127.0.0.1:{port()}", "--data", "other"]) == 1,
    "a port in use gets 1",
  )
  ensure_accepted(["CREATE t todo done"], "the first server still answers")
  stop_server(server)
}
