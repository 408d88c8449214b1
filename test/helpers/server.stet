// Starts the built server, and talks to it. Each script starts in an empty folder, with the
// program's path in PROGRAM and a free port in PORT.
import exec
import io
import net
import settings
import server/listener

pub const least_memory = "32M"  // README.md gives this.

fn program() -> Text {
  path = Env.get("PROGRAM") else panic("PROGRAM isn't set")
  copy Str(path)
}

pub fn port() -> net.Port {
  given = settings.port("PORT") catch _ { panic("PORT isn't a port") }
  given else panic("PORT isn't set")
}

// The server takes as many clients as it has files for.
pub fn start_server(max_files: Int = 256, memory: Str = "1G") -> exec.Child {
  script = `ulimit -n "$1" && STET_MEMORY="$3" exec "$0" --listen "$2"`
  command = exec.any_program("/bin/sh", [
    "-c",
    script,
    program(),
    "{max_files}",
    "127.0.0.1:{port()}",
    copy memory,
  ])
  :started(server) = exec.start(command, exec.Start { output: :pipe, error: :inherit })
    else panic("the server didn't start")
  if Exec.stream(server, :output)?.next() is none { panic("the server didn't start") }
  server
}

pub fn start_empty_server(memory: Str) -> exec.Child {
  if io.exists("data") { io.remove_tree("data") }
  start_server(max_files: 1_024, memory: memory)
}

// Runs a server that's expected not to start, and returns its exit code.
pub fn exit_code(arguments: [Text]) -> Int {
  exec.run(exec.any_program(program(), arguments), timeout: 30s).code()
}

pub fn stop_server(server: exec.Child) {
  ensure(exec.stop(server, :term, 10s) is :exited(0), "the server stops cleanly")
}

pub fn kill_server(server: exec.Child) { _ = exec.stop(server, :kill, 10s) }

pub fn connect() -> net.Conn { net.connect("127.0.0.1", port()) }

// Sends the requests one at a time on a new connection, and returns every line that comes back.
pub fn converse(requests: [Text]) -> List<Text> {
  socket = connect()
  var connection = listener.wrap_outgoing(socket.id(), 60s), lines = List<Text>()
  for request in requests {
    connection.send("{request}\n")
    loop {
      line = connection.read_line(4_096).utf8_lossy()
      lines.push(line)
      if line.starts_with("OK") or line.starts_with("ERR") { break }
    }
  }

  lines
}

pub fn ensure_accepted(requests: [Text], rule: Str) {
  ensure(count(converse(requests), "OK") == requests.size, rule)
}

pub fn count(lines: [Text], prefix: Str) -> Int { lines.count(line => line.starts_with(prefix)) }

pub fn ensure(holds: Bool, rule: Str) {
  if holds { return }
  Console.print("it's not true that {rule}")
  panic("a check failed")
}
