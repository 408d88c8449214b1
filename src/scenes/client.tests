// Runs the real main on a simulated network, disk and clock, and talks to it. Such a test is a
// scene.
import server/scenarios { write_bytes }
import ../main
import ../screen { Screen }

pub fn with_server(scenario: fn()) {
  scenarios.run(main.main, settings: ["--listen", "127.0.0.1:8090"], scenario)
}

// Sends a line on the named connection, which stays open, and returns the lines that come back.
pub fn send(connection: Str, request: Str) -> List<Text> { exchange(connection, "{request}\n") }

// Returns the lines that have been pushed to the named connection.
pub fn receive(connection: Str) -> List<Text> { exchange(connection, "") }

pub fn exchange(connection: Str, text: Str) -> List<Text> {
  write_bytes(connection, text, 5s).bytes().utf8_lossy().lines().map(line => Text(line))
}

pub fn set_up(requests: [Str]) {
  for request in requests {
    expect send("owner", request) is [reply] and reply.starts_with("OK")
  }
}

// Each refusal is a request of Ann's, and what follows "ERR " in its reply.
pub fn expect_refusals(refusals: [(Str, Str)]) {
  for (request, reason) in refusals { expect send("ann", request) == ["ERR {reason}"] }
}

// What a new viewer sees.
pub fn fresh_picture(connection: Str, request: Str) -> List<Text> {
  var fresh = Screen()
  _ = fresh.follow(send(connection, request))
  fresh.picture()
}
