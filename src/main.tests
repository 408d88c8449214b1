// These tests run the real main on a simulated network, disk and clock.
import tasks
import server/scenarios { checkpoint, power_loss, send_sigterm, start, wait, write_bytes }

with scenarios

fn with_server(scenario: fn()) {
  scenarios.run(main, settings: ["--listen", "127.0.0.1:8090"], scenario)
}

// Sends a line on the named connection, which stays open, and returns the lines that come back.
fn send(connection: Str, request: Str) -> List<Text> { exchange(connection, "{request}\n") }

// Returns the lines that have been pushed to the named connection.
fn receive(connection: Str) -> List<Text> { exchange(connection, "") }

fn exchange(connection: Str, text: Str) -> List<Text> {
  write_bytes(connection, text, 5s).bytes().utf8_lossy().lines().map(line => Text(line))
}

test "a board is created once, and survives a power failure" {
  with_server(() => {
    expect send("ann", "CREATE team todo doing:2 done") == ["OK revision=0"]
    power_loss()
    start([])
    expect send("bob", "CREATE team open shut") == ["ERR exists"]
  })
}

test "a board needs 2 to 32 columns, each with its own name" {
  with_server(() => {
    for columns in ["done", "todo todo", "Todo done", "todo:-1 done", "todo: done", "todo  done"] {
      expect send("ann", "CREATE team {columns}") == ["ERR bad"]
    }

    columns = List.filled_by(32, i => "c{i}").join(" ")
    expect send("ann", "CREATE team {columns} done") == ["ERR quota"]
    expect send("ann", "CREATE team {columns}") == ["OK revision=0"]
  })
}

test "a line that isn't a command closes the connection, and the lines after it aren't run" {
  with_server(() => {
    reply = write_bytes("stranger", "HELLO\nCREATE team todo done\n", 1s)
    expect reply.bytes() == "ERR unknown\n"
    expect reply.is_closed()
    expect send("ann", "CREATE team todo done") == ["OK revision=0"]
  })
}

test "a client is told why the server hangs up" {
  with_server(() => {
    expect send("long", "CREATE {"x".repeat(5_000)}") == ["BYE too_long"]

    expect send("quiet", "CREATE a todo done") == ["OK revision=0"]
    wait(11m)
    expect receive("quiet") == ["BYE idle"]

    expect send("ann", "CREATE b todo done") == ["OK revision=0"]
    since = checkpoint()
    send_sigterm()
    expect since.exit_codes() == [0]
    expect receive("ann") == ["BYE stopping"]
  })
}

fn set_up(requests: [Str]) {
  for request in requests {
    expect send("owner", request) is [reply] and reply.starts_with("OK")
  }
}

// With `only: []` there are no faults, and just the order of the server's tasks changes.
test "when three people drag into a column's last place, one gets it" {
  with_server(() => {
    set_up(["CREATE t todo doing:1 done", "ADD t todo - A", "ADD t todo - B", "ADD t todo - C"])
    replies = simulate(only: [], () => {
      tasks.map_index(3, i => send("client-{i}", "MOVE t {i + 1} doing")[0])
    })

    expect replies.count(reply => reply.starts_with("OK")) == 1
    refusals = replies
      .filter(reply => reply.starts_with("ERR full"))
      .map(reply => reply.cut_text("column=").1 else "")
    expect refusals == ["todo position=0 revision=4", "todo position=1 revision=4"]
  })
}

test "when two people drag one card, the first wins and the second learns where it went" {
  with_server(() => {
    set_up(["CREATE t todo doing done", "ADD t todo - A"])
    replies = simulate(only: [], () => {
      tasks.map(["doing", "done"], column => send(column, "MOVE t 1 {column} seen=1")[0])
    })

    winner = if replies[0].starts_with("OK") { "doing" } else { "done" }
    location = "card=1 column={winner} position=0 revision=2"
    expect replies.sorted() == ["ERR stale {location}", "OK {location}"]
  })
}

test "a card isn't finished at the same time as its blocker is reopened" {
  with_server(() => {
    set_up(["CREATE t todo done", "ADD t done - A", "ADD t todo - B", "BLOCK t 2 1"])
    replies = simulate(
      only: [],
      () => tasks.map(["1 todo", "2 done"], move => send(move, "MOVE t {move}")[0]),
    )
    expect replies.count(reply => reply.starts_with("OK")) == 1
  })
}
