// These tests run the real main on a simulated network, disk and clock.
import random
import runtime
import tasks
import server/scenarios {
  checkpoint, power_loss, send_sigterm, set_disk_fault, start, wait, write_bytes,
}
import ./helpers { busy_board, team_board }
import ./model { Model }
import ./screen { Screen }

with scenarios

fn with_server(scenario: fn()) {
  scenarios.run(main, settings: ["--listen", "127.0.0.1:8090"], scenario)
}

// Sends a line on the named connection, which stays open, and returns the lines that come back.
fn send(connection: Str, request: Str) -> List<Text> { exchange(connection, "{request}\n") }

// Returns the lines that have been pushed to the named connection.
fn receive(connection: Str) -> List<Text> { exchange(connection, "") }

fn exchange(connection: Str, text: Str) -> List<Text> {
  write_bytes(connection, text, 5s).bytes().utf8_lossy().lines().map(line => Text(line))
}

fn set_up(requests: [Str]) {
  for request in requests {
    expect send("owner", request) is [reply] and reply.starts_with("OK")
  }
}

// Each refusal is a request of Ann's, and what follows "ERR " in its reply.
fn expect_refusals(refusals: [(Str, Str)]) {
  for (request, reason) in refusals { expect send("ann", request) == ["ERR {reason}"] }
}

test "a board is created once, and survives a power failure" {
  with_server(() => {
    expect send("ann", "CREATE team todo doing:2 done") == ["OK revision=0"]
    power_loss()
    start([])
    expect send("bob", "CREATE team open shut") == ["ERR exists"]
  })
}

test "a board needs 2 to 32 columns, each with its own name" {
  with_server(() => {
    columns = List.filled_by(32, i => "c{i}").join(" ")
    expect_refusals([
      ("CREATE team done", "bad"),
      ("CREATE team todo todo", "bad"),
      ("CREATE team Todo done", "bad"),
      ("CREATE team todo:-1 done", "bad"),
      ("CREATE team todo: done", "bad"),
      ("CREATE team todo  done", "bad"),
      ("CREATE team {columns} done", "quota"),
    ])
    expect send("ann", "CREATE team {columns}") == ["OK revision=0"]
  })
}

test "a line that isn't a command closes the connection, and the lines after it aren't run" {
  line = each("HELLO", "")
  with_server(() => {
    reply = write_bytes("stranger", "{line}\nCREATE team todo done\n", 1s)
    expect reply.bytes() == "ERR unknown\n"
    expect reply.is_closed()
    expect send("ann", "CREATE team todo done") == ["OK revision=0"]
  })
}

test "a client is told why the server hangs up" {
  with_server(() => {
    expect send("long", "CREATE {"x".repeat(5_000)}") == ["BYE too_long"]

    expect send("quiet", "CREATE a todo done") == ["OK revision=0"]
    wait(11m)
    expect receive("quiet") == ["BYE idle"]

    expect send("ann", "CREATE b todo done") == ["OK revision=0"]
    since = checkpoint()
    send_sigterm()
    expect since.exit_codes() == [0]
    expect receive("ann") == ["BYE stopping"]
  })
}

// Returns a valid request of this many bytes. A number may begin with any number of zeros.
fn padded_request(size: Int) -> Text { "LIMIT t todo ".pad_end(size - 1, '0') + "5" }

test "a line may have 4,096 bytes and no more, whether or not its sender is watching" {
  (ending, is_watching) = (each("\n", "\r\n"), each(false, true))
  with_server(() => {
    set_up(["CREATE t todo done"])
    if is_watching { _ = send("ann", "WATCH t") }
    expect exchange("ann", padded_request(4_096) + ending).last() == "OK revision=1"

    reply = write_bytes("ann", padded_request(4_097) + ending, 5s)
    expect reply.bytes() == "BYE too_long\n" and reply.is_closed()
    expect send("bob", "WATCH t")[..2] == ["VIEW revision=1 lines=2", "COLUMN todo 5"]
  })
}

test "a connection may be silent for 10 minutes" {
  with_server(() => {
    expect send("quiet", "CREATE t todo done") == ["OK revision=0"]
    wait(9m + 45s)
    expect receive("quiet") == []
    wait(15s)
    expect receive("quiet") == ["BYE idle"]
  })
}

test "a line has 30 seconds to arrive, whether or not its sender is watching" {
  is_watching = each(false, true)
  with_server(() => {
    set_up(["CREATE t todo done"])
    if is_watching { _ = send("ann", "WATCH t") }
    expect exchange("ann", "ADD t todo - Pl") == []
    wait(15s)
    expect receive("ann") == []
    wait(10s)
    expect receive("ann") == ["BYE idle"]
    expect send("bob", "WATCH t")[0] == "VIEW revision=0 lines=2"
  })
}

// Sends each request on a connection of its own, at the same time, and returns their replies. With
// `only: []` there are no faults, and just the order of the server's tasks changes.
fn race(requests: [Str]) -> List<Text> {
  simulate(only: [], () => tasks.map(requests, request => send(request, request)[0]))
}

test "when three people drag into a column's last place, one gets it" {
  with_server(() => {
    set_up(["CREATE t todo doing:1 done", "ADD t todo - A", "ADD t todo - B", "ADD t todo - C"])
    replies = race(["MOVE t 1 doing", "MOVE t 2 doing", "MOVE t 3 doing"])
    expect replies.count(reply => reply.starts_with("OK")) == 1
    refusals = replies
      .filter(reply => reply.starts_with("ERR full"))
      .map(reply => reply.cut_text("column=").1 else "")
    expect refusals == ["todo position=0 revision=4", "todo position=1 revision=4"]
  })
}

test "when two people drag one card, the first wins and the second learns where it went" {
  with_server(() => {
    set_up(["CREATE t todo doing done", "ADD t todo - A"])
    replies = race(["MOVE t 1 doing seen=1", "MOVE t 1 done seen=1"])
    winner = if replies[0].starts_with("OK") { "doing" } else { "done" }
    location = "card=1 column={winner} position=0 revision=2"
    expect replies.sorted() == ["ERR stale {location}", "OK {location}"]
  })
}

test "a card isn't finished at the same time as its blocker is reopened" {
  with_server(() => {
    set_up(["CREATE t todo done", "ADD t done - A", "ADD t todo - B", "BLOCK t 2 1"])
    replies = race(["MOVE t 1 todo", "MOVE t 2 done"])
    expect replies.count(reply => reply.starts_with("OK")) == 1
  })
}

// ## Views

const bug_board: List<Str> = [
  "CREATE t todo doing:1 done",
  "ADD t todo bug Fix login",
  "ADD t todo ui Pick colors",
  "ADD t todo ui,bug Fix menu",
]

test "a viewer gets the board, and then what changes in their own view" {
  with_server(() => {
    set_up(bug_board + ["BLOCK t 3 2"])
    expect send("ann", "WATCH t bug") == [
      "VIEW revision=4 lines=5",
      "COLUMN todo -",
      "COLUMN doing 1",
      "COLUMN done -",
      "ENTER 1 todo 0 bug - Fix login",
      "ENTER 3 todo 1 ui,bug 2 Fix menu",
      "OK revision=4",
    ]
    expect send("bob", "WATCH t")[0] == "VIEW revision=4 lines=6"

    set_up(["MOVE t 1 todo"])
    expect receive("ann") == ["UPDATE revision=5 lines=1", "SHIFT 1 todo 1 bug - Fix login"]
    expect receive("bob") == ["UPDATE revision=5 lines=1", "SHIFT 1 todo 2 bug - Fix login"]

    set_up(["UNLABEL t 1 bug"])
    expect receive("ann") == ["UPDATE revision=6 lines=1", "LEAVE 1"]
    expect receive("bob") == ["UPDATE revision=6 lines=1", "EDIT 1 todo 2 - - Fix login"]

    set_up(["MOVE t 2 doing", "CREATE other todo done", "ADD other todo bug Elsewhere"])
    wait(30m)
    expect receive("ann") == []
    expect send("late", "LIMIT t doing 2") == ["OK revision=8"]
    expect receive("ann") == ["UPDATE revision=8 lines=1", "COLUMN doing 2"]
  })
}

test "a viewer's own move is shown before its reply, and a hidden card can fill a column" {
  with_server(() => {
    set_up(bug_board + ["MOVE t 2 doing"])
    _ = send("ann", "WATCH t bug")
    expect send("ann", "MOVE t 3 doing seen=4")
      == ["ERR full card=3 column=todo position=1 revision=4"]
    expect send("ann", "MOVE t 3 todo before=1 seen=4") == [
      "UPDATE revision=5 lines=1",
      "SHIFT 3 todo 0 ui,bug - Fix menu",
      "OK card=3 column=todo position=0 revision=5",
    ]
  })
}

test "a title's direction marks reach a viewer unchanged, also after a restart" {
  title = "שלום\u{200f}"
  with_server(() => {
    set_up(["CREATE t todo done"])
    _ = send("bob", "WATCH t")
    expect send("ann", "ADD t todo - {title}") == ["OK card=1 column=todo position=0 revision=1"]
    expect receive("bob") == ["UPDATE revision=1 lines=1", "ENTER 1 todo 0 - - {title}"]
    expect send("ann", "TITLE t 1 \u{200f} \u{200e}") == ["ERR bad"]
    expect send("ann", "TITLE t 1 a\u{202e}b") == ["ERR bad"]

    power_loss()
    start([])
    expect send("carol", "WATCH t")[3..] == ["ENTER 1 todo 0 - - {title}", "OK revision=1"]
  })
}

test "a second WATCH replaces the first, unless it's refused" {
  with_server(() => {
    set_up(bug_board)
    _ = send("ann", "WATCH t bug")
    expect send("ann", "WATCH t ui")[4..]
      == ["ENTER 2 todo 0 ui - Pick colors", "ENTER 3 todo 1 ui,bug - Fix menu", "OK revision=3"]
    expect send("ann", "WATCH nowhere") == ["ERR no_board"]
    expect send("ann", "WATCH t ui bug") == ["ERR bad"]

    set_up(["REMOVE t 1", "REMOVE t 2"])
    expect receive("ann") == ["UPDATE revision=5 lines=1", "LEAVE 2"]
  })
}

test "a reply and a view give the true numbers at the bottom of the longest column" {
  set_time_limit(120s)
  with_server(() => {
    set_up(["CREATE t todo done"])
    adds = List.filled(100, "ADD t todo - x").join("\n")
    for count in 100..=2_000 by 100 {
      expect send("owner", adds).last()
        == "OK card={count} column=todo position={count - 1} revision={count}"
    }

    view = send("bob", "WATCH t")
    expect view[0] == "VIEW revision=2000 lines=2002"
    expect view.last_items(2) == ["ENTER 2000 todo 1999 - - x", "OK revision=2000"]

    location = "card=1 column=todo position=1999 revision=2001"
    expect send("ann", "MOVE t 1 todo seen=2000") == ["OK {location}"]
    expect receive("bob") == ["UPDATE revision=2001 lines=1", "SHIFT 1 todo 1999 - - x"]
    expect send("ann", "MOVE t 1 done seen=2000") == ["ERR stale {location}"]
    set_disk_fault(:full)
    expect send("ann", "MOVE t 1 done") == ["ERR unsaved {location}"]
  })
}

test "a shutdown doesn't wait for a viewer" {
  with_server(() => {
    set_up(bug_board)
    _ = send("ann", "WATCH t")
    since = checkpoint()
    send_sigterm()
    expect checkpoint().at - since.at < 1000
    expect receive("ann") == ["BYE stopping"]
  })
}

test "replies and screens agree with a plain model" (seed: Int) {
  with_server(() => {
    var rng = random.new(seed), expected = Model("t")
    set_up([expected.create()])

    // Ann makes the requests while she watches bugs, and Bob only watches, with no filter.
    var ann = Screen(), bob = Screen()
    expect ann.follow(send("ann", "WATCH t bug")) == ["OK revision=0"]
    expect bob.follow(send("bob", "WATCH t")) == ["OK revision=0"]
    for _ in 0..90 {
      (request, reply) = expected.step(edit rng)
      expect ann.follow(send("ann", request)) == [reply]
      expect ann.picture() == expected.picture("bug")
      expect bob.follow(receive("bob")) == []
      expect bob.picture() == expected.picture("")
    }
  })
}

// What a new viewer sees.
fn fresh_picture(connection: Str, request: Str) -> List<Text> {
  var fresh = Screen()
  _ = fresh.follow(send(connection, request))
  fresh.picture()
}

// The boards have the same columns and card numbers, so a request would make sense on either.
test "two boards each follow their own model, and come back from a power failure" (seed: Int) {
  with_server(() => {
    boards: List<Text> = ["t", "tt"]
    var rng = random.new(seed), models = boards.map(board => Model(board))
    var screens = [Screen(), Screen()]
    for i, board in boards {
      set_up([models[i].create()])
      expect screens[i].follow(send(board, "WATCH {board}")) == ["OK revision=0"]
    }

    for _ in 0..90 {
      // The sender may be watching the other board.
      (target, sender) = (rng.below(2), rng.below(2))
      (request, reply) = models[target].step(edit rng)
      expect screens[sender].follow(send(boards[sender], request)) == [reply]
      expect screens[1 - sender].follow(receive(boards[1 - sender])) == []
      for i in 0..2 { expect screens[i].picture() == models[i].picture("") }
    }

    power_loss()
    start([])
    for i, board in boards {
      expect fresh_picture("newcomer-{board}", "WATCH {board}") == models[i].picture("")

      // Later replies depend on what no view shows, such as when each card was last moved.
      for _ in 0..18 {
        (request, reply) = models[i].step(edit rng)
        expect send("returner", request) == [reply]
      }
    }
  })
}

// Each client sends a WATCH and then some changes, all at the same time.
fn expect_true_screens_after_race(clients: [List<Str>]) {
  received = simulate(only: [], () => {
    tasks.map_index(clients.size, i => send("client-{i}", clients[i].join("\n")))
  })

  for i, requests in clients {
    var drawn = Screen()
    expect drawn.follow(received[i] + receive("client-{i}")).size == requests.size
    expect drawn.picture() == fresh_picture("newcomer", requests[0])
  }
}

test "when everyone drags at once, each screen ends up as a new viewer's would" {
  with_server(() => {
    set_up(bug_board)
    expect_true_screens_after_race([
      ["WATCH t", "MOVE t 1 todo after=2 before=3 seen=3", "MOVE t 1 doing"],
      ["WATCH t bug", "MOVE t 3 todo before=1 seen=3", "LABEL t 2 bug"],
      ["WATCH t ui", "MOVE t 3 doing seen=3", "MOVE t 2 todo after=3"],
    ])
  })
}

// Adds 400 bugs to board t, whose lines are more than the network holds.
fn add_long_cards() {
  adds = List.filled(400, "ADD t todo bug {"x".repeat(250)}")
  expect send("owner", adds.join("\n")).count(reply => reply.starts_with("OK")) == 400
}

// Has "slow" watch a board, and then leaves them with an update that's stuck. Returns what they
// read before they stopped.
fn jam_viewer() -> List<Text> {
  set_up(["CREATE t todo done"])
  view = send("slow", "WATCH t")
  add_long_cards()
  view
}

test "a viewer who stops reading delays nobody, and catches up later" {
  with_server(() => {
    var drawn = Screen()
    _ = drawn.follow(jam_viewer())
    set_up(["MOVE t 400 todo before=1", "MOVE t 7 done", "REMOVE t 2"])

    backlog = receive("slow")
    expect backlog.count(line => line.starts_with("UPDATE")) < 400
    expect drawn.follow(backlog) == []
    expect drawn.picture() == fresh_picture("newcomer", "WATCH t")
  })
}

test "a viewer is dropped once an update has been stuck unread for a minute, and no sooner" {
  (pause, is_dropped) = each((55s, false), (65s, true))
  with_server(() => {
    _ = jam_viewer()
    wait(pause)
    backlog = write_bytes("slow", "", 5s)
    expect backlog.is_closed() == is_dropped
    expect backlog.bytes().contains("ENTER 400 ") != is_dropped
    expect send("owner", "MOVE t 1 done") == ["OK card=1 column=done position=0 revision=401"]
  })
}

test "while memory is short, a viewer is dropped after 10 seconds of reading nothing, and no sooner" {
  (pause, is_dropped) = each((8s, false), (11s, true))
  with_server(() => {
    _ = jam_viewer()
    runtime.simulate_memory_shortage(true)
    wait(pause)
    expect write_bytes("slow", "", 5s).is_closed() == is_dropped
  })
}

test "a stuck viewer is dropped when memory gets short, and not for a shortage that has passed" {
  is_still_short = each(false, true)
  with_server(() => {
    _ = jam_viewer()
    runtime.simulate_memory_shortage(true)
    wait(5s)
    runtime.simulate_memory_shortage(false)
    wait(20s)
    runtime.simulate_memory_shortage(is_still_short)
    wait(1s)
    expect write_bytes("slow", "", 5s).is_closed() == is_still_short
  })
}

test "a viewer with nothing to read may stay silent while memory is short" {
  with_server(() => {
    set_up(bug_board)
    _ = send("ann", "WATCH t")
    runtime.simulate_memory_shortage(true)
    wait(5m)
    expect send("ann", "WATCH nowhere") == ["ERR no_board"]
  })
}

test "a view that's read slowly is the board as it was, whatever happens to its cards meanwhile" {
  changes = each(
    "MOVE t 399 doing\nSWAP t 400 1",
    "TITLE t 400 New\nLABEL t 399 ui\nUNLABEL t 398 bug\nBLOCK t 397 1\nREMOVE t 396",
    "MOVECOLUMN t doing before=todo\nTITLE t 400 New",
    "REMOVECOLUMN t todo into=done\nRENAMECOLUMN t doing todo",
  )
  with_server(() => {
    set_up(["CREATE t todo doing done"])
    add_long_cards()
    _ = send("slow", "WATCH t bug")
    set_up(["MOVECOLUMN t todo before=doing"])
    view = send("newcomer", "WATCH t bug")
    for change in changes.lines() { set_up([change]) }

    // The changes come together, since the viewer was still being sent the view.
    lines = receive("slow")
    expect lines[..404] == view[..404]
    expect lines[404..].count(line => line.contains(" revision=")) == 1

    var drawn = Screen()
    expect drawn.follow(lines) == []
    expect drawn.picture() == fresh_picture("latecomer", "WATCH t bug")
  })
}

// ## Columns

test "a team adds a review step, and its viewer gets a fresh view" {
  with_server(() => {
    set_up(team_board)
    _ = send("bob", "WATCH t bug")
    expect send("ann", "ADDCOLUMN t review:1 before=done") == ["OK revision=6"]
    expect receive("bob") == [
      "VIEW revision=6 lines=6",
      "COLUMN todo -",
      "COLUMN doing 3",
      "COLUMN review 1",
      "COLUMN done -",
      "ENTER 1 todo 0 bug - a",
      "ENTER 3 doing 0 bug - c",
    ]

    expect send("ann", "MOVE t 3 review seen=6")
      == ["OK card=3 column=review position=0 revision=7"]
    expect receive("bob") == ["UPDATE revision=7 lines=1", "SHIFT 3 review 0 bug - c"]
    expect send("ann", "MOVE t 4 review") == ["ERR full card=4 column=doing position=0 revision=7"]
    set_up(["LIMIT t review 2"])
    expect receive("bob") == ["UPDATE revision=8 lines=1", "COLUMN review 2"]
  })
}

test "whoever changes the columns gets what WATCH would send, with their own reply for its OK" {
  request = each(
    "ADDCOLUMN t qa before=doing",
    "RENAMECOLUMN t done live",
    "MOVECOLUMN t todo before=doing",
    "REMOVECOLUMN t doing into=todo",
  )
  watch = each("WATCH t", "WATCH t bug", "WATCH t unused")
  with_server(() => {
    set_up(team_board + ["CREATE other todo done"])
    _ = send("ann", watch)
    _ = send("bob", "WATCH other")
    lines = send("ann", request)
    expect lines == send("newcomer", watch) and lines.last() == "OK revision=6"
    expect receive("bob") == []
  })
}

test "a renamed last column is still the finished one, and moving a column upsets no drag" {
  with_server(() => {
    set_up(
      team_board + ["RENAMECOLUMN t done live", "MOVECOLUMN t doing before=todo", "BLOCK t 1 2"]
    )
    expect send("ann", "MOVE t 1 live") == ["ERR blocked card=1 column=todo position=0 revision=8"]
    expect send("ann", "MOVE t 2 done")
      == ["ERR no_column card=2 column=todo position=1 revision=8"]
    expect send("ann", "MOVE t 2 doing seen=5") == ["OK card=2 column=doing position=2 revision=9"]
    expect send("bob", "WATCH t")[1..4] == ["COLUMN doing 3", "COLUMN todo -", "COLUMN live -"]
  })
}

test "a drag to a name that has changed hands is stale, also after a restart" {
  with_server(() => {
    set_up(team_board + ["RENAMECOLUMN t doing qa", "RENAMECOLUMN t todo doing"])
    power_loss()
    start([])
    expect send("ann", "MOVE t 5 doing seen=5")
      == ["ERR stale card=5 column=done position=0 revision=7"]
    expect send("ann", "MOVE t 5 doing seen=7") == ["OK card=5 column=doing position=2 revision=8"]
  })
}

test "a viewer who has fallen behind gets one view, even if the columns are as they were" {
  with_server(() => {
    var drawn = Screen()
    _ = drawn.follow(jam_viewer())
    set_up(["RENAMECOLUMN t todo later", "RENAMECOLUMN t later todo", "MOVE t 7 done"])

    backlog = receive("slow")
    expect backlog.filter(line => line.starts_with("VIEW")) == ["VIEW revision=403 lines=402"]
    expect backlog.last_items(403) == send("newcomer", "WATCH t")[..403]
    expect drawn.follow(backlog) == []
  })
}

test "a refused change of columns shows nothing, and one that changes nothing sends a view" {
  with_server(() => {
    set_up(team_board)
    view = send("bob", "WATCH t")
    expect_refusals([
      ("MOVECOLUMN t done before=todo", "last"),
      ("REMOVECOLUMN t done into=todo", "last"),
      ("ADDCOLUMN t todo before=done", "exists"),
      ("RENAMECOLUMN t todo todo", "exists"),
      ("ADDCOLUMN t todo before=nope", "no_column"),
      ("ADDCOLUMN t qa", "bad"),
      ("MOVECOLUMN t todo before=todo", "bad"),
      ("REMOVECOLUMN t todo into=todo", "bad"),
      ("REMOVECOLUMN t todo", "not_empty"),
      ("REMOVECOLUMN t todo into=doing", "full"),
    ])

    expect receive("bob") == []
    expect send("ann", "MOVECOLUMN t todo before=doing") == ["OK revision=6"]
    pushed = receive("bob")
    expect pushed[0] == "VIEW revision=6 lines=8" and pushed[1..] == view[1..9]
  })
}

test "when a merge and a drag both want a column's last place, one gets it" {
  with_server(() => {
    set_up(team_board + ["LIMIT t doing 4"])
    replies = race(["REMOVECOLUMN t todo into=doing", "MOVE t 5 doing"])
    expect replies == ["OK revision=7", "ERR full card=5 column=done position=0 revision=7"]
      or replies == ["ERR full", "OK card=5 column=doing position=2 revision=7"]
  })
}

test "a column isn't finished at the same time as its blocker is reopened" {
  with_server(() => {
    set_up(team_board + ["BLOCK t 3 5"])
    replies = race(["REMOVECOLUMN t doing into=done", "MOVE t 5 todo"])
    expect replies == ["OK revision=7", "ERR needed card=5 column=done position=0 revision=7"]
      or replies == ["ERR blocked", "OK card=5 column=todo position=2 revision=7"]
  })
}

test "while two columns trade a name, a drag lands in the one that its sender saw, or nowhere" {
  with_server(() => {
    set_up(team_board)
    drag = race(["MOVE t 5 doing seen=5", "RENAMECOLUMN t doing qa\nRENAMECOLUMN t todo doing"])[0]
    (in_qa, in_done) = if drag.starts_with("OK") { ("; 5 - - e", "") } else { ("", "5 - - e") }
    expect fresh_picture("newcomer", "WATCH t")
      == ["doing -: 1 bug - a; 2 - - b", "qa 3: 3 bug - c; 4 - - d{in_qa}", "done -: {in_done}"]
  })
}

test "when everyone changes columns and drags at once, each screen ends up as a new viewer's would" {
  with_server(() => {
    set_up(team_board)
    expect_true_screens_after_race([
      ["WATCH t", "ADDCOLUMN t qa before=todo", "MOVE t 1 qa"],
      ["WATCH t bug", "MOVE t 3 todo before=1 seen=5", "REMOVECOLUMN t doing into=done"],
      ["WATCH t", "MOVECOLUMN t todo before=done", "RENAMECOLUMN t todo later"],
    ])
  })
}

// ## Swaps

test "a viewer gets both halves of a swap in one update" {
  with_server(() => {
    set_up(busy_board)
    _ = send("bob", "WATCH t bug")
    expect send("ann", "SWAP t 5 6 seen=7") == ["OK card=5 column=review position=0 revision=8"]
    expect receive("bob")
      == ["UPDATE revision=8 lines=2", "SHIFT 6 doing 0 bug - f", "SHIFT 5 review 0 bug - e"]
    expect fresh_picture("newcomer", "WATCH t")[1] == "doing 2: 4 - - d; 6 bug - f"
  })
}

test "a viewer is told nothing of a swap's hidden cards" {
  with_server(() => {
    set_up(busy_board)
    _ = send("bob", "WATCH t bug")
    expect send("ann", "SWAP t 4 7") == ["OK card=4 column=done position=0 revision=8"]
    expect receive("bob") == []
    expect send("ann", "SWAP t 2 5") == ["OK card=2 column=doing position=1 revision=9"]
    expect receive("bob") == ["UPDATE revision=9 lines=1", "SHIFT 5 todo 1 bug - e"]
  })
}

test "a swapped card shifts even if it keeps its place in the view" {
  with_server(() => {
    set_up(busy_board)
    _ = send("ann", "WATCH t bug")
    expect send("ann", "SWAP t 1 2") == [
      "UPDATE revision=8 lines=1",
      "SHIFT 1 todo 0 bug - a",
      "OK card=1 column=todo position=1 revision=8",
    ]
  })
}

test "a swap within a column survives a restart, and can be swapped back" {
  with_server(() => {
    set_up(busy_board)
    expect send("ann", "SWAP t 1 3") == ["OK card=1 column=todo position=2 revision=8"]
    power_loss()
    start([])
    expect fresh_picture("newcomer", "WATCH t")[0] == "todo -: 3 bug - c; 2 - - b; 1 bug - a"
    expect send("bob", "SWAP t 1 3") == ["OK card=1 column=todo position=0 revision=9"]
  })
}

test "a refused swap changes nothing, and shows nothing" {
  with_server(() => {
    set_up(busy_board)
    view = send("bob", "WATCH t")
    expect_refusals([
      ("SWAP t 1", "bad"),
      ("SWAP t 1 1", "bad"),
      ("SWAP nope 9 9", "bad"),
      ("SWAP t 1 2 after=3", "bad"),
      ("SWAP nope 1 2", "no_board"),
      ("SWAP t 1 9", "no_card"),
      ("SWAP t 9 1 seen=0", "no_card"),
      ("SWAP t 1 2 seen=1", "stale card=1 column=todo position=0 revision=7"),
    ])

    expect receive("bob") == []
    expect send("newcomer", "WATCH t") == view and view.last() == "OK revision=7"
  })
}

test "when two swaps and a drag all want one card, the first wins and the others are stale" {
  with_server(() => {
    set_up(busy_board)
    replies = race(["SWAP t 4 6 seen=7", "SWAP t 6 5 seen=7", "MOVE t 6 done seen=7"])
    expect replies.count(reply => reply.starts_with("ERR stale")) == 2
    winner = replies.find_where(reply => reply.starts_with("OK")) else panic("nobody won")
    in_review = ["4 - - d", "5 bug - e", ""][winner]
    expect fresh_picture("newcomer", "WATCH t")[2] == "review 1: {in_review}"
  })
}

test "a swap between full columns never frees a place for someone else's drag" {
  with_server(() => {
    set_up(busy_board)
    replies = race(["SWAP t 5 6", "MOVE t 1 doing", "MOVE t 2 review"])
    expect replies[0] == "OK card=5 column=review position=0 revision=8"
    expect replies[1..].all(reply => reply.starts_with("ERR full"))
  })
}

test "one swap doesn't finish a card at the same time as another reopens its blocker" {
  with_server(() => {
    set_up(busy_board + ["ADD t done - h", "BLOCK t 1 7"])
    outcomes = race(["SWAP t 1 8", "SWAP t 2 7"]).map(reply => Text(reply.cut_text(" card=").0))
    expect outcomes == ["OK", "ERR needed"] or outcomes == ["ERR blocked", "OK"]
  })
}

// ## Failures

test "a move that can't be saved is told where its card is, and is shown to nobody" {
  with_server(() => {
    set_up(bug_board)
    _ = send("bob", "WATCH t")
    set_disk_fault(:full)
    expect send("ann", "MOVE t 1 doing") == ["ERR unsaved card=1 column=todo position=0 revision=3"]
    expect receive("bob") == []

    set_disk_fault(:ok)
    expect send("ann", "MOVE t 2 doing") == ["OK card=2 column=doing position=0 revision=4"]
    expect receive("bob") == ["UPDATE revision=4 lines=1", "SHIFT 2 doing 0 ui - Pick colors"]
  })
}

test "a request that can't be saved gets no position unless it would move a real card" {
  request = each("ADD t todo - Plan", "REMOVE t 1", "MOVE t 9 done", "MOVE nowhere 1 done")
  with_server(() => {
    set_up(bug_board)
    set_disk_fault(:error)
    expect send("ann", "MOVE t 1 doing") == ["ERR unsure"]
    expect send("bob", request) == ["ERR unsaved"]
  })
}

test "neither a view nor a refusal tells of a move that's still being saved" {
  with_server(() => {
    set_up(bug_board)
    _ = send("viewer", "WATCH t")
    set_disk_fault(:slow(3s))
    expect write_bytes("ann", "MOVE t 1 doing seen=3\n", 500ms).bytes() == ""
    expect write_bytes("bob", "MOVE t 1 done seen=3\n", 500ms).bytes() == ""
    expect write_bytes("viewer", "", 500ms).bytes() == ""
    expect receive("bob") == ["ERR stale card=1 column=doing position=0 revision=4"]
  })
}

// This runs many times, each with a different fault: a crash, a power loss, a full disk or a failed
// sync, at each write and sync in turn.
test "whatever fails, a card is in one place, and a move that was confirmed or shown is kept" {
  with_server(() => {
    set_up(["CREATE t todo done", "ADD t todo - A"])
    _ = send("bob", "WATCH t")
    (reply, pushed) = simulate(() => (send("ann", "MOVE t 1 done"), receive("bob")))

    picture = fresh_picture("newcomer", "WATCH t")
    if picture == ["todo -: ", "done -: 1 - - A"] {
      expect not reply.any(line => line.starts_with("ERR unsaved"))
    } else {
      expect picture == ["todo -: 1 - - A", "done -: "]
      expect not (reply + pushed).any(line => line.starts_with("OK") or line.starts_with("SHIFT"))
    }
  })
}

// Only the last of these moves is valid. After `unsure`, nobody knows where the card is.
test "whatever fails, and whatever the reason, a refused move says where its card is" {
  with_server(() => {
    set_up(bug_board + ["MOVE t 2 doing"])
    targets = ["later", "doing", "done seen=0", "done"]
    replies = simulate(() => targets.flat_map(target => send("ann", "MOVE t 3 {target}")))
    for reply in replies {
      if reply.starts_with("ERR") and reply != "ERR unsure" {
        expect reply.ends_with(" card=3 column=todo position=1 revision=4")
      }
    }
  })
}

test "whatever fails, a column's cards all go or none does, and a merge that was shown is kept" {
  with_server(() => {
    set_up(team_board)
    before = fresh_picture("bob", "WATCH t")
    (reply, pushed) =
      simulate(() => (send("ann", "REMOVECOLUMN t doing into=todo"), receive("bob")))

    picture = fresh_picture("newcomer", "WATCH t")
    if picture == before {
      expect not (reply + pushed).any(line => line.starts_with("OK") or line.starts_with("VIEW"))
    } else {
      expect picture == ["todo -: 1 bug - a; 2 - - b; 3 bug - c; 4 - - d", "done -: 5 - - e"]
      expect not reply.has("ERR unsaved")
    }
  })
}

test "a swap that can't be saved is told where its card is, if both cards exist" {
  with_server(() => {
    set_up(busy_board)
    _ = send("bob", "WATCH t")
    set_disk_fault(:full)
    expect send("ann", "SWAP t 5 6") == ["ERR unsaved card=5 column=doing position=1 revision=7"]
    expect receive("bob") == []

    // After a disk error, changes are refused before their cards are looked for.
    set_disk_fault(:error)
    expect_refusals([
      ("SWAP t 5 6", "unsure"),
      ("SWAP t 1 9", "unsaved"),
      ("SWAP t 9 1", "unsaved"),
      ("SWAP nope 1 2", "unsaved"),
      ("SWAP t 1 1", "bad"),
    ])
  })
}

test "whatever fails, nobody sees half of a swap, and one that was confirmed or shown is kept" {
  with_server(() => {
    set_up(busy_board)
    before = fresh_picture("bob", "WATCH t")
    (reply, pushed) = simulate(() => (send("ann", "SWAP t 5 6"), receive("bob")))

    shifts = pushed.filter(line => line.starts_with("SHIFT"))
    picture = fresh_picture("newcomer", "WATCH t")
    if picture == before {
      expect shifts == [] and not reply.any(line => line.starts_with("OK"))
    } else {
      expect picture == [before[0], "doing 2: 4 - - d; 6 bug - f", "review 1: 5 bug - e", before[3]]
      expect shifts == [] or shifts == ["SHIFT 6 doing 1 bug - f", "SHIFT 5 review 0 bug - e"]
      expect not reply.any(line => line.starts_with("ERR unsaved"))
    }
  })
}
