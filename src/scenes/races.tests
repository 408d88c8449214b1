// Requests that arrive at the same time.
import tasks
import server/scenarios
import ../helpers { bug_board, busy_board, team_board }
import ../screen { Screen }
import ./client { fresh_picture, receive, send, set_up, with_server }

with scenarios

// Sends each request on a connection of its own, at the same time, and returns their replies. With
// `only: []` there are no faults, and just the order of the server's tasks changes.
fn race(requests: [Str]) -> List<Text> {
  simulate(only: [], () => tasks.map(requests, request => send(request, request)[0]))
}

test "when three people drag into a column's last place, one gets it" {
  with_server(() => {
    set_up(["CREATE t todo doing:1 done", "ADD t todo - A", "ADD t todo - B", "ADD t todo - C"])
    replies = race(["MOVE t 1 doing", "MOVE t 2 doing", "MOVE t 3 doing"])
    expect replies.count(reply => reply.starts_with("OK")) == 1
    refusals = replies
      .filter(reply => reply.starts_with("ERR full"))
      .map(reply => reply.cut_text("column=").1 else "")
    expect refusals == ["todo position=0 revision=4", "todo position=1 revision=4"]
  })
}

test "when two people drag one card, the first wins and the second learns where it went" {
  with_server(() => {
    set_up(["CREATE t todo doing done", "ADD t todo - A"])
    replies = race(["MOVE t 1 doing seen=1", "MOVE t 1 done seen=1"])
    winner = if replies[0].starts_with("OK") { "doing" } else { "done" }
    location = "card=1 column={winner} position=0 revision=2"
    expect replies.sorted() == ["ERR stale {location}", "OK {location}"]
  })
}

test "a card isn't finished at the same time as its blocker is reopened" {
  with_server(() => {
    set_up(["CREATE t todo done", "ADD t done - A", "ADD t todo - B", "BLOCK t 2 1"])
    replies = race(["MOVE t 1 todo", "MOVE t 2 done"])
    expect replies.count(reply => reply.starts_with("OK")) == 1
  })
}

// Each client sends a WATCH and then some changes, all at the same time.
fn expect_true_screens_after_race(clients: [List<Str>]) {
  received = simulate(only: [], () => {
    tasks.map_index(clients.size, i => send("client-{i}", clients[i].join("\n")))
  })

  for i, requests in clients {
    var drawn = Screen()
    expect drawn.follow(received[i] + receive("client-{i}")).size == requests.size
    expect drawn.picture() == fresh_picture("newcomer", requests[0])
  }
}

test "when everyone drags at once, each screen ends up as a new viewer's would" {
  with_server(() => {
    set_up(bug_board)
    expect_true_screens_after_race([
      ["WATCH t", "MOVE t 1 todo after=2 before=3 seen=3", "MOVE t 1 doing"],
      ["WATCH t bug", "MOVE t 3 todo before=1 seen=3", "LABEL t 2 bug"],
      ["WATCH t ui", "MOVE t 3 doing seen=3", "MOVE t 2 todo after=3"],
    ])
  })
}

test "when a merge and a drag both want a column's last place, one gets it" {
  with_server(() => {
    set_up(team_board + ["LIMIT t doing 4"])
    replies = race(["REMOVECOLUMN t todo into=doing", "MOVE t 5 doing"])
    expect replies == ["OK revision=7", "ERR full card=5 column=done position=0 revision=7"]
      or replies == ["ERR full", "OK card=5 column=doing position=2 revision=7"]
  })
}

test "a column isn't finished at the same time as its blocker is reopened" {
  with_server(() => {
    set_up(team_board + ["BLOCK t 3 5"])
    replies = race(["REMOVECOLUMN t doing into=done", "MOVE t 5 todo"])
    expect replies == ["OK revision=7", "ERR needed card=5 column=done position=0 revision=7"]
      or replies == ["ERR blocked", "OK card=5 column=todo position=2 revision=7"]
  })
}

test "while two columns trade a name, a drag lands in the one that its sender saw, or nowhere" {
  with_server(() => {
    set_up(team_board)
    drag = race(["MOVE t 5 doing seen=5", "RENAMECOLUMN t doing qa\nRENAMECOLUMN t todo doing"])[0]
    (in_qa, in_done) = if drag.starts_with("OK") { ("; 5 - - e", "") } else { ("", "5 - - e") }
    expect fresh_picture("newcomer", "WATCH t")
      == ["doing -: 1 bug - a; 2 - - b", "qa 3: 3 bug - c; 4 - - d{in_qa}", "done -: {in_done}"]
  })
}

test "when everyone changes columns and drags at once, each screen ends up as a new viewer's would" {
  with_server(() => {
    set_up(team_board)
    expect_true_screens_after_race([
      ["WATCH t", "ADDCOLUMN t qa before=todo", "MOVE t 1 qa"],
      ["WATCH t bug", "MOVE t 3 todo before=1 seen=5", "REMOVECOLUMN t doing into=done"],
      ["WATCH t", "MOVECOLUMN t todo before=done", "RENAMECOLUMN t todo later"],
    ])
  })
}

test "when two swaps and a drag all want one card, the first wins and the others are stale" {
  with_server(() => {
    set_up(busy_board)
    replies = race(["SWAP t 4 6 seen=7", "SWAP t 6 5 seen=7", "MOVE t 6 done seen=7"])
    expect replies.count(reply => reply.starts_with("ERR stale")) == 2
    winner = replies.find_where(reply => reply.starts_with("OK")) else panic("nobody won")
    in_review = ["4 - - d", "5 bug - e", ""][winner]
    expect fresh_picture("newcomer", "WATCH t")[2] == "review 1: {in_review}"
  })
}

test "a swap between full columns never frees a place for someone else's drag" {
  with_server(() => {
    set_up(busy_board)
    replies = race(["SWAP t 5 6", "MOVE t 1 doing", "MOVE t 2 review"])
    expect replies[0] == "OK card=5 column=review position=0 revision=8"
    expect replies[1..].all(reply => reply.starts_with("ERR full"))
  })
}

test "one swap doesn't finish a card at the same time as another reopens its blocker" {
  with_server(() => {
    set_up(busy_board + ["ADD t done - h", "BLOCK t 1 7"])
    outcomes = race(["SWAP t 1 8", "SWAP t 2 7"]).map(reply => Text(reply.cut_text(" card=").0))
    expect outcomes == ["OK", "ERR needed"] or outcomes == ["ERR blocked", "OK"]
  })
}
