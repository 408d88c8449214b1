// What a change of columns shows to viewers, and what it saves.
import server/scenarios { power_loss, start }
import ../helpers { team_board }
import ./client { expect_refusals, receive, send, set_up, with_server }

with scenarios

test "a team adds a review step, and its viewer gets a fresh view" {
  with_server(() => {
    set_up(team_board)
    _ = send("bob", "WATCH t bug")
    expect send("ann", "ADDCOLUMN t review:1 before=done") == ["OK revision=6"]
    expect receive("bob") == [
      "VIEW revision=6 lines=6",
      "COLUMN todo -",
      "COLUMN doing 3",
      "COLUMN review 1",
      "COLUMN done -",
      "ENTER 1 todo 0 bug - a",
      "ENTER 3 doing 0 bug - c",
    ]

    expect send("ann", "MOVE t 3 review seen=6")
      == ["OK card=3 column=review position=0 revision=7"]
    expect receive("bob") == ["UPDATE revision=7 lines=1", "SHIFT 3 review 0 bug - c"]
    expect send("ann", "MOVE t 4 review") == ["ERR full card=4 column=doing position=0 revision=7"]
    set_up(["LIMIT t review 2"])
    expect receive("bob") == ["UPDATE revision=8 lines=1", "COLUMN review 2"]
  })
}

test "whoever changes the columns gets what WATCH would send, with their own reply for its OK" {
  request = each(
    "ADDCOLUMN t qa before=doing",
    "RENAMECOLUMN t done live",
    "MOVECOLUMN t todo before=doing",
    "REMOVECOLUMN t doing into=todo",
  )
  watch = each("WATCH t", "WATCH t bug", "WATCH t unused")
  with_server(() => {
    set_up(team_board + ["CREATE other todo done"])
    _ = send("ann", watch)
    _ = send("bob", "WATCH other")
    lines = send("ann", request)
    expect lines == send("newcomer", watch) and lines.last() == "OK revision=6"
    expect receive("bob") == []
  })
}

test "a renamed last column is still the finished one, and moving a column upsets no drag" {
  with_server(() => {
    set_up(
      team_board + ["RENAMECOLUMN t done live", "MOVECOLUMN t doing before=todo", "BLOCK t 1 2"]
    )
    expect send("ann", "MOVE t 1 live") == ["ERR blocked card=1 column=todo position=0 revision=8"]
    expect send("ann", "MOVE t 2 done")
      == ["ERR no_column card=2 column=todo position=1 revision=8"]
    expect send("ann", "MOVE t 2 doing seen=5") == ["OK card=2 column=doing position=2 revision=9"]
    expect send("bob", "WATCH t")[1..4] == ["COLUMN doing 3", "COLUMN todo -", "COLUMN live -"]
  })
}

test "a drag to a name that has changed hands is stale, also after a restart" {
  with_server(() => {
    set_up(team_board + ["RENAMECOLUMN t doing qa", "RENAMECOLUMN t todo doing"])
    power_loss()
    start([])
    expect send("ann", "MOVE t 5 doing seen=5")
      == ["ERR stale card=5 column=done position=0 revision=7"]
    expect send("ann", "MOVE t 5 doing seen=7") == ["OK card=5 column=doing position=2 revision=8"]
  })
}

test "a refused change of columns shows nothing, and one that changes nothing sends a view" {
  with_server(() => {
    set_up(team_board)
    view = send("bob", "WATCH t")
    expect_refusals([
      ("MOVECOLUMN t done before=todo", "last"),
      ("REMOVECOLUMN t done into=todo", "last"),
      ("ADDCOLUMN t todo before=done", "exists"),
      ("RENAMECOLUMN t todo todo", "exists"),
      ("ADDCOLUMN t todo before=nope", "no_column"),
      ("ADDCOLUMN t qa", "bad"),
      ("MOVECOLUMN t todo before=todo", "bad"),
      ("REMOVECOLUMN t todo into=todo", "bad"),
      ("REMOVECOLUMN t todo", "not_empty"),
      ("REMOVECOLUMN t todo into=doing", "full"),
    ])

    expect receive("bob") == []
    expect send("ann", "MOVECOLUMN t todo before=doing") == ["OK revision=6"]
    pushed = receive("bob")
    expect pushed[0] == "VIEW revision=6 lines=8" and pushed[1..] == view[1..9]
  })
}
