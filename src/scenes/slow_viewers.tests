// Viewers who fall behind, or stop reading.
import runtime
import server/scenarios { wait, write_bytes }
import ../helpers { bug_board }
import ../screen { Screen }
import ./client { fresh_picture, receive, send, set_up, with_server }

with scenarios

// Adds 400 bugs to board t, whose lines are more than the network holds.
fn add_long_cards() {
  adds = List.filled(400, "ADD t todo bug {"x".repeat(250)}")
  expect send("owner", adds.join("\n")).count(reply => reply.starts_with("OK")) == 400
}

// Has "slow" watch a board, and then leaves them with an update that's stuck. Returns what they
// read before they stopped.
fn jam_viewer() -> List<Text> {
  set_up(["CREATE t todo done"])
  view = send("slow", "WATCH t")
  add_long_cards()
  view
}

test "a viewer who stops reading delays nobody, and catches up later" {
  with_server(() => {
    var drawn = Screen()
    _ = drawn.follow(jam_viewer())
    set_up(["MOVE t 400 todo before=1", "MOVE t 7 done", "REMOVE t 2"])

    backlog = receive("slow")
    expect backlog.count(line => line.starts_with("UPDATE")) < 400
    expect drawn.follow(backlog) == []
    expect drawn.picture() == fresh_picture("newcomer", "WATCH t")
  })
}

test "a viewer is dropped once an update has been stuck unread for a minute, and no sooner" {
  (pause, is_dropped) = each((55s, false), (65s, true))
  with_server(() => {
    _ = jam_viewer()
    wait(pause)
    backlog = write_bytes("slow", "", 5s)
    expect backlog.is_closed() == is_dropped
    expect backlog.bytes().contains("ENTER 400 ") != is_dropped
    expect send("owner", "MOVE t 1 done") == ["OK card=1 column=done position=0 revision=401"]
  })
}

test "while memory is short, a viewer is dropped after 10 seconds of reading nothing, and no sooner" {
  (pause, is_dropped) = each((8s, false), (11s, true))
  with_server(() => {
    _ = jam_viewer()
    runtime.simulate_memory_shortage(true)
    wait(pause)
    expect write_bytes("slow", "", 5s).is_closed() == is_dropped
  })
}

test "a stuck viewer is dropped when memory gets short, and not for a shortage that has passed" {
  is_still_short = each(false, true)
  with_server(() => {
    _ = jam_viewer()
    runtime.simulate_memory_shortage(true)
    wait(5s)
    runtime.simulate_memory_shortage(false)
    wait(20s)
    runtime.simulate_memory_shortage(is_still_short)
    wait(1s)
    expect write_bytes("slow", "", 5s).is_closed() == is_still_short
  })
}

test "a viewer with nothing to read may stay silent while memory is short" {
  with_server(() => {
    set_up(bug_board)
    _ = send("ann", "WATCH t")
    runtime.simulate_memory_shortage(true)
    wait(5m)
    expect send("ann", "WATCH nowhere") == ["ERR no_board"]
  })
}

test "a view that's read slowly is the board as it was, whatever happens to its cards meanwhile" {
  changes = each(
    "MOVE t 399 doing\nSWAP t 400 1",
    "TITLE t 400 New\nLABEL t 399 ui\nUNLABEL t 398 bug\nBLOCK t 397 1\nREMOVE t 396",
    "MOVECOLUMN t doing before=todo\nTITLE t 400 New",
    "REMOVECOLUMN t todo into=done\nRENAMECOLUMN t doing todo",
  )
  with_server(() => {
    set_up(["CREATE t todo doing done"])
    add_long_cards()
    _ = send("slow", "WATCH t bug")
    set_up(["MOVECOLUMN t todo before=doing"])
    view = send("newcomer", "WATCH t bug")
    for change in changes.lines() { set_up([change]) }

    // The changes come together, since the viewer was still being sent the view.
    lines = receive("slow")
    expect lines[..404] == view[..404]
    expect lines[404..].count(line => line.contains(" revision=")) == 1

    var drawn = Screen()
    expect drawn.follow(lines) == []
    expect drawn.picture() == fresh_picture("latecomer", "WATCH t bug")
  })
}

test "a viewer who has fallen behind gets one view, even if the columns are as they were" {
  with_server(() => {
    var drawn = Screen()
    _ = drawn.follow(jam_viewer())
    set_up(["RENAMECOLUMN t todo later", "RENAMECOLUMN t later todo", "MOVE t 7 done"])

    backlog = receive("slow")
    expect backlog.filter(line => line.starts_with("VIEW")) == ["VIEW revision=403 lines=402"]
    expect backlog.last_items(403) == send("newcomer", "WATCH t")[..403]
    expect drawn.follow(backlog) == []
  })
}
