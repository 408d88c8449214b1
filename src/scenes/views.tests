// What a viewer is sent.
import server/scenarios { checkpoint, power_loss, send_sigterm, set_disk_fault, start, wait }
import ../helpers { bug_board }
import ./client { receive, send, set_up, with_server }

with scenarios

test "a viewer gets the board, and then what changes in their own view" {
  with_server(() => {
    set_up(bug_board + ["BLOCK t 3 2"])
    expect send("ann", "WATCH t bug") == [
      "VIEW revision=4 lines=5",
      "COLUMN todo -",
      "COLUMN doing 1",
      "COLUMN done -",
      "ENTER 1 todo 0 bug - Fix login",
      "ENTER 3 todo 1 ui,bug 2 Fix menu",
      "OK revision=4",
    ]
    expect send("bob", "WATCH t")[0] == "VIEW revision=4 lines=6"

    set_up(["MOVE t 1 todo"])
    expect receive("ann") == ["UPDATE revision=5 lines=1", "SHIFT 1 todo 1 bug - Fix login"]
    expect receive("bob") == ["UPDATE revision=5 lines=1", "SHIFT 1 todo 2 bug - Fix login"]

    set_up(["UNLABEL t 1 bug"])
    expect receive("ann") == ["UPDATE revision=6 lines=1", "LEAVE 1"]
    expect receive("bob") == ["UPDATE revision=6 lines=1", "EDIT 1 todo 2 - - Fix login"]

    set_up(["MOVE t 2 doing", "CREATE other todo done", "ADD other todo bug Elsewhere"])
    wait(30m)
    expect receive("ann") == []
    expect send("late", "LIMIT t doing 2") == ["OK revision=8"]
    expect receive("ann") == ["UPDATE revision=8 lines=1", "COLUMN doing 2"]
  })
}

test "a viewer's own move is shown before its reply, and a hidden card can fill a column" {
  with_server(() => {
    set_up(bug_board + ["MOVE t 2 doing"])
    _ = send("ann", "WATCH t bug")
    expect send("ann", "MOVE t 3 doing seen=4")
      == ["ERR full card=3 column=todo position=1 revision=4"]
    expect send("ann", "MOVE t 3 todo before=1 seen=4") == [
      "UPDATE revision=5 lines=1",
      "SHIFT 3 todo 0 ui,bug - Fix menu",
      "OK card=3 column=todo position=0 revision=5",
    ]
  })
}

test "removing a hidden blocker edits the card that it blocked" {
  with_server(() => {
    set_up([
      "CREATE t todo doing done",
      "ADD t todo bug a",
      "ADD t todo - b",
      "ADD t todo bug c",
      "BLOCK t 2 1",
      "BLOCK t 3 1",
      "BLOCK t 3 2",
    ])
    _ = send("bob", "WATCH t bug")
    expect send("ann", "REMOVE t 2") == ["OK revision=7"]
    expect receive("bob") == ["UPDATE revision=7 lines=1", "EDIT 3 todo 1 bug 1 c"]
  })
}

test "a title's direction marks reach a viewer unchanged, also after a restart" {
  title = "שלום\u{200f}"
  with_server(() => {
    set_up(["CREATE t todo done"])
    _ = send("bob", "WATCH t")
    expect send("ann", "ADD t todo - {title}") == ["OK card=1 column=todo position=0 revision=1"]
    expect receive("bob") == ["UPDATE revision=1 lines=1", "ENTER 1 todo 0 - - {title}"]
    expect send("ann", "TITLE t 1 \u{200f} \u{200e}") == ["ERR bad"]
    expect send("ann", "TITLE t 1 a\u{202e}b") == ["ERR bad"]

    power_loss()
    start([])
    expect send("carol", "WATCH t")[3..] == ["ENTER 1 todo 0 - - {title}", "OK revision=1"]
  })
}

test "a second WATCH replaces the first, unless it's refused" {
  with_server(() => {
    set_up(bug_board)
    _ = send("ann", "WATCH t bug")
    expect send("ann", "WATCH t ui")[4..]
      == ["ENTER 2 todo 0 ui - Pick colors", "ENTER 3 todo 1 ui,bug - Fix menu", "OK revision=3"]
    expect send("ann", "WATCH nowhere") == ["ERR no_board"]
    expect send("ann", "WATCH t ui bug") == ["ERR bad"]

    set_up(["REMOVE t 1", "REMOVE t 2"])
    expect receive("ann") == ["UPDATE revision=5 lines=1", "LEAVE 2"]
  })
}

test "a reply and a view give the true numbers at the bottom of the longest column" {
  set_time_limit(120s)
  with_server(() => {
    set_up(["CREATE t todo done"])
    adds = List.filled(100, "ADD t todo - x").join("\n")
    for count in 100..=2_000 by 100 {
      expect send("owner", adds).last()
        == "OK card={count} column=todo position={count - 1} revision={count}"
    }

    view = send("bob", "WATCH t")
    expect view[0] == "VIEW revision=2000 lines=2002"
    expect view.last_items(2) == ["ENTER 2000 todo 1999 - - x", "OK revision=2000"]

    location = "card=1 column=todo position=1999 revision=2001"
    expect send("ann", "MOVE t 1 todo seen=2000") == ["OK {location}"]
    expect receive("bob") == ["UPDATE revision=2001 lines=1", "SHIFT 1 todo 1999 - - x"]
    expect send("ann", "MOVE t 1 done seen=2000") == ["ERR stale {location}"]
    set_disk_fault(:full)
    expect send("ann", "MOVE t 1 done") == ["ERR unsaved {location}"]
  })
}

test "a shutdown doesn't wait for a viewer" {
  with_server(() => {
    set_up(bug_board)
    _ = send("ann", "WATCH t")
    since = checkpoint()
    send_sigterm()
    expect checkpoint().at - since.at < 1000
    expect receive("ann") == ["BYE stopping"]
  })
}
