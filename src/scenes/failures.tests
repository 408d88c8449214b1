// Crashes, and changes that can't be saved.
import server/scenarios { set_disk_fault, write_bytes }
import ../helpers { bug_board, busy_board, team_board }
import ./client { expect_refusals, fresh_picture, receive, send, set_up, with_server }

with scenarios

test "a move that can't be saved is told where its card is, and is shown to nobody" {
  with_server(() => {
    set_up(bug_board)
    _ = send("bob", "WATCH t")
    set_disk_fault(:full)
    expect send("ann", "MOVE t 1 doing") == ["ERR unsaved card=1 column=todo position=0 revision=3"]
    expect receive("bob") == []

    set_disk_fault(:ok)
    expect send("ann", "MOVE t 2 doing") == ["OK card=2 column=doing position=0 revision=4"]
    expect receive("bob") == ["UPDATE revision=4 lines=1", "SHIFT 2 doing 0 ui - Pick colors"]
  })
}

test "a request that can't be saved gets no position unless it would move a real card" {
  request = each("ADD t todo - Plan", "REMOVE t 1", "MOVE t 9 done", "MOVE nowhere 1 done")
  with_server(() => {
    set_up(bug_board)
    set_disk_fault(:error)
    expect send("ann", "MOVE t 1 doing") == ["ERR unsure"]
    expect send("bob", request) == ["ERR unsaved"]
  })
}

test "neither a view nor a refusal tells of a move that's still being saved" {
  with_server(() => {
    set_up(bug_board)
    _ = send("viewer", "WATCH t")
    set_disk_fault(:slow(3s))
    expect write_bytes("ann", "MOVE t 1 doing seen=3\n", 500ms).bytes() == ""
    expect write_bytes("bob", "MOVE t 1 done seen=3\n", 500ms).bytes() == ""
    expect write_bytes("viewer", "", 500ms).bytes() == ""
    expect receive("bob") == ["ERR stale card=1 column=doing position=0 revision=4"]
  })
}

// This runs many times, each with a different fault: a crash, a power loss, a full disk or a failed
// sync, at each write and sync in turn.
test "whatever fails, a card is in one place, and a move that was confirmed or shown is kept" {
  with_server(() => {
    set_up(["CREATE t todo done", "ADD t todo - A"])
    _ = send("bob", "WATCH t")
    (reply, pushed) = simulate(() => (send("ann", "MOVE t 1 done"), receive("bob")))

    picture = fresh_picture("newcomer", "WATCH t")
    if picture == ["todo -: ", "done -: 1 - - A"] {
      expect not reply.any(line => line.starts_with("ERR unsaved"))
    } else {
      expect picture == ["todo -: 1 - - A", "done -: "]
      expect not (reply + pushed).any(line => line.starts_with("OK") or line.starts_with("SHIFT"))
    }
  })
}

// Only the last of these moves is valid. After `unsure`, nobody knows where the card is.
test "whatever fails, and whatever the reason, a refused move says where its card is" {
  with_server(() => {
    set_up(bug_board + ["MOVE t 2 doing"])
    targets = ["later", "doing", "done seen=0", "done"]
    replies = simulate(() => targets.flat_map(target => send("ann", "MOVE t 3 {target}")))
    for reply in replies {
      if reply.starts_with("ERR") and reply != "ERR unsure" {
        expect reply.ends_with(" card=3 column=todo position=1 revision=4")
      }
    }
  })
}

test "whatever fails, a column's cards all go or none does, and a merge that was shown is kept" {
  with_server(() => {
    set_up(team_board)
    before = fresh_picture("bob", "WATCH t")
    (reply, pushed) =
      simulate(() => (send("ann", "REMOVECOLUMN t doing into=todo"), receive("bob")))

    picture = fresh_picture("newcomer", "WATCH t")
    if picture == before {
      expect not (reply + pushed).any(line => line.starts_with("OK") or line.starts_with("VIEW"))
    } else {
      expect picture == ["todo -: 1 bug - a; 2 - - b; 3 bug - c; 4 - - d", "done -: 5 - - e"]
      expect not reply.has("ERR unsaved")
    }
  })
}

test "a swap that can't be saved is told where its card is, if both cards exist" {
  with_server(() => {
    set_up(busy_board)
    _ = send("bob", "WATCH t")
    set_disk_fault(:full)
    expect send("ann", "SWAP t 5 6") == ["ERR unsaved card=5 column=doing position=1 revision=7"]
    expect receive("bob") == []

    // After a disk error, changes are refused before their cards are looked for.
    set_disk_fault(:error)
    expect_refusals([
      ("SWAP t 5 6", "unsure"),
      ("SWAP t 1 9", "unsaved"),
      ("SWAP t 9 1", "unsaved"),
      ("SWAP nope 1 2", "unsaved"),
      ("SWAP t 1 1", "bad"),
    ])
  })
}

test "whatever fails, nobody sees half of a swap, and one that was confirmed or shown is kept" {
  with_server(() => {
    set_up(busy_board)
    before = fresh_picture("bob", "WATCH t")
    (reply, pushed) = simulate(() => (send("ann", "SWAP t 5 6"), receive("bob")))

    shifts = pushed.filter(line => line.starts_with("SHIFT"))
    picture = fresh_picture("newcomer", "WATCH t")
    if picture == before {
      expect shifts == [] and not reply.any(line => line.starts_with("OK"))
    } else {
      expect picture == [before[0], "doing 2: 4 - - d; 6 bug - f", "review 1: 5 bug - e", before[3]]
      expect shifts == [] or shifts == ["SHIFT 6 doing 1 bug - f", "SHIFT 5 review 0 bug - e"]
      expect not reply.any(line => line.starts_with("ERR unsaved"))
    }
  })
}
