// What a swap shows to viewers, and what it saves.
import server/scenarios { power_loss, start }
import ../helpers { busy_board }
import ./client { expect_refusals, fresh_picture, receive, send, set_up, with_server }

with scenarios

test "a viewer gets both halves of a swap in one update" {
  with_server(() => {
    set_up(busy_board)
    _ = send("bob", "WATCH t bug")
    expect send("ann", "SWAP t 5 6 seen=7") == ["OK card=5 column=review position=0 revision=8"]
    expect receive("bob")
      == ["UPDATE revision=8 lines=2", "SHIFT 6 doing 0 bug - f", "SHIFT 5 review 0 bug - e"]
    expect fresh_picture("newcomer", "WATCH t")[1] == "doing 2: 4 - - d; 6 bug - f"
  })
}

test "a viewer is told nothing of a swap's hidden cards" {
  with_server(() => {
    set_up(busy_board)
    _ = send("bob", "WATCH t bug")
    expect send("ann", "SWAP t 4 7") == ["OK card=4 column=done position=0 revision=8"]
    expect receive("bob") == []
    expect send("ann", "SWAP t 2 5") == ["OK card=2 column=doing position=1 revision=9"]
    expect receive("bob") == ["UPDATE revision=9 lines=1", "SHIFT 5 todo 1 bug - e"]
  })
}

test "a swapped card shifts even if it keeps its place in the view" {
  with_server(() => {
    set_up(busy_board)
    _ = send("ann", "WATCH t bug")
    expect send("ann", "SWAP t 1 2") == [
      "UPDATE revision=8 lines=1",
      "SHIFT 1 todo 0 bug - a",
      "OK card=1 column=todo position=1 revision=8",
    ]
  })
}

test "a swap within a column survives a restart, and can be swapped back" {
  with_server(() => {
    set_up(busy_board)
    expect send("ann", "SWAP t 1 3") == ["OK card=1 column=todo position=2 revision=8"]
    power_loss()
    start([])
    expect fresh_picture("newcomer", "WATCH t")[0] == "todo -: 3 bug - c; 2 - - b; 1 bug - a"
    expect send("bob", "SWAP t 1 3") == ["OK card=1 column=todo position=0 revision=9"]
  })
}

test "a refused swap changes nothing, and shows nothing" {
  with_server(() => {
    set_up(busy_board)
    view = send("bob", "WATCH t")
    expect_refusals([
      ("SWAP t 1", "bad"),
      ("SWAP t 1 1", "bad"),
      ("SWAP nope 9 9", "bad"),
      ("SWAP t 1 2 after=3", "bad"),
      ("SWAP nope 1 2", "no_board"),
      ("SWAP t 1 9", "no_card"),
      ("SWAP t 9 1 seen=0", "no_card"),
      ("SWAP t 1 2 seen=1", "stale card=1 column=todo position=0 revision=7"),
    ])

    expect receive("bob") == []
    expect send("newcomer", "WATCH t") == view and view.last() == "OK revision=7"
  })
}
