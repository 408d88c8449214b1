// Drawn requests, whose replies and views have to be those of a plain model.
import random
import server/scenarios { power_loss, start }
import ../model { Model }
import ../screen { Screen }
import ./client { fresh_picture, receive, send, set_up, with_server }

with scenarios

test "replies and screens agree with a plain model" (seed: Int) {
  with_server(() => {
    var rng = random.new(seed), expected = Model("t")
    set_up([expected.create()])

    // Ann makes the requests while she watches bugs, and Bob only watches, with no filter.
    var ann = Screen(), bob = Screen()
    expect ann.follow(send("ann", "WATCH t bug")) == ["OK revision=0"]
    expect bob.follow(send("bob", "WATCH t")) == ["OK revision=0"]
    for _ in 0..90 {
      (request, reply) = expected.step(edit rng)
      expect ann.follow(send("ann", request)) == [reply]
      expect ann.picture() == expected.picture("bug")
      expect bob.follow(receive("bob")) == []
      expect bob.picture() == expected.picture("")
    }
  })
}

// The boards have the same columns and card numbers, so a request would make sense on either.
test "two boards each follow their own model, and come back from a power failure" (seed: Int) {
  with_server(() => {
    boards: List<Text> = ["t", "tt"]
    var rng = random.new(seed), models = boards.map(board => Model(board))
    var screens = [Screen(), Screen()]
    for i, board in boards {
      set_up([models[i].create()])
      expect screens[i].follow(send(board, "WATCH {board}")) == ["OK revision=0"]
    }

    for _ in 0..90 {
      // The sender may be watching the other board.
      (target, sender) = (rng.below(2), rng.below(2))
      (request, reply) = models[target].step(edit rng)
      expect screens[sender].follow(send(boards[sender], request)) == [reply]
      expect screens[1 - sender].follow(receive(boards[1 - sender])) == []
      for i in 0..2 { expect screens[i].picture() == models[i].picture("") }
    }

    power_loss()
    start([])
    for i, board in boards {
      expect fresh_picture("newcomer-{board}", "WATCH {board}") == models[i].picture("")

      // Later replies depend on what no view shows, such as when each card was last moved.
      for _ in 0..18 {
        (request, reply) = models[i].step(edit rng)
        expect send("returner", request) == [reply]
      }
    }
  })
}
