import random
import ./helpers { expect_accepted, send, state_after }
import ./model { Model }
import ./replies
import ./screen { Screen }

// Returns what a viewer of bugs is told after these requests. Cards 1, 3 and 4 are bugs.
fn told(lines: [Str]) -> List<Text> {
  var state = state_after([
    "CREATE t todo done",
    "ADD t todo bug A",
    "ADD t todo ui B",
    "ADD t todo ui,bug C",
    "ADD t todo bug D",
  ])
  shown = View.of_board(state.board("t"), "bug")
  expect_accepted(edit state, lines)

  update = update_between(shown, View.of_board(state.board("t"), "bug"))
  update.columns.map(column => "column {column.name}")
    + update.left.map(id => "leave {Int(id)}")
    + update.placed.map(it => "{it.motion.name} {Int(it.card.id)} at {it.position}")
}

test "a move shifts only the card that was dragged, and its position counts only what's shown" {
  expect told(["MOVE t 1 todo"]) == ["shift 1 at 2"]
  expect told(["MOVE t 1 todo after=3"]) == ["shift 1 at 1"]
  expect told(["MOVE t 4 todo before=1"]) == ["shift 4 at 0"]
  expect told(["MOVE t 2 done", "MOVE t 3 done"]) == ["shift 3 at 0"]
}

test "a card that's dragged shifts even if it ends up in the same place" {
  expect told(["MOVE t 4 todo"]) == ["shift 4 at 2"]
  expect told(["MOVE t 1 todo after=2"]) == ["shift 1 at 0"]
}

test "a card enters and leaves with its label" {
  expect told(["LABEL t 2 bug"]) == ["enter 2 at 1"]
  expect told(["ADD t todo bug E"]) == ["enter 5 at 3"]
  expect told(["UNLABEL t 3 bug"]) == ["leave 3"]
  expect told(["REMOVE t 3"]) == ["leave 3"]
}

test "edits and limits are passed on" {
  expect told(["TITLE t 3 New"]) == ["edit 3 at 1"]
  expect told(["BLOCK t 4 2"]) == ["edit 4 at 2"]
  expect told(["LIMIT t done 5"]) == ["column done"]
}

test "nothing is said about hidden cards" {
  expect told(["MOVE t 2 todo", "TITLE t 2 New", "ADD t done ui E", "REMOVE t 2"]) == []
}

test "a viewer who has fallen behind gets only the outcome" {
  expect told(["MOVE t 1 done", "ADD t todo bug E", "MOVE t 1 todo", "REMOVE t 3", "REMOVE t 5"])
    == ["leave 3", "shift 1 at 1"]
}

fn lines_of(update: Update, current: View) -> List<Text> {
  List.filled_by(update.size(), at => replies.update_line(update, at, current.columns))
}

test "an update reads the same after sharing its cards with each later version" (seed: Int) {
  var rng = random.new(seed), expected = Model("t"), state = state_after([expected.create()])
  for _ in 0..10 {
    current = state.view("t", none)
    var update = update_between(View.blank(), current)
    lines = lines_of(update, current)
    for _ in 0..15 {
      _ = send(edit state, expected.step(edit rng).0)
      update = update.sharing_cards_with(state.view("t", none))
      expect lines_of(update, current) == lines
    }
  }
}

test "a viewer who skips any number of changes ends up with the model's view" (seed: Int) {
  var rng = random.new(seed), expected = Model("t"), state = state_after([expected.create()])
  var shown = View.blank(), drawn = Screen(), needs_view = true
  for _ in 0..150 {
    (request, reply) = expected.step(edit rng)
    expect send(edit state, request) == reply
    if request.contains("COLUMN") and reply.starts_with("OK") { needs_view = true }
    if rng.below(8) > 0 { continue }

    current = state.view("t", "ui")
    update = update_between(shown, current)
    expect update.is_fresh == needs_view
    kind = if update.is_fresh { "VIEW" } else { "UPDATE" }
    heading = "{kind} revision={current.revision} lines={update.size()}"
    expect drawn.follow([heading] + lines_of(update, current)) == []
    expect drawn.picture() == expected.picture("ui")
    shown = current
    needs_view = false
  }
}
