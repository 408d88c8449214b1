import ./board { Column }
import ./helpers { busy_board, expect_accepted, send, state_after, team_board }
import ./protocol

// Draws board t's columns with their cards, as in "todo 2 1 | doing:3 | done 3".
fn layout(state: State) -> Text {
  board = state.board("t")
  List
    .filled_by(board.columns.size, at => {
      column = board.columns[at]
      heading = if column.limit is some(limit) { "{column.name}:{limit}" } else { "{column.name}" }
      ids = board.cards.filter(card => card.column == at).map(card => " {Int(card.id)}")
      heading + ids.join("")
    })
    .join(" | ")
}

fn layout_after(board: [Str], lines: [Str]) -> Text { layout(state_after(board + lines)) }

// Each refusal is a request, and what follows "ERR " in its reply.
fn expect_refusals(state: State, refusals: [(Str, Str)]) {
  var draft = copy state
  for (line, reason) in refusals { expect send(edit draft, line) == "ERR {reason}" }
}

// ## Cards

test "a new card goes to the bottom of its column, if there's room" {
  var state = state_after(["CREATE t todo doing:1 done"])
  expect send(edit state, "ADD t todo - Plan") == "OK card=1 column=todo position=0 revision=1"
  expect send(edit state, "ADD t doing ui Draw") == "OK card=2 column=doing position=0 revision=2"
  expect send(edit state, "ADD t doing - Paint") == "ERR full"
  expect send(edit state, "ADD t todo a,b Café ☕") == "OK card=3 column=todo position=1 revision=3"
}

test "a card that can't be added is told why" {
  expect_refusals(state_after(["CREATE t todo done"]), [
    ("ADD", "bad"),
    ("ADD t todo -", "bad"),
    ("ADD t todo -  ", "bad"),
    ("ADD t todo a,,b Plan", "bad"),
    ("ADD t todo - Plan\rOK", "bad"),
    ("ADD t todo - {"x".repeat(257)}", "bad"),
    ("ADD t todo a,b,c,d,e,f,g,h,i Plan", "quota"),
    ("ADD t later - Plan", "no_column"),
    ("ADD u todo - Plan", "no_board"),
  ])
}

test "a name has up to 32 letters, digits, underscores and hyphens, but no hyphen first" {
  var state = State.new()
  for name in ["a", "0", "_", "a-", "z9_-", "x".repeat(32)] {
    expect send(edit state, "CREATE {name} {name} done") == "OK revision=0"
  }

  for name in ["", "-a", "A", "é", "a.b", "a/b", "x".repeat(33)] {
    expect send(edit state, "CREATE {name} todo done") == "ERR bad"
  }
}

test "a title has up to 256 bytes, and can't be blank or garble someone's screen" {
  var state = state_after(["CREATE t todo done", "ADD t todo - {"é".repeat(128)}"])
  for title in [
    "é".repeat(128) + "x",
    "\u{a0}\u{200b}",
    "a\tb",
    "a\u{1b}[2J",
    "a\u{2028}b",
    "a\u{202e}b",
  ] {
    expect send(edit state, "TITLE t 1 {title}") == "ERR bad"
  }

  expect protocol.parse(concat(["TITLE t 1 a", [0xff]])) fails Refusal.bad
}

test "a board holds 2,000 cards" {
  var board = Board([Column { name: "todo", limit: none }, Column { name: "done", limit: none }])
  for _ in 0..2_000 { _ = board.add("todo", "Plan", []) }
  expect board.add("done", "Plan", []) fails Refusal.quota
}

test "a card's title and labels can be changed" {
  var state = state_after([
    "CREATE t todo done",
    "ADD t todo bug,ui,bug Plan",
    "LABEL t 1 ui",
    "LABEL t 1 ops",
    "UNLABEL t 1 bug",
    "UNLABEL t 1 other",
    "TITLE t 1 Plan  again",
  ])
  card = state.board("t").cards[0]
  expect card.title == "Plan  again" and card.labels == ["ui", "ops"]

  for label in 3..=8 { expect_accepted(edit state, ["LABEL t 1 {label}"]) }

  expect_refusals(state, [
    ("LABEL t 1 9", "quota"),
    ("TITLE t 1", "bad"),
    ("TITLE t 2 Plan", "no_card"),
  ])
}

test "a limit can be changed, but not to less than the column holds" {
  var state = state_after(["CREATE t todo done", "ADD t todo - A", "ADD t todo - B"])
  expect send(edit state, "LIMIT t todo 1") == "ERR full"
  expect send(edit state, "LIMIT t todo 2") == "OK revision=3"
  expect send(edit state, "ADD t todo - C") == "ERR full"
  expect send(edit state, "LIMIT t todo -") == "OK revision=4"
  expect_accepted(edit state, ["ADD t todo - C"])
  expect send(edit state, "LIMIT t done 0") == "OK revision=6"
  expect send(edit state, "MOVE t 1 done").starts_with("ERR full")
}

test "a removed card blocks nothing, and its number isn't used again" {
  var state = state_after(["CREATE t todo done", "ADD t todo - A", "ADD t todo - B", "BLOCK t 1 2"])
  expect send(edit state, "REMOVE t 2") == "OK revision=4"
  expect send(edit state, "REMOVE t 2") == "ERR no_card"
  expect send(edit state, "ADD t todo - C") == "OK card=3 column=todo position=1 revision=5"
  expect send(edit state, "BLOCK t 3 1") == "OK revision=6"
  expect_accepted(edit state, ["MOVE t 1 done"])
  expect layout(state) == "todo 3 | done 1"
}

// ## Moves

// It's "todo 1 2 3 4 | doing:2 5 6 | done", at revision 6, so the middle column is full.
const morning_board: List<Str> = [
  "CREATE t todo doing:2 done",
  "ADD t todo - a",
  "ADD t todo - b",
  "ADD t todo - c",
  "ADD t todo - d",
  "ADD t doing - e",
  "ADD t doing - f",
]

test "a card lands between its neighbors" {
  expect layout_after(morning_board, ["MOVE t 5 todo after=2 before=3"])
    == "todo 1 2 5 3 4 | doing:2 6 | done"
  expect layout_after(morning_board, ["MOVE t 1 todo before=4 after=3"])
    == "todo 2 3 1 4 | doing:2 5 6 | done"
  expect layout_after(morning_board, ["MOVE t 4 todo before=1"])
    == "todo 4 1 2 3 | doing:2 5 6 | done"
  expect layout_after(morning_board, ["MOVE t 1 todo after=4"])
    == "todo 2 3 4 1 | doing:2 5 6 | done"
  expect layout_after(morning_board, ["MOVE t 6 todo"]) == "todo 1 2 3 4 6 | doing:2 5 | done"
  expect layout_after(morning_board, ["MOVE t 6 done"]) == "todo 1 2 3 4 | doing:2 5 | done 6"
}

test "with hidden cards in the gap, it lands right below the upper neighbor" {
  expect layout_after(morning_board, ["MOVE t 5 todo after=1 before=4"])
    == "todo 1 5 2 3 4 | doing:2 6 | done"
}

test "a neighbor that isn't in the column is ignored" {
  expect layout_after(morning_board, ["MOVE t 1 todo after=5 before=4"])
    == "todo 2 3 1 4 | doing:2 5 6 | done"
  expect layout_after(morning_board, ["MOVE t 4 todo after=1 before=99"])
    == "todo 1 4 2 3 | doing:2 5 6 | done"
  expect layout_after(morning_board, ["MOVE t 1 todo after=1 before=3"])
    == "todo 2 1 3 4 | doing:2 5 6 | done"
}

test "with no neighbor left, a card that was dropped at the top goes there, and others go last" {
  expect layout_after(morning_board, ["MOVE t 3 todo before=5"])
    == "todo 3 1 2 4 | doing:2 5 6 | done"
  expect layout_after(morning_board, ["MOVE t 3 todo after=5"])
    == "todo 1 2 4 3 | doing:2 5 6 | done"
  expect layout_after(morning_board, ["MOVE t 3 todo after=5 before=6"])
    == "todo 1 2 4 3 | doing:2 5 6 | done"
}

test "when one neighbor has been dragged away, the card stays with the other" {
  expect layout_after(morning_board, [
    "MOVE t 3 todo before=1",
    "MOVE t 5 todo after=3 before=4 seen=6",
  ]) == "todo 3 1 2 5 4 | doing:2 6 | done"
  expect layout_after(morning_board, [
    "MOVE t 2 todo after=4",
    "MOVE t 5 todo after=1 before=2 seen=6",
  ]) == "todo 1 5 3 4 2 | doing:2 6 | done"
}

test "when the neighbors have crossed, the card stays with the one that was still" {
  seen = each("", " seen=6")
  expect layout_after(morning_board, [
    "MOVE t 2 todo after=4",
    "MOVE t 5 todo after=2 before=3{seen}",
  ]) == "todo 1 5 3 4 2 | doing:2 6 | done"
  expect layout_after(morning_board, [
    "MOVE t 3 todo before=1",
    "MOVE t 5 todo after=2 before=3{seen}",
  ]) == "todo 3 1 2 5 4 | doing:2 6 | done"
}

// Returns the last reply. Cards 1 to 9 start in todo, at revision 9.
fn reply_on_nine_cards(lines: [Str]) -> Text {
  var state = state_after(["CREATE t todo done"]), reply = ""
  for _ in 0..9 { _ = send(edit state, "ADD t todo - Task") }
  for line in lines { reply = send(edit state, line) }
  reply
}

test "a card that's dropped at the top or the bottom stays there if its neighbor is dragged away" {
  expect reply_on_nine_cards(["MOVE t 1 todo", "MOVE t 9 todo before=1 seen=9"])
    == "OK card=9 column=todo position=0 revision=11"
  expect reply_on_nine_cards(["MOVE t 9 todo before=1", "MOVE t 2 todo after=9 seen=9"])
    == "OK card=2 column=todo position=8 revision=11"
}

test "a card follows its only neighbor if that one's move was seen, or there's no `seen`" {
  seen = each(" seen=10", "")
  expect reply_on_nine_cards(["MOVE t 1 todo", "MOVE t 9 todo before=1{seen}"])
    == "OK card=9 column=todo position=7 revision=11"
  expect reply_on_nine_cards(["MOVE t 9 todo before=1", "MOVE t 2 todo after=9{seen}"])
    == "OK card=2 column=todo position=1 revision=11"
}

test "a lone neighbor is ignored if it was added since `seen`" {
  expect reply_on_nine_cards(["MOVE t 5 todo before=9 seen=8"])
    == "OK card=5 column=todo position=0 revision=10"
}

test "a card goes last if one neighbor has left the column and the other has been moved" {
  expect reply_on_nine_cards([
    "MOVE t 4 done",
    "MOVE t 5 todo before=1",
    "MOVE t 7 todo after=4 before=5 seen=9",
  ]) == "OK card=7 column=todo position=7 revision=12"
}

test "a card lands between two neighbors that have both been moved, if they're still in order" {
  expect reply_on_nine_cards([
    "MOVE t 4 todo before=1",
    "MOVE t 5 todo after=4",
    "MOVE t 7 todo after=4 before=5 seen=9",
  ]) == "OK card=7 column=todo position=1 revision=12"
}

test "two cards that are dropped into one gap both land in it" {
  expect layout_after(morning_board, [
    "MOVE t 5 todo after=1 before=2 seen=6",
    "MOVE t 6 todo after=1 before=2 seen=6",
  ]) == "todo 1 6 5 2 3 4 | doing:2 | done"
}

test "a move is stale only if its own card was moved since, or its revision is yet to come" {
  var state = state_after(morning_board)
  expect send(edit state, "MOVE t 1 done seen=6") == "OK card=1 column=done position=0 revision=7"
  expect send(edit state, "MOVE t 1 todo seen=6")
    == "ERR stale card=1 column=done position=0 revision=7"
  expect send(edit state, "MOVE t 1 todo seen=8")
    == "ERR stale card=1 column=done position=0 revision=7"
  expect send(edit state, "MOVE t 2 done seen=6") == "OK card=2 column=done position=1 revision=8"
  expect send(edit state, "MOVE t 1 todo seen=7") == "OK card=1 column=todo position=2 revision=9"
}

test "a full column can be reordered, but takes no more cards until one leaves" {
  var state = state_after(morning_board)
  expect send(edit state, "MOVE t 3 doing") == "ERR full card=3 column=todo position=2 revision=6"
  expect send(edit state, "MOVE t 6 doing before=5")
    == "OK card=6 column=doing position=0 revision=7"
  expect send(edit state, "MOVE t 6 done") == "OK card=6 column=done position=0 revision=8"
  expect send(edit state, "MOVE t 3 doing") == "OK card=3 column=doing position=1 revision=9"
}

test "a move with several things wrong gets the first of stale, blocked, needed and full" {
  state = state_after([
    "CREATE t todo:2 done:2",
    "ADD t todo - A",
    "ADD t todo - B",
    "ADD t done - C",
    "ADD t done - D",
    "BLOCK t 1 2",
    "BLOCK t 4 3",
  ])
  expect_refusals(state, [
    ("MOVE t 1 done seen=0", "stale card=1 column=todo position=0 revision=6"),
    ("MOVE t 3 todo seen=0", "stale card=3 column=done position=0 revision=6"),
    ("MOVE t 1 done", "blocked card=1 column=todo position=0 revision=6"),
    ("MOVE t 3 todo", "needed card=3 column=done position=0 revision=6"),
    ("MOVE t 2 done", "full card=2 column=todo position=1 revision=6"),
  ])
}

test "a move that makes no sense is told why" {
  expect_refusals(state_after(morning_board), [
    ("MOVE t 6 later", "no_column card=6 column=doing position=1 revision=6"),
    ("MOVE t 7 todo", "no_card"),
    ("MOVE t 1 todo seen={1 << 60}", "bad"),
    ("MOVE t ", "bad"),
    ("MOVE t x todo", "bad"),
    ("MOVE t 1", "bad"),
    ("MOVE t 1 todo 2", "bad"),
    ("MOVE t 1 todo after=", "bad"),
    ("MOVE t 1 todo after=2 after=3", "bad"),
    ("MOVE t 1 todo by=2", "bad"),
  ])
}

// ## Blockers

test "a card can be worked on, but not finished, until all its blockers are finished" {
  var state = state_after(morning_board)
  expect send(edit state, "BLOCK t 5 1") == "OK revision=7"
  expect send(edit state, "BLOCK t 5 2") == "OK revision=8"
  expect_accepted(edit state, ["MOVE t 5 todo", "MOVE t 1 done"])
  expect send(edit state, "MOVE t 5 done")
    == "ERR blocked card=5 column=todo position=3 revision=10"
  expect_accepted(edit state, [each("MOVE t 2 done", "UNBLOCK t 5 2"), "MOVE t 5 done"])
}

test "a finished card never gains an unfinished blocker" {
  var state =
    state_after(["CREATE t todo done", "ADD t done - A", "ADD t done - B", "ADD t todo - C"])
  expect send(edit state, "BLOCK t 1 3") == "ERR blocked"
  expect send(edit state, "BLOCK t 1 2") == "OK revision=4"
  expect send(edit state, "MOVE t 2 todo") == "ERR needed card=2 column=done position=1 revision=4"
  expect_accepted(edit state, ["MOVE t 2 done before=1", "MOVE t 1 todo", "MOVE t 2 todo"])
}

test "cards can share a blocker, but can't block each other in a circle" {
  links = ["BLOCK t 1 2", "BLOCK t 1 3", "BLOCK t 2 4", "BLOCK t 3 4", "BLOCK t 3 4"]
  expect_refusals(state_after(morning_board + links), [
    ("BLOCK t 1 1", "cycle"),
    ("BLOCK t 2 1", "cycle"),
    ("BLOCK t 4 1", "cycle"),
    ("BLOCK t 1 7", "no_card"),
    ("BLOCK t 7 1", "no_card"),
  ])
}

test "a card has at most 32 blockers" {
  var state = state_after(["CREATE t todo done"])
  for _ in 0..34 { _ = send(edit state, "ADD t todo - Task") }
  for blocker in 2..=33 { expect_accepted(edit state, ["BLOCK t 1 {blocker}"]) }

  expect send(edit state, "BLOCK t 1 34") == "ERR quota"
  expect_accepted(edit state, ["BLOCK t 1 33"])
}

// ## Swaps

test "two cards trade places, even between two full columns" {
  var state = state_after(busy_board)
  expect send(edit state, "SWAP t 5 6 seen=7") == "OK card=5 column=review position=0 revision=8"
  expect layout(state) == "todo 1 2 3 | doing:2 4 6 | review:1 5 | done 7"
  expect send(edit state, "SWAP t 2 1") == "OK card=2 column=todo position=0 revision=9"
  expect layout(state) == "todo 2 1 3 | doing:2 4 6 | review:1 5 | done 7"
}

test "a swap is stale if either card was moved or added since, or its revision is yet to come" {
  var state = state_after(busy_board + ["MOVE t 3 todo before=1"])
  for rest in ["3 seen=7", "4 seen=9", "7 seen=6"] {
    expect send(edit state, "SWAP t 1 {rest}")
      == "ERR stale card=1 column=todo position=1 revision=8"
  }

  expect send(edit state, "SWAP t 3 1 seen=7")
    == "ERR stale card=3 column=todo position=0 revision=8"

  // It names no column, so a new name doesn't matter.
  expect send(edit state, "RENAMECOLUMN t doing work") == "OK revision=9"
  expect send(edit state, "SWAP t 1 4 seen=7") == "OK card=1 column=work position=0 revision=10"
}

test "both cards of a swap count as moved, for `stale` and as neighbors" {
  var state = state_after(busy_board + [each("SWAP t 1 3", "SWAP t 3 1")])
  expect send(edit state, "MOVE t 3 done seen=7")
    == "ERR stale card=3 column=todo position=0 revision=8"
  expect send(edit state, "MOVE t 4 todo before=1 seen=7")
    == "OK card=4 column=todo position=0 revision=9"
}

test "a card lands right below `after` if its neighbors have traded places" {
  expect layout_after(busy_board, ["SWAP t 1 2", "MOVE t 4 todo after=1 before=2 seen=7"])
    == "todo 2 1 4 3 | doing:2 5 | review:1 6 | done 7"
}

test "a swap that makes no sense is told why" {
  expect_refusals(state_after(busy_board), [
    ("SWAP t 1", "bad"),
    ("SWAP t 1 1", "bad"),
    ("SWAP t 1 01", "bad"),
    ("SWAP nope 9 9", "bad"),
    ("SWAP t 1 todo", "bad"),
    ("SWAP t 1 2 7", "bad"),
    ("SWAP t 1 2 after=3", "bad"),
    ("SWAP t 1 2 seen=", "bad"),
    ("SWAP t 1 2 seen=7 seen=7", "bad"),
    ("SWAP nope 1 2", "no_board"),
    ("SWAP t 1 9", "no_card"),
    ("SWAP t 1 9 seen=0", "no_card"),
    ("SWAP t 9 1 seen=0", "no_card"),
  ])
}

test "a swap can't leave a finished card with an unfinished blocker, whichever card comes first" {
  (links, reason) = each(
    ("1 2", "blocked"),
    ("1 7", "blocked"),  // Its blocker is the card that it would reopen.
    ("8 7", "needed"),
    ("1 2,8 7", "blocked"),
    ("1 7,8 7", "blocked"),
  )
  var state = state_after(busy_board + ["ADD t done - h"])
  for link in links.split(',') { expect_accepted(edit state, ["BLOCK t {link}"]) }

  for (cards, place) in [("1 7", "card=1 column=todo"), ("7 1", "card=7 column=done")] {
    location = "{place} position=0 revision={state.board("t").revision}"
    expect send(edit state, "SWAP t {cards}") == "ERR {reason} {location}"
    expect send(edit state, "SWAP t {cards} seen=0") == "ERR stale {location}"
  }
}

test "blockers don't stop a swap that leaves every finished card's blockers finished" {
  var state =
    state_after(busy_board + ["ADD t done - h", "BLOCK t 8 7", "BLOCK t 1 7", "BLOCK t 4 1"])
  expect_accepted(edit state, ["SWAP t 1 4", "SWAP t 7 8", "SWAP t 1 8"])
  expect layout(state) == "todo 4 2 3 | doing:2 8 5 | review:1 6 | done 1 7"
}

// ## Columns

test "a new column is empty, and goes just before the one that's named" {
  expect layout_after(team_board, ["ADDCOLUMN t qa before=todo"])
    == "qa | todo 1 2 | doing:3 3 4 | done 5"
  expect layout_after(team_board, ["ADDCOLUMN t qa:0 before=done"])
    == "todo 1 2 | doing:3 3 4 | qa:0 | done 5"
}

test "a column that can't be added is told why" {
  expect_refusals(state_after(team_board), [
    ("ADDCOLUMN t qa", "bad"),
    ("ADDCOLUMN t qa done", "bad"),
    ("ADDCOLUMN t qa into=done", "bad"),
    ("ADDCOLUMN t qa before=", "bad"),
    ("ADDCOLUMN t qa before=done before=done", "bad"),
    ("ADDCOLUMN t qa:- before=done", "bad"),
    ("ADDCOLUMN u QA before=done", "bad"),
    ("ADDCOLUMN u qa before=done", "no_board"),
    ("ADDCOLUMN t qa before=qa", "no_column"),
    ("ADDCOLUMN t todo before=nope", "no_column"),
    ("ADDCOLUMN t todo before=done", "exists"),
    ("ADDCOLUMN t todo before=todo", "exists"),
  ])
}

test "a board grows to 32 columns and no more" {
  var state = state_after(team_board)
  for i in 4..=32 {
    expect send(edit state, "ADDCOLUMN t c{i} before=done") == "OK revision={i + 2}"
  }

  expect_refusals(state, [
    ("ADDCOLUMN t qa before=done", "quota"),
    ("ADDCOLUMN t todo before=done", "exists"),
  ])
}

test "a renamed column keeps its place, limit and cards" {
  expect layout_after(team_board, ["RENAMECOLUMN t doing qa", "RENAMECOLUMN t done doing"])
    == "todo 1 2 | qa:3 3 4 | doing 5"
}

test "a column that can't be renamed is told why" {
  expect_refusals(state_after(team_board), [
    ("RENAMECOLUMN t todo", "bad"),
    ("RENAMECOLUMN t todo qa:1", "bad"),
    ("RENAMECOLUMN t todo qa more", "bad"),
    ("RENAMECOLUMN u todo qa", "no_board"),
    ("RENAMECOLUMN t nope todo", "no_column"),
    ("RENAMECOLUMN t nope nope", "no_column"),
    ("RENAMECOLUMN t todo done", "exists"),
    ("RENAMECOLUMN t todo todo", "exists"),
  ])
}

test "a move is stale if its column was added or renamed since, whatever has happened to it" {
  var state = state_after(
    team_board + [
      "RENAMECOLUMN t doing qa",
      "RENAMECOLUMN t qa doing",
      "ADDCOLUMN t qa before=todo",
      "LIMIT t doing 2",
    ]
  )
  for move in ["doing seen=5", "doing seen=6", "qa seen=7"] {
    expect send(edit state, "MOVE t 1 {move}")
      == "ERR stale card=1 column=todo position=0 revision=9"
    expect send(edit state, "MOVE t 4 {move}")
      == "ERR stale card=4 column=doing position=1 revision=9"
  }

  // Neither the cards nor the other columns count as changed.
  expect send(edit state, "MOVE t 4 todo before=2 seen=5")
    == "OK card=4 column=todo position=1 revision=10"
  expect send(edit state, "MOVE t 1 doing seen=7")
    == "OK card=1 column=doing position=1 revision=11"
  expect send(edit state, "MOVE t 2 qa") == "OK card=2 column=qa position=0 revision=12"
}

test "a column goes just before another with its limit and cards, even if it's already there" {
  expect layout_after(team_board, ["MOVECOLUMN t todo before=doing"])
    == "todo 1 2 | doing:3 3 4 | done 5"
  expect layout_after(team_board, ["MOVECOLUMN t todo before=done"])
    == "doing:3 3 4 | todo 1 2 | done 5"

  add = "ADDCOLUMN t qa before=done"
  expect layout_after(team_board, [add, "MOVECOLUMN t qa before=todo"])
    == "qa | todo 1 2 | doing:3 3 4 | done 5"
  expect layout_after(team_board, [add, "MOVECOLUMN t todo before=qa"])
    == "doing:3 3 4 | todo 1 2 | qa | done 5"
}

test "a column that can't be moved is told why" {
  expect_refusals(state_after(team_board), [
    ("MOVECOLUMN t todo", "bad"),
    ("MOVECOLUMN t todo after=doing", "bad"),
    ("MOVECOLUMN t todo before=todo", "bad"),
    ("MOVECOLUMN t done before=done", "bad"),
    ("MOVECOLUMN u nope before=nope", "bad"),
    ("MOVECOLUMN u todo before=done", "no_board"),
    ("MOVECOLUMN t nope before=todo", "no_column"),
    ("MOVECOLUMN t done before=nope", "no_column"),
    ("MOVECOLUMN t done before=todo", "last"),
  ])
}

test "a removed column's cards go to the bottom of another, in their order" {
  expect layout_after(team_board, ["REMOVECOLUMN t doing into=todo"]) == "todo 1 2 3 4 | done 5"
  expect layout_after(team_board, ["REMOVECOLUMN t todo into=done"]) == "doing:3 3 4 | done 5 1 2"
  expect layout_after(team_board, [
    "LIMIT t doing 4",
    "MOVE t 2 todo before=1",
    "REMOVECOLUMN t todo into=doing",
  ]) == "doing:4 3 4 2 1 | done 5"
}

test "an empty column can be removed with or without `into`" {
  into = each("", " into=doing", " into=done")
  expect layout_after(team_board, [
    "ADDCOLUMN t qa before=todo",
    "LIMIT t doing 2",
    "REMOVECOLUMN t qa{into}",
  ]) == "todo 1 2 | doing:2 3 4 | done 5"
}

test "a column that can't be removed is told why" {
  expect_refusals(state_after(team_board + ["LIMIT t done 2", "BLOCK t 3 1"]), [
    ("REMOVECOLUMN t", "bad"),
    ("REMOVECOLUMN t todo doing", "bad"),
    ("REMOVECOLUMN t todo before=doing", "bad"),
    ("REMOVECOLUMN t todo into=todo", "bad"),
    ("REMOVECOLUMN u nope into=nope", "bad"),
    ("REMOVECOLUMN u todo", "no_board"),
    ("REMOVECOLUMN t nope", "no_column"),
    ("REMOVECOLUMN t done into=nope", "no_column"),
    ("REMOVECOLUMN t done into=todo", "last"),
    ("REMOVECOLUMN t done", "last"),
    ("REMOVECOLUMN t todo", "not_empty"),
    ("REMOVECOLUMN t doing into=done", "blocked"),
    ("REMOVECOLUMN t todo into=done", "full"),
    ("REMOVECOLUMN t todo into=doing", "full"),
  ])

  expect_refusals(state_after(["CREATE t todo done:0", "ADD t todo - A"]), [
    ("REMOVECOLUMN t done", "last"),
    ("REMOVECOLUMN t todo", "quota"),
    ("REMOVECOLUMN t todo into=done", "quota"),
  ])
}

test "a card that was carried counts as moved, and no other does" {
  var state = state_after(team_board)
  expect send(edit state, "REMOVECOLUMN t doing into=todo") == "OK revision=6"
  expect send(edit state, "MOVE t 3 done seen=5")
    == "ERR stale card=3 column=todo position=2 revision=6"
  expect send(edit state, "MOVE t 1 todo after=4 before=3 seen=5")
    == "OK card=1 column=todo position=3 revision=7"

  // As a lone neighbor, card 3 is ignored.
  expect send(edit state, "MOVE t 5 todo before=3 seen=5")
    == "OK card=5 column=todo position=0 revision=8"
}

test "a card lands right below `after` if its neighbors were carried together" {
  (merge, seen) = ("REMOVECOLUMN t doing into=todo", each("", " seen=5", " seen=6"))
  expect layout_after(team_board, [merge, "MOVE t 1 todo after=4 before=3{seen}"])
    == "todo 2 3 4 1 | done 5"
  expect layout_after(team_board, [merge, "MOVE t 1 todo after=3 before=4{seen}"])
    == "todo 2 3 1 4 | done 5"
}

test "a drag to a name that has come back is stale" {
  var state = state_after(team_board + ["ADDCOLUMN t qa before=done", "REMOVECOLUMN t qa"])
  expect send(edit state, "MOVE t 1 qa seen=6")
    == "ERR no_column card=1 column=todo position=0 revision=7"
  expect send(edit state, "ADDCOLUMN t qa before=todo") == "OK revision=8"
  expect send(edit state, "MOVE t 1 qa seen=6")
    == "ERR stale card=1 column=todo position=0 revision=8"
  expect send(edit state, "MOVE t 1 qa") == "OK card=1 column=qa position=0 revision=9"
}

test "a column can be finished once its blockers are finished, or go along" {
  var state = state_after(team_board + ["BLOCK t 3 4", "BLOCK t 4 1"])
  expect send(edit state, "REMOVECOLUMN t doing into=done") == "ERR blocked"
  expect_accepted(edit state, ["MOVE t 1 done"])
  expect send(edit state, "REMOVECOLUMN t doing into=done") == "OK revision=9"
  expect layout(state) == "todo 2 | done 5 1 3 4"
  expect send(edit state, "REMOVECOLUMN t todo into=done") == "ERR quota"
}
