// A slow, plain board, written from README.md and NOTES.md. It calls none of the server's code.
import random

const names: List<Text> = ["todo", "doing", "done"]
const labels: List<Text> = ["bug", "ui"]
const done = 2

data Note { title: Text, labels: List<Text>, blockers: List<Int> = [], moved: Int }

pub type Model {
  board: Text,
  columns: List<List<Int>> = [[], [], []],
  limits: List<Int?> = [none, 2, none],
  notes: Map<Int, Note> = Map(),
  added: Int = 0,
  revision: Int = 0,
}

pub fn Model.new(board: Str) -> Model { Model { board } }

// The request that creates its board.
pub fn Model.create(self) -> Text { "CREATE {@board} todo doing:2 done" }

// Makes up a request and carries it out. Returns it, and the reply that it should get.
pub fn Model.step(edit self, edit rng: random.Rng) -> (Text, Text) {
  (id, other) = (@some_card(edit rng), @some_card(edit rng))
  (column, label) = (rng.below(3), labels[rng.below(2)])
  match if @notes.size < 4 { 0 } else { rng.below(20) } {
    0 | 1 => ("ADD {@board} {names[column]} {label} New", @add(column, label))
    2 => ("REMOVE {@board} {id}", @remove(id))
    3 => ("TITLE {@board} {id} For {other}", @change(id, note => { note.title = "For {other}" }))
    4 => ("LABEL {@board} {id} {label}", @change(id, note => { note.labels.push_unique(label) }))
    5 => (
      "UNLABEL {@board} {id} {label}",
      @change(id, note => note.labels.retain(it => it != label)),
    )
    6 => (
      "UNBLOCK {@board} {id} {other}",
      @change(id, note => note.blockers.retain(it => it != other)),
    )
    7 | 8 | 9 => ("BLOCK {@board} {id} {other}", @block(id, other))
    10 => {
      limit: Int? = if rng.below(6) == 0 { none } else { rng.below(7) }
      ("LIMIT {@board} {names[column]} {limit_text(limit)}", @set_limit(column, limit))
    }
    else => {
      var request = "MOVE {@board} {id} {names[column]}"
      after = sometimes(edit rng, edit request, "after", other)
      neighbor = @some_card(edit rng)
      recent = max(@revision - rng.below(4), 0)
      before = sometimes(edit rng, edit request, "before", neighbor)
      seen = sometimes(edit rng, edit request, "seen", recent)
      (request, @move(id, column, after, before, seen))
    }
  }
}

fn sometimes(edit rng: random.Rng, edit request: Text, name: Str, value: Int) -> Int? {
  if rng.below(4) == 0 { return none }
  request.add(" {name}={value}")
  value
}

// It may have been removed, or be yet to come.
fn Model.some_card(self, edit rng: random.Rng) -> Int { 1 + rng.below(@added + 1) }

fn Model.note(self, id: Int) -> Note { @notes.get(id) else panic("no such card") }

fn Model.column_of(self, id: Int) -> Int {
  @columns.find_where(cards => cards.has(id)) else panic("no such card")
}

fn Model.location(self, id: Int) -> Text {
  column = @column_of(id)
  position = @columns[column].find(id) else panic("no such card")
  "card={id} column={names[column]} position={position} revision={@revision}"
}

fn Model.is_full(self, column: Int) -> Bool { @limits[column] == @columns[column].size }

fn Model.ok(edit self) -> Text {
  @revision += 1
  "OK revision={@revision}"
}

fn Model.add(edit self, column: Int, label: Str) -> Text {
  if @is_full(column) { return "ERR full" }
  @added += 1
  @revision += 1
  @notes[@added] = Note { title: "New", labels: [label], moved: @revision }
  @columns[column].push(@added)
  "OK {@location(@added)}"
}

fn Model.remove(edit self, id: Int) -> Text {
  if @notes.swap_remove(id) is none { return "ERR no_card" }
  for edit cards in @columns { cards.retain(it => it != id) }
  for other in @notes.keys() {
    @notes.get_or_insert(other, @note(other)).blockers.retain(it => it != id)
  }

  @ok()
}

fn Model.change(edit self, id: Int, make_edit: fn(edit Note)) -> Text {
  edit note = @notes.get(id) else return "ERR no_card"
  make_edit(edit note)
  @ok()
}

fn Model.set_limit(edit self, column: Int, limit: Int?) -> Text {
  if limit is some(most) and @columns[column].size > most { return "ERR full" }
  @limits[column] = limit
  @ok()
}

fn Model.leads_to(self, id: Int, target: Int) -> Bool {
  id == target or @note(id).blockers.any(blocker => @leads_to(blocker, target))
}

fn Model.block(edit self, id: Int, blocker: Int) -> Text {
  if not @notes.has(id) or not @notes.has(blocker) { return "ERR no_card" }
  if @leads_to(blocker, id) { return "ERR cycle" }
  if @column_of(id) == done and @column_of(blocker) != done { return "ERR blocked" }
  @change(id, note => { note.blockers.push_unique(blocker) })
}

fn Model.refusal(self, id: Int, to: Int, seen: Int?) -> Text? {
  from = @column_of(id)
  if seen is some(revision) and @note(id).moved > revision { return "stale" }
  if from == to { return none }
  if to == done and not @note(id).blockers.all(it => @columns[done].has(it)) { return "blocked" }
  if from == done and @columns[done].any(it => @note(it).blockers.has(id)) { return "needed" }
  if @is_full(to) { "full" } else { none }
}

fn Model.move(edit self, id: Int, to: Int, after: Int?, before: Int?, seen: Int?) -> Text {
  if not @notes.has(id) { return "ERR no_card" }
  if @refusal(id, to, seen) is some(reason) { return "ERR {reason} {@location(id)}" }

  @columns[@column_of(id)].retain(it => it != id)
  @columns[to].insert(@spot(@columns[to], after, before, seen), id)
  moved = @revision + 1
  _ = @change(id, note => { note.moved = moved })
  "OK {@location(id)}"
}

fn Model.spot(self, cards: [Int], after: Int?, before: Int?, seen: Int?) -> Int {
  var upper = cards.find_where(it => it == after), lower = cards.find_where(it => it == before)
  if (upper is none) != (lower is none) and (upper else lower) is some(lone) {
    if @note(cards[lone]).moved > (seen else @revision) {
      upper = none
      lower = none
    }
  }

  if upper is some(i) and lower is some(j) {
    is_disturbed = j < i or @note(cards[i]).moved > (seen else @revision)
    if is_disturbed and @note(cards[j]).moved < @note(cards[i]).moved { return j }
  }

  if upper is some(i) { return i + 1 }
  lower else (if after is none and before is not none { 0 } else { cards.size })
}

// What `Screen.picture` should return for someone who watches this label, or with "" every card.
pub fn Model.picture(self, label: Str) -> List<Text> {
  List.filled_by(3, column => {
    shown = @columns[column].filter(id => label == "" or @note(id).labels.has(label))
    limit = limit_text(@limits[column])
    "{names[column]} {limit}: {shown.map(id => @describe(id)).join("; ")}"
  })
}

fn Model.describe(self, id: Int) -> Text {
  note = @note(id)
  "{id} {listing(note.labels)} {listing(note.blockers.map(it => "{it}"))} {note.title}"
}

fn limit_text(limit: Int?) -> Text {
  if limit is some(most) { "{most}" } else { "-" }
}

fn listing(items: [Text]) -> Text {
  if items.is_empty() { "-" } else { items.join(",") }
}
