// A slow, plain board, written from README.md and NOTES.md. It calls none of the server's code.
import random

const names: List<Text> = ["todo", "doing", "done", "qa", "live"]
const labels: List<Text> = ["bug", "ui"]

data Note { title: Text, labels: List<Text>, blockers: List<Int> = [], moved: Int }
data Lane { name: Text, limit: Int? = none, cards: List<Int> = [], named: Int = 0 }

pub type Model {
  board: Text,
  columns: List<Lane> = [
    Lane { name: "todo" },
    Lane { name: "doing", limit: 2 },
    Lane { name: "done" },
  ],
  notes: Map<Int, Note> = Map(),
  added: Int = 0,
  revision: Int = 0,
}

pub fn Model.new(board: Str) -> Model { Model { board } }

// The request that creates its board.
pub fn Model.create(self) -> Text { "CREATE {@board} todo doing:2 done" }

// Makes up a request and carries it out. Returns it, and the reply that it should get.
pub fn Model.step(edit self, edit rng: random.Rng) -> (Text, Text) {
  (id, other) = (@some_card(edit rng), @some_card(edit rng))
  (column, label) = (@some_column(edit rng), labels[rng.below(2)])
  match if @notes.size < 4 { 0 } else { rng.below(30) } {
    0 | 1 => ("ADD {@board} {column} {label} New", @add(column, label))
    2 => ("REMOVE {@board} {id}", @remove(id))
    3 => ("TITLE {@board} {id} For {other}", @change(id, note => { note.title = "For {other}" }))
    4 => ("LABEL {@board} {id} {label}", @change(id, note => { note.labels.push_unique(label) }))
    5 => (
      "UNLABEL {@board} {id} {label}",
      @change(id, note => note.labels.retain(it => it != label)),
    )
    6 => (
      "UNBLOCK {@board} {id} {other}",
      @change(id, note => note.blockers.retain(it => it != other)),
    )
    7 | 8 | 9 => ("BLOCK {@board} {id} {other}", @block(id, other))
    10 => {
      limit: Int? = if rng.below(6) == 0 { none } else { rng.below(7) }
      ("LIMIT {@board} {column} {limit_text(limit)}", @set_limit(column, limit))
    }
    11..=15 => @change_columns(edit rng, column)
    16..=20 => {
      var request = "SWAP {@board} {id} {other}"
      recent_or_next = max(@revision + 1 - rng.below(6), 0)
      seen = sometimes(edit rng, edit request, "seen", recent_or_next)
      (request, @swap(id, other, seen))
    }
    else => {
      var request = "MOVE {@board} {id} {column}"
      after = sometimes(edit rng, edit request, "after", other)
      neighbor = @some_card(edit rng)
      recent = max(@revision - rng.below(4), 0)
      before = sometimes(edit rng, edit request, "before", neighbor)
      seen = sometimes(edit rng, edit request, "seen", recent)
      (request, @move(id, column, after, before, seen))
    }
  }
}

fn Model.change_columns(edit self, edit rng: random.Rng, column: Str) -> (Text, Text) {
  (other, name) = (@some_column(edit rng), names[rng.below(names.size)])
  match rng.below(8) {
    0 | 1 => {
      limit: Int? = if rng.below(2) == 0 { none } else { rng.below(5) }
      suffix = if limit is some(most) { ":{most}" } else { "" }
      ("ADDCOLUMN {@board} {name}{suffix} before={other}", @add_column(name, limit, other))
    }
    2 | 3 => ("RENAMECOLUMN {@board} {column} {name}", @rename_column(column, name))
    4 => ("MOVECOLUMN {@board} {column} before={other}", @move_column(column, other))
    5 => ("REMOVECOLUMN {@board} {column}", @remove_column(column, none))
    else => ("REMOVECOLUMN {@board} {column} into={other}", @remove_column(column, other))
  }
}

fn sometimes(edit rng: random.Rng, edit request: Text, name: Str, value: Int) -> Int? {
  if rng.below(4) == 0 { return none }
  request.add(" {name}={value}")
  value
}

// It may have been removed, or be yet to come.
fn Model.some_card(self, edit rng: random.Rng) -> Int { 1 + rng.below(@added + 1) }

// Now and then, it's a name that the board may not have.
fn Model.some_column(self, edit rng: random.Rng) -> Text {
  if rng.below(12) == 0 {
    names[rng.below(names.size)]
  } else {
    @columns[rng.below(@columns.size)].name
  }
}

fn Model.find(self, name: Str) -> Int? { @columns.find_where(lane => lane.name == name) }

fn Model.done(self) -> Int { @columns.size - 1 }

fn Model.note(self, id: Int) -> Note { @notes.get(id) else panic("no such card") }

fn Model.column_of(self, id: Int) -> Int {
  @columns.find_where(lane => lane.cards.has(id)) else panic("no such card")
}

fn Model.location(self, id: Int) -> Text {
  lane = @columns[@column_of(id)]
  position = lane.cards.find(id) else panic("no such card")
  "card={id} column={lane.name} position={position} revision={@revision}"
}

fn Model.is_full(self, column: Int) -> Bool {
  @columns[column].limit == @columns[column].cards.size
}

fn Model.ok(edit self) -> Text {
  @revision += 1
  "OK revision={@revision}"
}

fn Model.add(edit self, name: Str, label: Str) -> Text {
  column = @find(name) else return "ERR no_column"
  if @is_full(column) { return "ERR full" }
  @added += 1
  @revision += 1
  @notes[@added] = Note { title: "New", labels: [label], moved: @revision }
  @columns[column].cards.push(@added)
  "OK {@location(@added)}"
}

fn Model.remove(edit self, id: Int) -> Text {
  if @notes.swap_remove(id) is none { return "ERR no_card" }
  for edit lane in @columns { lane.cards.retain(it => it != id) }
  for other in @notes.keys() {
    @notes.get_or_insert(other, @note(other)).blockers.retain(it => it != id)
  }

  @ok()
}

fn Model.change(edit self, id: Int, make_edit: fn(edit Note)) -> Text {
  edit note = @notes.get(id) else return "ERR no_card"
  make_edit(edit note)
  @ok()
}

fn Model.set_limit(edit self, name: Str, limit: Int?) -> Text {
  column = @find(name) else return "ERR no_column"
  if limit is some(most) and @columns[column].cards.size > most { return "ERR full" }
  @columns[column].limit = limit
  @ok()
}

// There are too few names to reach 32 columns.
fn Model.add_column(edit self, name: Str, limit: Int?, before: Str) -> Text {
  at = @find(before) else return "ERR no_column"
  if @find(name) is not none { return "ERR exists" }
  @columns.insert(at, Lane { name, limit, named: @revision + 1 })
  @ok()
}

fn Model.rename_column(edit self, name: Str, new_name: Str) -> Text {
  at = @find(name) else return "ERR no_column"
  if @find(new_name) is not none { return "ERR exists" }
  @columns[at] = Lane { ..@columns[at], name: new_name, named: @revision + 1 }
  @ok()
}

fn Model.move_column(edit self, name: Str, before: Str) -> Text {
  if name == before { return "ERR bad" }
  from = @find(name) else return "ERR no_column"
  if @find(before) is none { return "ERR no_column" }
  if from == @done() { return "ERR last" }
  lane = @columns.remove(from)
  @columns.insert(@find(before) else panic("no such column"), lane)
  @ok()
}

fn Model.remove_column(edit self, name: Str, into: Str?) -> Text {
  if into == name { return "ERR bad" }
  from = @find(name) else return "ERR no_column"
  to = @find(into else name) else return "ERR no_column"
  if from == @done() { return "ERR last" }
  if @columns.size == 2 { return "ERR quota" }

  carried = @columns[from].cards
  if into is none and not carried.is_empty() { return "ERR not_empty" }
  merged = @columns[to].cards + carried
  if to == @done() and merged.any(id => @note(id).blockers.any(it => not merged.has(it))) {
    return "ERR blocked"
  }

  if @columns[to].limit is some(most) and merged.size > most { return "ERR full" }
  for id in carried { @notes[id] = Note { ..@note(id), moved: @revision + 1 } }
  @columns[to].cards = merged
  _ = @columns.remove(from)
  @ok()
}

fn Model.leads_to(self, id: Int, target: Int) -> Bool {
  id == target or @note(id).blockers.any(blocker => @leads_to(blocker, target))
}

fn Model.block(edit self, id: Int, blocker: Int) -> Text {
  if not @notes.has(id) or not @notes.has(blocker) { return "ERR no_card" }
  if @leads_to(blocker, id) { return "ERR cycle" }
  if @column_of(id) == @done() and @column_of(blocker) != @done() { return "ERR blocked" }
  @change(id, note => { note.blockers.push_unique(blocker) })
}

fn Model.refusal(self, id: Int, to: Int, seen: Int?) -> Text? {
  (from, done) = (@column_of(id), @done())
  if seen is some(revision) and @note(id).moved > revision { return "stale" }
  if seen is some(revision) and @columns[to].named > revision { return "stale" }
  if from == to { return none }
  if to == done and not @note(id).blockers.all(it => @columns[done].cards.has(it)) {
    return "blocked"
  }

  if from == done and @columns[done].cards.any(it => @note(it).blockers.has(id)) { return "needed" }
  if @is_full(to) { "full" } else { none }
}

fn Model.move(edit self, id: Int, name: Str, after: Int?, before: Int?, seen: Int?) -> Text {
  if not @notes.has(id) { return "ERR no_card" }
  to = @find(name) else return "ERR no_column {@location(id)}"
  if @refusal(id, to, seen) is some(reason) { return "ERR {reason} {@location(id)}" }

  @columns[@column_of(id)].cards.retain(it => it != id)
  @columns[to].cards.insert(@spot(@columns[to].cards, after, before, seen), id)
  moved = @revision + 1
  _ = @change(id, note => { note.moved = moved })
  "OK {@location(id)}"
}

fn Model.spot(self, cards: [Int], after: Int?, before: Int?, seen: Int?) -> Int {
  var upper = cards.find_where(it => it == after), lower = cards.find_where(it => it == before)
  if (upper is none) != (lower is none) and (upper else lower) is some(lone) {
    if @note(cards[lone]).moved > (seen else @revision) {
      upper = none
      lower = none
    }
  }

  if upper is some(i) and lower is some(j) {
    is_disturbed = j < i or @note(cards[i]).moved > (seen else @revision)
    if is_disturbed and @note(cards[j]).moved < @note(cards[i]).moved { return j }
  }

  if upper is some(i) { return i + 1 }
  lower else (if after is none and before is not none { 0 } else { cards.size })
}

// Tries it on a copy, and keeps that if every finished card's blockers are finished.
fn Model.swap(edit self, id: Int, other: Int, seen: Int?) -> Text {
  if id == other { return "ERR bad" }
  if not @notes.has(id) or not @notes.has(other) { return "ERR no_card" }
  if seen is some(revision)
      and (revision > @revision or [id, other].any(it => @note(it).moved > revision)) {
    return "ERR stale {@location(id)}"
  }

  traded = @columns.map(lane => Lane {
    ..lane,
    cards: lane.cards.map(it => if it == id { other } else if it == other { id } else { it }),
  })

  finished = traded[@done()].cards
  too_early = finished.filter(card => not @note(card).blockers.all(it => finished.has(it)))
  if too_early.has(id) or too_early.has(other) { return "ERR blocked {@location(id)}" }
  if not too_early.is_empty() { return "ERR needed {@location(id)}" }

  @columns = traded
  @revision += 1
  for card in [id, other] { @notes[card] = Note { ..@note(card), moved: @revision } }
  "OK {@location(id)}"
}

// What `Screen.picture` should return for someone who watches this label, or with "" every card.
pub fn Model.picture(self, label: Str) -> List<Text> {
  @columns.map(lane => {
    shown = lane.cards.filter(id => label == "" or @note(id).labels.has(label))
    "{lane.name} {limit_text(lane.limit)}: {shown.map(id => @describe(id)).join("; ")}"
  })
}

fn Model.describe(self, id: Int) -> Text {
  note = @note(id)
  "{id} {listing(note.labels)} {listing(note.blockers.map(it => "{it}"))} {note.title}"
}

fn limit_text(limit: Int?) -> Text {
  if limit is some(most) { "{most}" } else { "-" }
}

fn listing(items: [Text]) -> Text {
  if items.is_empty() { "-" } else { items.join(",") }
}
