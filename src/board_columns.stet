// Adds, renames, moves and removes a board's columns. The last one always stays last.
part of board

// Adds an empty column just before another.
pub fn Board.add_column(edit self, column: Column, before: Name) {
  at = @column_named(before)
  if @has_column(column.name) { fail Refusal.exists }
  if @columns.size >= max_columns { fail Refusal.quota }

  @revision += 1
  @column_changes += 1
  @columns.insert(at, Column { ..column, named_at: @revision })
  renumber_columns(edit @cards, index => after_inserting(index, at))
}

pub fn Board.rename_column(edit self, name: Name, new_name: Name) {
  at = @column_named(name)
  if @has_column(new_name) { fail Refusal.exists }

  @revision += 1
  @column_changes += 1
  @columns[at].name = new_name
  @columns[at].named_at = @revision
}

// Puts a column just before another, with its limit and cards.
pub fn Board.move_column(edit self, name: Name, before: Name) {
  if name == before { fail Refusal.bad }
  (from, next) = (@column_named(name), @column_named(before))
  if from == @done() { fail Refusal.last }

  to = after_removing(next, from)
  @revision += 1
  @column_changes += 1
  moved = @columns.remove(from)
  @columns.insert(to, moved)
  renumber_columns(edit @cards, index => {
    if index == from { to } else { after_inserting(after_removing(index, from), to) }
  })
}

// Removes a column. Its cards, if it has any, all go to the bottom of `into`.
pub fn Board.remove_column(edit self, name: Name, into: Name?) {
  if name == into { fail Refusal.bad }
  from = @column_named(name)
  to: Size? = if into is some(other) { @column_named(other) } else { none }
  if @refusal_to_remove(from, to) is some(reason) { fail reason }

  @revision += 1
  @column_changes += 1
  if to is some(column) { carry_cards(edit @cards, from, column, @revision) }
  _ = @columns.remove(from)
  renumber_columns(edit @cards, index => after_removing(index, from))
}

fn Board.refusal_to_remove(self, from: Size, into: Size?) -> Refusal? {
  if from == @done() { return :last }
  if @columns.size <= 2 { return :quota }

  leaving = @cards.count(card => card.column == from)
  to = into else return if leaving > 0 { :not_empty } else { none }
  if to == @done() and blockers.is_column_waiting(@cards, @done(), from) { return :blocked }

  staying = @cards.count(card => card.column == to)
  if @columns[to].limit is some(limit) and staying + leaving > limit { :full } else { none }
}

fn Board.has_column(self, name: Name) -> Bool { @columns.any(column => column.name == name) }

// ## Keeping cards in their columns

// Moves all of one column's cards to the bottom of another, in their order.
fn carry_cards(edit cards: Cards, from: Size, to: Size, revision: Int) {
  carried = cards
    .filter(card => card.column == from)
    .map(card => Frozen.of(Card { ..card.value, column: to, placed_at: revision }))
  cards.retain(card => card.column != from)
  cards.append(carried)
}

// A card holds its column's index, so it has to follow when that changes.
fn renumber_columns(edit cards: Cards, new_index: fn(Size) -> Size) {
  for edit card in cards {
    column = new_index(card.column)
    if column != card.column {
      card.edit_value(it => { it.column = column })
    }
  }
}

fn after_inserting(index: Size, inserted: Size) -> Size {
  if index < inserted { index } else { index + 1 }
}

fn after_removing(index: Size, removed: Size) -> Size {
  if index > removed { index - 1 } else { index }
}
