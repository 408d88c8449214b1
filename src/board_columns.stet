// Adds, renames, moves and removes a board's columns. The last one always stays last.
part of board

// Adds an empty column just before another.
pub fn Board.add_column(edit self, column: Column, before: Name) {
  at = @column_named(before)
  if @has_column(column.name) { fail Refusal.exists }
  if @columns.size >= max_columns { fail Refusal.quota }

  @revision += 1
  @column_changes += 1
  @columns.insert(at, Column { ..column, named_at: @revision })
  renumber_columns(edit @cards, index => after_inserting(index, at))
}

pub fn Board.rename_column(edit self, name: Name, new_name: Name) {
  at = @column_named(name)
  if @has_column(new_name) { fail Refusal.exists }

  @revision += 1
  @column_changes += 1
  @columns[at].name = new_name
  @columns[at].named_at = @revision
}

// Puts a column just before another, with its limit and cards.
pub fn Board.move_column(edit self, name: Name, before: Name) {
  if name == before { fail Refusal.bad }
  (from, next) = (@column_named(name), @column_named(before))
  if from == @done() { fail Refusal.last }

  to = after_removing(next, from)
  @revision += 1
  @column_changes += 1
  moved = @columns.remove(from)
  @columns.insert(to, moved)
  renumber_columns(edit @cards, index => {
    if index == from { to } else { after_inserting(after_removing(index, from), to) }
  })
}

fn Board.has_column(self, name: Name) -> Bool { @columns.any(column => column.name == name) }

// ## Keeping cards in their columns

// A card holds its column's index, so it has to follow when that changes.
fn renumber_columns(edit cards: Cards, new_index: fn(Size) -> Size) {
  for edit card in cards {
    column = new_index(card.column)
    if column != card.column {
      card.edit_value(it => { it.column = column })
    }
  }
}

fn after_inserting(index: Size, inserted: Size) -> Size {
  if index < inserted { index } else { index + 1 }
}

fn after_removing(index: Size, removed: Size) -> Size {
  if index > removed { index - 1 } else { index }
}
