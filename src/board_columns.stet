// Adds, renames, moves and removes a board's columns. The last one always stays last.
part of board

// Adds an empty column just before another.
pub fn Board.add_column(edit self, column: Column, before: Name) {
  claim succeeds == (old self).allows_add_column(column.name, before)
  claim if succeeds { @column_changes == old @column_changes + 1 }
  claim @has_cards_of(old self)
  claim if succeeds {
    spec next = (old self).column_named(before)
    @columns
      == (old @columns)[..next]
        + [Column { ..column, named_at: @revision }]
        + (old @columns)[next..]
  }

  at = @column_named(before)
  if @has_column(column.name) { fail Refusal.exists }
  if @columns.size >= max_columns { fail Refusal.quota }

  @revision += 1
  @column_changes += 1
  @columns.insert(at, Column { ..column, named_at: @revision })
  renumber_columns(edit @cards, index => after_inserting(index, at))
}

pub fn Board.rename_column(edit self, name: Name, new_name: Name) {
  claim succeeds == (old self).allows_rename_column(name, new_name)
  claim if succeeds { @column_changes == old @column_changes + 1 }
  claim @cards == old @cards
  claim if succeeds {
    @columns.size == old @columns.size and every at, was in old @columns {
      @columns[at]
        == if was.name == name {
          Column { ..was, name: new_name, named_at: @revision }
        } else {
          was
        }
    }
  }

  at = @column_named(name)
  if @has_column(new_name) { fail Refusal.exists }

  @revision += 1
  @column_changes += 1
  @columns[at].name = new_name
  @columns[at].named_at = @revision
}

// Puts a column just before another, with its limit and cards.
pub fn Board.move_column(edit self, name: Name, before: Name) {
  claim succeeds == (old self).allows_move_column(name, before)
  claim if succeeds { @column_changes == old @column_changes + 1 }
  claim @has_cards_of(old self)

  // It's just before the other one, and the rest keep their order.
  claim all_columns_but(@columns, name) == all_columns_but(old @columns, name)
  claim if succeeds {
    spec at = @column_named(name)
    (old @columns).has(@columns[at]) and @columns.get(at + 1)?.name == before
  }

  if name == before { fail Refusal.bad }
  (from, next) = (@column_named(name), @column_named(before))
  if from == @done() { fail Refusal.last }

  to = after_removing(next, from)
  @revision += 1
  @column_changes += 1
  moved = @columns.remove(from)
  @columns.insert(to, moved)
  proof all_but_one_column(old @columns, from)
  proof all_but_one_column(@columns, to)

  // Taking it out of its new place leaves the same columns as taking it out of its old one.
  prove @columns[..to] + @columns[to + 1..] == (old @columns)[..from] + (old @columns)[from + 1..]
  renumber_columns(edit @cards, index => {
    if index == from { to } else { after_inserting(after_removing(index, from), to) }
  })

  proof same_cards_keep_rules(old @cards, @cards)
}

// Removes a column. Its cards, if it has any, all go to the bottom of `into`.
pub fn Board.remove_column(edit self, name: Name, into: Name?) {
  claim succeeds == (old self).allows_remove_column(name, into)
  claim if succeeds { @column_changes == old @column_changes + 1 }
  claim if succeeds { @columns == all_columns_but(old @columns, name) }

  // **Merging.** The other columns' cards stay as they were. This one's follow them, in their
  // order, and count as moved.
  claim if succeeds {
    spec removed = (old self).column_named(name)
    spec staying = (old @cards).filter(card => card.column != removed)
    spec carried = in_column(old @cards, removed)
    @cards.size == staying.size + carried.size
      and (every at, was in staying { @is_undisturbed(@cards[at], old self, was) })
      and every at, was in carried {
        spec now = @cards[staying.size + at]
        @columns[now.column].name == into
          and now.value == Card { ..was.value, column: now.column, placed_at: @revision }
      }
  }

  // No card is lost or copied.
  claim @cards.size == old @cards.size and every was in old @cards { has_card(@cards, was.id) }

  if name == into { fail Refusal.bad }
  from = @column_named(name)
  to: Size? = if into is some(other) { @column_named(other) } else { none }
  if @refusal_to_remove(from, to) is some(reason) { fail reason }

  @revision += 1
  @column_changes += 1
  if to is some(column) { carry_cards(edit @cards, from, column, @revision) }
  spec merged = @cards
  prove every card in merged { card.column != from and card.column < @columns.size }
  proof same_links_keep_rules(old @cards, merged)
  proof all_but_one_column(@columns, from)
  _ = @columns.remove(from)
  renumber_columns(edit @cards, index => after_removing(index, from))
  proof same_cards_keep_rules(merged, @cards)
  prove every index in 0..@columns.size {
    count_in(@cards, index) == count_in(merged, after_inserting(index, from))
  } by {
    same_height(merged, after_inserting(index, from), @cards, index)
  }
}

fn Board.refusal_to_remove(self, from: Size, into: Size?) -> Refusal? {
  proved require from < @columns.size, if into is some(to) { to < @columns.size and to != from }
  claim (result is none)
    == (@columns.size > 2
      and from < @columns.size - 1
      and if into is some(to) { @may_merge(from, to) } else { @height(from) == 0 })

  if from == @done() { return :last }
  if @columns.size <= 2 { return :quota }

  leaving = @card_count(from)
  to = into else return if leaving > 0 { :not_empty } else { none }
  if to == @done() and blockers.is_column_waiting(@cards, @done(), from) { return :blocked }
  if @columns[to].limit is some(limit) and @card_count(to) + leaving > limit { :full } else { none }
}

fn Board.has_column(self, name: Name) -> Bool { @columns.any(column => column.name == name) }

// ## Keeping cards in their columns

// Moves all of one column's cards to the bottom of another, in their order.
fn carry_cards(edit cards: Cards, from: Size, to: Size, revision: Int) {
  proved require from != to, has_unique_ids(cards)
  spec staying = (old cards).filter(card => card.column != from)
  spec leaving = in_column(old cards, from)
  claim cards.size == old cards.size and cards.size == staying.size + leaving.size
  claim every at, was in staying { cards[at] == was }
  claim every at, was in leaving {
    cards[staying.size + at].value == Card { ..was.value, column: to, placed_at: revision }
  }

  claim has_unique_ids(cards)
  claim every card in cards {
    any was in old cards { card.value == after_carrying(was.value, from, to, revision) }
  }

  claim every was in old cards { has_card(cards, was.id) }
  claim every column: Int {
    count_in(cards, column)
      == if column == from {
        0
      } else {
        count_in(old cards, column) + if column == to { leaving.size } else { 0 }
      }
  }

  carried = cards
    .filter(card => card.column == from)
    .map(card => Frozen.of(Card { ..card.value, column: to, placed_at: revision }))
  cards.retain(card => card.column != from)
  cards.append(carried)
}

// A card holds its column's index, so it has to follow when that changes.
fn renumber_columns(edit cards: Cards, new_index: fn(Size) -> Size) {
  claim cards.size == old cards.size and every at, was in old cards {
    cards[at].value == Card { ..was.value, column: new_index(was.column) }
  }

  for next, edit card in cards {
    invariant cards.size == old cards.size and every at, was in old cards {
      cards[at].value
        == if at < next { Card { ..was.value, column: new_index(was.column) } } else { was.value }
    }

    column = new_index(card.column)
    if column != card.column {
      card.edit_value(it => { it.column = column })
    }
  }
}

fn after_inserting(index: Size, inserted: Size) -> Size {
  if index < inserted { index } else { index + 1 }
}

fn after_removing(index: Size, removed: Size) -> Size {
  if index > removed { index - 1 } else { index }
}

// ## Terms for claims

spec fn all_columns_but(columns: [Column], name: Name) -> [Column] {
  columns.filter(column => column.name != name)
}

// Whether it has just the earlier board's cards, in their order, and none has been disturbed.
spec fn Board.has_cards_of(self, earlier: Board) -> Bool {
  @cards.size == earlier.cards.size
    and every at, was in earlier.cards { @is_undisturbed(@cards[at], earlier, was) }
}

// Whether a card is as it was on the earlier board. It's in the same column, whatever that one's
// index is now, and it hasn't been finished, reopened or marked as moved.
spec fn Board.is_undisturbed(self, card: Frozen<Card>, earlier: Board, was: Frozen<Card>) -> Bool {
  card.value == Card { ..was.value, column: card.column }
    and @columns.get(card.column) == earlier.columns.get(was.column)
    and (card.column == @columns.size - 1) == (was.column == earlier.columns.size - 1)
}
