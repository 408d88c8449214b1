// Lemmas for the proofs that a swap or a change of columns keeps a board's rules.
part of board

spec fn count_in(cards: [Frozen<Card>], column: Int) -> Int {
  cards.count(card => card.column == column)
}

spec fn after_carrying(card: Card, from: Size, to: Size, revision: Int) -> Card {
  if card.column == from { Card { ..card, column: to, placed_at: revision } } else { card }
}

proof fn all_but_one_column(columns: [Column], at: Int) {
  require has_unique_names(columns), 0 <= at < columns.size
  claim all_columns_but(columns, columns[at].name) == columns[..at] + columns[at + 1..]
}

// The cards have the same numbers and blockers, in any order.
proof fn same_links_keep_rules(was: [Frozen<Card>], now: [Frozen<Card>]) {
  require every card in was { has_card(now, card.id) }
  require every card in now {
    any other in was { other.id == card.id and other.blockers == card.blockers }
  }

  claim if blockers.are_on_board(was) { blockers.are_on_board(now) }
  claim if blockers.have_no_cycle(was) { blockers.have_no_cycle(now) }
}

// The same, for cards that are also in the same order.
proof fn same_cards_keep_rules(was: [Frozen<Card>], now: [Frozen<Card>]) {
  require now.size == was.size
  require every at, card in was { now[at].id == card.id and now[at].blockers == card.blockers }
  claim every id: CardId { has_card(now, id) == has_card(was, id) }
  claim if blockers.are_on_board(was) { blockers.are_on_board(now) }
  claim if blockers.have_no_cycle(was) { blockers.have_no_cycle(now) }
}

// The column at index `from` among the cards `was` is the one at `to` among `now`.
proof fn same_height(was: [Frozen<Card>], from: Int, now: [Frozen<Card>], to: Int) {
  require now.size == was.size
  require every at, card in was { (card.column == from) == (now[at].column == to) }
  decreases was.size
  claim now.count(card => card.column == to) == was.count(card => card.column == from)

  if was.size > 0 {
    same_height(was[..was.size - 1], from, now[..now.size - 1], to)
  }
}

// Each place in the list keeps its column, whichever card is now there.
proof fn same_columns_keep_positions(was: [Frozen<Card>], now: [Frozen<Card>]) {
  require now.size == was.size
  require every at, card in was { now[at].column == card.column }
  claim every column: Int { count_in(now, column) == count_in(was, column) }

  claim every at, card in was {
    count_in(now[..at], card.column) == count_in(was[..at], card.column)
  }
}
