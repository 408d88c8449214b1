// Lemmas that tie an index among all of a board's cards to a position in one column.
part of placement

proof fn position_of_index(cards: [Frozen<Card>], column: Int, at: Int) {
  require 0 <= at < cards.size, cards[at].column == column

  spec above = in_column(cards[..at], column)
  claim in_column(cards[..at + 1], column) == above + [cards[at]]
  claim in_column(cards, column) == above + [cards[at]] + in_column(cards[at + 1..], column)
}

proof fn neighbor_position(cards: [Frozen<Card>], column: Int, id: CardId?) {
  require has_unique_ids(cards)

  spec stack = in_column(cards, column)
  claim if cards.find_where(card => card.id == id and card.column == column) is some(at) {
    spec position = in_column(cards[..at], column).size
    position_in(stack, id) == position
      and stack[position] == cards[at]
      and in_column(cards[..at + 1], column).size == position + 1
  } else {
    position_in(stack, id) is none
  }

  if cards.find_where(card => card.id == id and card.column == column) is some(at) {
    position_of_index(cards, column, at)
  }
}
