// Lemmas for the proof that an update gives a viewer the current view.
part of view

spec fn among(cards: [Frozen<Card>], ids: Set<CardId>) -> [Frozen<Card>] {
  cards.filter(card => ids.has(card.id))
}

proof fn among_one_more(cards: [Frozen<Card>], ids: Set<CardId>, more: Set<CardId>, at: Int) {
  require has_unique_ids(cards), 0 <= at < cards.size
  require every i in at..cards.size { not ids.has(cards[i].id) }
  require every id: CardId { more.has(id) == (ids.has(id) or id == cards[at].id) }
  claim among(cards, more) == among(cards, ids) + [cards[at]]

  filter_none(cards[at + 1..], card => more.has(card.id))
  filter_same(cards[..at], card => more.has(card.id), card => ids.has(card.id))
}

proof fn leaves_still_cards(
  cards: [Frozen<Card>],
  still: Set<CardId>,
  update: Update,
  column: Int,
) {
  require every card in cards { names(update, card.id) != still.has(card.id) }
  claim take_out(in_column(cards, column), update) == in_column(among(cards, still), column)
}
