// Questions about which cards block which. `done` is the index of the column for finished cards.
import ./card { Card, CardId, has_card, max_cards }

// Whether an unfinished card blocks this one.
pub fn is_waiting(cards: [Frozen<Card>], done: Int, card: Card) -> Bool {
  cards.any(other => other.column != done and card.blockers.has(other.id))
}

// Whether this card blocks a finished one.
pub fn is_needed(cards: [Frozen<Card>], done: Int, id: CardId) -> Bool {
  cards.any(other => other.column == done and other.blockers.has(id))
}

// Whether each blocker is one of these cards.
pub spec fn are_on_board(cards: [Frozen<Card>]) -> Bool {
  every card in cards {
    every blocker in card.blockers { has_card(cards, blocker) }
  }
}

// The same in linear time, since it's tested on every board that's read from the disk.
pub fn are_all_present(cards: [Frozen<Card>]) -> Bool {
  require cards.size <= max_cards
  claim result == are_on_board(cards)

  ids = Set.of(cards.map(card => card.id))
  cards.all(card => card.blockers.all(blocker => ids.has(blocker)))
}

// Whether `start` is `target`, or is blocked by it through any chain of cards.
pub fn depends_on(cards: [Frozen<Card>], start: CardId, target: CardId) -> Bool {
  proved require cards.size <= max_cards, are_on_board(cards), has_card(cards, start)
  claim never panics

  by_id = Map.of(cards, card => (card.id, card))
  prove every id: CardId { by_id.has(id) == has_card(cards, id) }
  prove every id, card in by_id { cards.has(card) and card.id == id }
  var reached = Set.of([start]), to_visit: List<CardId> = [start]
  while to_visit.pop() is some(id) {
    invariant every next in to_visit { has_card(cards, next) }

    if id == target { return true }
    card = by_id.get(id) else panic("a blocker is a card on the same board")
    for blocker in card.blockers {
      invariant every next in to_visit { has_card(cards, next) }

      if reached.add(blocker) { to_visit.push(blocker) }
    }
  }

  false
}
