// Questions about which cards block which. `done` is the index of the column for finished cards.
import ./card { Card, CardId }

// Whether an unfinished card blocks this one.
pub fn is_waiting(cards: [Frozen<Card>], done: Int, card: Card) -> Bool {
  cards.any(other => other.column != done and card.blockers.has(other.id))
}

// Whether this card blocks a finished one.
pub fn is_needed(cards: [Frozen<Card>], done: Int, id: CardId) -> Bool {
  cards.any(other => other.column == done and other.blockers.has(id))
}

// Whether `start` is `target`, or is blocked by it through any chain of cards.
pub fn depends_on(cards: [Frozen<Card>], start: CardId, target: CardId) -> Bool {
  by_id = Map.of(cards, card => (card.id, card))
  var reached = Set.of([start]), to_visit: List<CardId> = [start]
  while to_visit.pop() is some(id) {
    if id == target { return true }
    card = by_id.get(id) else panic("a blocker is a card on the same board")
    for blocker in card.blockers {
      if reached.add(blocker) { to_visit.push(blocker) }
    }
  }

  false
}
