// Questions about which cards block which. `done` is the index of the column for finished cards.
part blocker_lemmas

import ./card { Card, CardId, has_card, has_unique_ids, max_cards }

// Whether an unfinished card blocks this one.
pub fn is_waiting(cards: [Frozen<Card>], done: Int, card: Card) -> Bool {
  cards.any(other => other.column != done and card.blockers.has(other.id))
}

// Whether an unfinished card outside this column blocks one that's in it.
pub fn is_column_waiting(cards: [Frozen<Card>], done: Int, column: Int) -> Bool {
  outside = cards.filter(card => card.column != column)
  cards.any(card => card.column == column and is_waiting(outside, done, card.value))
}

// Whether this card blocks a finished one.
pub fn is_needed(cards: [Frozen<Card>], done: Int, id: CardId) -> Bool {
  cards.any(other => other.column == done and other.blockers.has(id))
}

// Whether each blocker is one of these cards.
pub spec fn are_on_board(cards: [Frozen<Card>]) -> Bool {
  every card in cards {
    every blocker in card.blockers { has_card(cards, blocker) }
  }
}

// The same in linear time, since it's tested on every board that's read from the disk. It tests the
// size itself, because with a `require` here no claim about the table of boards could be proved.
pub fn are_all_present(cards: [Frozen<Card>]) -> Bool {
  claim result == (cards.size <= max_cards and are_on_board(cards))

  if cards.size > max_cards { return false }
  ids = Set.of(cards.map(card => card.id))
  cards.all(card => card.blockers.all(blocker => ids.has(blocker)))
}

// Whether `start` is `target`, or is blocked by it through any chain of cards.
pub fn depends_on(cards: [Frozen<Card>], start: CardId, target: CardId) -> Bool {
  proved require cards.size <= max_cards, has_unique_ids(cards)
  proved require are_on_board(cards), has_card(cards, start)
  claim never panics
  claim terminates
  claim result == leads_to(cards, start, target)

  by_id = Map.of(cards, card => (card.id, card))
  prove every id: CardId { by_id.has(id) == has_card(cards, id) }
  prove every id, card in by_id { cards.has(card) and card.id == id }
  var reached = Set.of([start]), to_visit: List<CardId> = [start]
  while to_visit.pop() is some(id) {
    decreases count_outside(cards, reached) + to_visit.size
    invariant every next in to_visit { has_card(cards, next) and reached.has(next) }
    invariant reached.has(start)
    invariant every next in reached { leads_to(cards, start, next) }
    invariant to_visit.has(target) or not reached.has(target)
    invariant every each in cards {
      if reached.has(each.id) and not to_visit.has(each.id) {
        every blocker in each.blockers { reached.has(blocker) }
      }
    }

    if id == target { return true }
    card = by_id.get(id) else panic("a blocker is a card on the same board")
    spec work_left = count_outside(cards, reached) + to_visit.size
    for at, blocker in card.blockers {
      invariant count_outside(cards, reached) + to_visit.size <= work_left
      invariant every next in to_visit { has_card(cards, next) and reached.has(next) }
      invariant reached.has(start) and reached.has(id)
      invariant every next in reached { leads_to(cards, start, next) }
      invariant to_visit.has(target) or not reached.has(target)
      invariant every i in 0..at { reached.has(card.blockers[i]) }
      invariant every each in cards {
        if reached.has(each.id) and not to_visit.has(each.id) and each.id != id {
          every other in each.blockers { reached.has(other) }
        }
      }

      spec earlier = reached
      if reached.add(blocker) { to_visit.push(blocker) }
      proof fewer_outside(cards, earlier, reached, blocker)
    }
  }

  prove is_closed(cards, reached)
  false
}

// ## Terms for claims

// Whether `blocker` directly blocks the card `id`.
pub spec fn blocks(cards: [Frozen<Card>], blocker: CardId, id: CardId) -> Bool {
  any card in cards { card.id == id and card.blockers.has(blocker) }
}

spec fn count_outside(cards: [Frozen<Card>], group: Set<CardId>) -> Int {
  cards.count(card => not group.has(card.id))
}

// Whether a group has all the blockers of its members.
spec fn is_closed(cards: [Frozen<Card>], group: Set<CardId>) -> Bool {
  every card in cards {
    if group.has(card.id) {
      every blocker in card.blockers { group.has(blocker) }
    }
  }
}

// Whether gathering `start`, its blockers, their blockers and so on has to take in `target`.
pub spec fn leads_to(cards: [Frozen<Card>], start: CardId, target: CardId) -> Bool {
  every group: Set<CardId> {
    if group.has(start) and is_closed(cards, group) { group.has(target) }
  }
}

// Whether each card of a group is blocked by a card of that group, so that none can be finished
// first. The cards of a cycle are such a group.
spec fn is_stuck(cards: [Frozen<Card>], group: [CardId]) -> Bool {
  group.size > 0 and every id in group {
    any blocker in group { blocks(cards, blocker, id) }
  }
}

pub spec fn have_no_cycle(cards: [Frozen<Card>]) -> Bool {
  every group: [CardId] { not is_stuck(cards, group) }
}
