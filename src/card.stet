// A card, and the lists that cards are kept in.
import ./words { Name, Title }

pub const max_cards = 2_000  // On one board.

// A board numbers its cards from 1, and never uses a number twice.
pub type CardId = distinct Int

pub data Card {
  id: CardId,
  column: Size,  // An index into its board's columns.
  title: Title,
  labels: List<Name>,
  blockers: List<CardId> = [],  // The cards that have to be finished before this one.
  placed_at: Int,               // The revision of its board that added it or last moved it.
}

pub fn Card.drop_blocker(edit self, id: CardId) { @blockers.retain(blocker => blocker != id) }

// Cards of any columns. Those that share a column are listed from its top to its bottom. Views
// share their cards with a version of the board, but each version that's saved gets copies of its
// own.
pub type Cards = List<Frozen<Card>>

// ## Terms and lemmas for claims

pub spec fn has_unique_ids(cards: [Frozen<Card>]) -> Bool {
  every i in 0..cards.size {
    every j in 0..i { cards[i].id != cards[j].id }
  }
}

pub spec fn has_card(cards: [Frozen<Card>], id: CardId) -> Bool {
  any card in cards { card.id == id }
}

// Whether both cards are in this column, with `upper` anywhere above `lower`.
pub spec fn is_above(cards: [Frozen<Card>], column: Int, upper: CardId?, lower: CardId?) -> Bool {
  any j in 0..cards.size {
    any i in 0..j {
      is_at(cards, i, column, upper) and is_at(cards, j, column, lower)
    }
  }
}

pub spec fn is_at(cards: [Frozen<Card>], at: Int, column: Int, id: CardId?) -> Bool {
  0 <= at < cards.size and cards[at].id == id and cards[at].column == column
}

pub spec fn is_at_top(cards: [Frozen<Card>], id: CardId) -> Bool {
  every at, card in cards {
    card.id != id or in_column(cards[..at], card.column).is_empty()
  }
}

pub spec fn is_at_bottom(cards: [Frozen<Card>], id: CardId) -> Bool {
  every at, card in cards {
    card.id != id or in_column(cards[at + 1..], card.column).is_empty()
  }
}

// Adding a card counts as moving it.
pub spec fn was_moved_since(cards: [Frozen<Card>], id: CardId?, seen: Int?) -> Bool {
  seen is some(revision) and any card in cards { card.id == id and card.placed_at > revision }
}

// Whether these are the same cards in the same places, whatever their titles, labels and blockers.
pub spec fn same_places(now: [Frozen<Card>], was: [Frozen<Card>]) -> Bool {
  now.size == was.size and every at, card in now {
    card.id == was[at].id and card.column == was[at].column and card.placed_at == was[at].placed_at
  }
}

// Whether the only difference is that this card has been replaced by what `edited` makes of it.
pub spec fn is_edited(
  now: [Frozen<Card>],
  was: [Frozen<Card>],
  id: CardId,
  edited: fn(Card) -> Card,
) -> Bool {
  now.size == was.size and every at, card in was {
    now[at].value == if card.id == id { edited(card.value) } else { card.value }
  }
}

pub spec fn Card.without_blocker(self, id: CardId) -> Card {
  Card { ..self, blockers: @blockers.filter(blocker => blocker != id) }
}

pub spec fn with_one<T: Exact>(items: [T], item: T) -> [T] {
  if items.has(item) { items } else { items + [item] }
}

pub spec fn in_column(cards: [Frozen<Card>], column: Int) -> [Frozen<Card>] {
  cards.filter(card => card.column == column)
}

pub spec fn all_but(cards: [Frozen<Card>], id: CardId) -> [Frozen<Card>] {
  cards.filter(card => card.id != id)
}

pub proof fn all_but_one(cards: [Frozen<Card>], at: Int) {
  require has_unique_ids(cards), 0 <= at < cards.size
  claim all_but(cards, cards[at].id) == cards[..at] + cards[at + 1..]
}

pub proof fn removal_keeps_others(cards: [Frozen<Card>], at: Int) {
  require 0 <= at < cards.size
  claim every id: CardId {
    has_card(cards, id) == (id == cards[at].id or has_card(cards[..at] + cards[at + 1..], id))
  }
}

pub proof fn removal_keeps_order(
  cards: [Frozen<Card>],
  at: Int,
  column: Int,
  upper: CardId?,
  lower: CardId?,
) {
  require 0 <= at < cards.size

  spec others = cards[..at] + cards[at + 1..]
  claim if has_unique_ids(cards) {
    has_unique_ids(others) and every card in others { card.id != cards[at].id }
  }

  claim if is_above(cards, column, upper, lower)
      and upper != cards[at].id
      and lower != cards[at].id {
    is_above(others, column, upper, lower)
  }
}
