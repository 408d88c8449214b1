// Chooses where a dragged card lands.
import ./card { Card, CardId, Cards, has_unique_ids, is_above, is_at }

// The cards that someone dropped a card between, as their screen showed them. There may be hidden
// cards in the gap, and either neighbor may have moved since, or been removed.
pub data Gap {
  after: CardId? = none,
  before: CardId? = none,
  seen: Int? = none,  // The revision that their screen showed.
}

// Puts a card back among the board's others, and returns its index.
pub fn drop_card(edit cards: Cards, take dragged: Card, gap: Gap) -> Size {
  proved require has_unique_ids(cards), every card in cards { card.id != dragged.id }
  spec id = old dragged.id
  spec column = old dragged.column
  claim result <= old cards.size
    and cards == (old cards)[..result] + [Frozen.of(old dragged)] + (old cards)[result..]
  claim has_unique_ids(cards)
  claim if is_above(old cards, column, gap.after, gap.before) {
    is_above(cards, column, gap.after, id) and is_above(cards, column, id, gap.before)
  }

  to = choose_spot(cards, dragged.column, gap)
  cards.insert(to, Frozen.of(dragged))
  to
}

fn choose_spot(others: [Frozen<Card>], column: Size, gap: Gap) -> Size {
  proved require has_unique_ids(others)
  claim result <= others.size
  claim every j in 0..others.size {
    every i in 0..j {
      if is_at(others, i, column, gap.after) and is_at(others, j, column, gap.before) {
        i < result <= j
      }
    }
  }

  was_dropped_at_top = gap.after is none and gap.before is not none
  match (find_neighbor(others, column, gap.after), find_neighbor(others, column, gap.before)) {
    (some(upper), some(lower)) => if has_strayed(others, upper, lower, gap.seen) {
      lower
    } else {
      upper + 1
    }
    (some(upper), none) => upper + 1
    (none, some(lower)) => lower
    (none, none) => if was_dropped_at_top { 0 } else { others.size }
  }
}

// Whether the upper neighbor has left the gap, so that the lower one marks it better. We can tell
// that one has left if they've crossed, or if it was moved after the caller looked. Then the gap is
// by the one that has been still for longer.
fn has_strayed(others: [Frozen<Card>], upper: Size, lower: Size, seen: Int?) -> Bool {
  moved_at = others[upper].placed_at
  moved_unseen = seen is some(revision) and moved_at > revision
  (upper > lower or moved_unseen) and moved_at > others[lower].placed_at
}

// A neighbor only counts if it's still in the column.
fn find_neighbor(others: [Frozen<Card>], column: Size, id: CardId?) -> Size? {
  others.find_where(card => card.id == id and card.column == column)
}
