// Chooses where a dragged card lands.
part placement_lemmas

import ./card { Card, CardId, Cards, has_unique_ids, in_column, is_above, is_at, was_moved_since }

// The cards that someone dropped a card between, as their screen showed them. There may be hidden
// cards in the gap, and either neighbor may have moved since, or been removed.
pub data Gap {
  after: CardId? = none,
  before: CardId? = none,
  seen: Int? = none,  // The revision that their screen showed.
}

// The position where a card has to land, as README.md words it. `stack` is the other cards of the
// column that it's dropped in, from the top.
pub spec fn landing(stack: [Frozen<Card>], gap: Gap) -> Int {
  match (position_in(stack, gap.after), position_in(stack, gap.before)) {
    (some(upper), some(lower)) => {
      is_disturbed = lower < upper or is_newer(stack[upper], gap.seen)
      if is_disturbed and stack[lower].placed_at < stack[upper].placed_at {
        lower
      } else {
        upper + 1
      }
    }
    (some(upper), none) if not is_newer(stack[upper], gap.seen) => upper + 1
    (none, some(lower)) if not is_newer(stack[lower], gap.seen) => lower
    else => if gap.before is not none and gap.after is none { 0 } else { stack.size }
  }
}

spec fn is_newer(card: Frozen<Card>, seen: Int?) -> Bool {
  seen is some(revision) and card.placed_at > revision
}

spec fn position_in(stack: [Frozen<Card>], id: CardId?) -> Int? {
  stack.find_where(card => card.id == id)
}

// My card lands next to a neighbor if both are still in the column, or if one is and it hasn't been
// moved since I looked.
pub proof fn lands_by_a_neighbor(stack: [Frozen<Card>], gap: Gap) {
  spec at = landing(stack, gap)
  claim 0 <= at <= stack.size
  spec has_upper = stack.any(card => card.id == gap.after)
  spec has_lower = stack.any(card => card.id == gap.before)
  spec is_quiet = not was_moved_since(stack, gap.after, gap.seen)
    and not was_moved_since(stack, gap.before, gap.seen)
  claim if (has_upper and has_lower) or ((has_upper or has_lower) and is_quiet) {
    (at > 0 and stack[at - 1].id == gap.after) or (at < stack.size and stack[at].id == gap.before)
  }

  // If both have been still equally long, it lands right below `after`, even if they've crossed.
  claim if has_unique_ids(stack) {
    every i, upper in stack {
      if upper.id == gap.after
          and stack.any(lower => lower.id == gap.before and lower.placed_at == upper.placed_at) {
        at == i + 1
      }
    }
  }

  // A drop above the top card goes to the top, and one below the bottom card goes to the bottom.
  claim if stack.size > 0 and gap.after is none and gap.before == stack[0].id { at == 0 }
  claim if has_unique_ids(stack)
      and stack.size > 0
      and gap.before is none
      and gap.after == stack[stack.size - 1].id {
    at == stack.size
  }
}

// Puts a card back among the board's others, and returns its index.
pub fn drop_card(edit cards: Cards, take dragged: Card, gap: Gap) -> Size {
  proved require has_unique_ids(cards), every card in cards { card.id != dragged.id }
  spec id = old dragged.id
  spec column = old dragged.column
  claim result <= old cards.size
    and cards == (old cards)[..result] + [Frozen.of(old dragged)] + (old cards)[result..]
  claim has_unique_ids(cards)
  claim in_column(cards[..result], column).size == landing(in_column(old cards, column), gap)
  claim if is_above(old cards, column, gap.after, gap.before) {
    is_above(cards, column, gap.after, id) and is_above(cards, column, id, gap.before)
  }

  claim if gap.after is none and was_moved_since(old cards, gap.before, gap.seen) { result == 0 }
  claim if gap.before is none and was_moved_since(old cards, gap.after, gap.seen) {
    result == old cards.size
  }

  to = choose_spot(cards, dragged.column, gap)
  cards.insert(to, Frozen.of(dragged))
  to
}

fn choose_spot(others: [Frozen<Card>], column: Size, gap: Gap) -> Size {
  proved require has_unique_ids(others)
  claim result <= others.size
  claim in_column(others[..result], column).size == landing(in_column(others, column), gap)
  claim every j in 0..others.size {
    every i in 0..j {
      if is_at(others, i, column, gap.after) and is_at(others, j, column, gap.before) {
        i < result <= j
      }
    }
  }

  claim if gap.after is none and was_moved_since(others, gap.before, gap.seen) { result == 0 }
  claim if gap.before is none and was_moved_since(others, gap.after, gap.seen) {
    result == others.size
  }

  proof neighbor_position(others, column, gap.after)
  proof neighbor_position(others, column, gap.before)
  was_dropped_at_top = gap.after is none and gap.before is not none
  match (find_neighbor(others, column, gap.after), find_neighbor(others, column, gap.before)) {
    (some(upper), some(lower)) => if has_strayed(others, upper, lower, gap.seen) {
      lower
    } else {
      upper + 1
    }
    (some(upper), none) if not has_moved_unseen(others[upper], gap.seen) => upper + 1
    (none, some(lower)) if not has_moved_unseen(others[lower], gap.seen) => lower
    else => if was_dropped_at_top { 0 } else { others.size }
  }
}

// Whether the upper neighbor has left the gap, so that the lower one marks it better. We can tell
// that one has left if they've crossed, or if it was moved after the caller looked. Then the gap is
// by the one that has been still for longer.
fn has_strayed(others: [Frozen<Card>], upper: Size, lower: Size, seen: Int?) -> Bool {
  (upper > lower or has_moved_unseen(others[upper], seen))
    and others[upper].placed_at > others[lower].placed_at
}

// Whether it was moved or added after the caller looked, so that it may be far from the gap.
fn has_moved_unseen(neighbor: Frozen<Card>, seen: Int?) -> Bool {
  seen is some(revision) and neighbor.placed_at > revision
}

// A neighbor only counts if it's still in the column.
fn find_neighbor(others: [Frozen<Card>], column: Size, id: CardId?) -> Size? {
  others.find_where(card => card.id == id and card.column == column)
}
