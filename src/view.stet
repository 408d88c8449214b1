// What one person sees of a board, and the update that takes them from one view to a later one.
//
// An update comes from comparing the two views, and not from the commands in between. So a viewer
// who has fallen behind catches up in one step, and nothing has to be queued for them.
part view_lemmas

import ./board { Board, Column }
import ./card { Card, CardId, Cards, has_unique_ids, in_column }
import ./words { Name }

pub type View {
  pub readonly columns: List<Column> = [],
  pub readonly cards: Cards = [],
  pub readonly revision: Int = 0,
  pub readonly column_changes: Int = 0,
}
  claim has_unique_ids(@cards) and every card in @cards { card.column < @columns.size }

pub fn View.blank() -> View { View {} }

// With no label, it has every card.
pub fn View.of_board(board: Board, label: Name?) -> View {
  // **Filters.** A view is the full board with the other cards removed.
  claim result.cards
    == board.cards.filter(card => if label is some(name) { card.labels.has(name) } else { true })
  claim result.columns == board.columns and result.revision == board.revision
  claim result.column_changes == board.column_changes

  cards = if label is some(name) {
    board.cards.filter(card => card.labels.has(name))
  } else {
    board.cards
  }

  View {
    columns: board.columns,
    cards,
    revision: board.revision,
    column_changes: board.column_changes,
  }
}

// The same view, but made of `newer`'s copies of the cards wherever they're equal.
pub fn View.sharing_cards_with(self, newer: View) -> View {
  claim result == self

  newer_at = indexes_by_id(newer.cards)
  cards = @cards.map(card => {
    if newer_at.get(card.id) is some(at) and newer.cards[at] == card {
      newer.cards[at]
    } else {
      card
    }
  })

  View { ..self, cards }
}

// A viewer takes out every card that an update names, and then puts in those that are `placed`, in
// order, each at its position in its column.
pub data Update {
  is_fresh: Bool = false,  // Whether it starts from an empty screen.
  columns: List<Column>,   // Those that are new to the viewer, or have a new limit.
  left: List<CardId>,
  placed: List<CardLine>,
}

// An ENTER, SHIFT or EDIT line. `card` is only for its number, title, labels and blockers, so any
// version's copy that has the same ones will do. The numbers are small because a slow viewer holds
// one of these for each card.
pub data CardLine { card: Frozen<Card>, position: u16, column: u8, motion: Motion }

pub type Motion =
  | enter  // It wasn't in the view.
  | shift  // Someone moved it.
  | edit   // Its title, labels or blockers changed.

pub fn Update.empty() -> Update { Update { columns: [], left: [], placed: [] } }

pub fn Update.size(self) -> Int { @columns.size + @left.size + @placed.size }

// The same update, but made of `newer`'s copies of the cards, even those that have moved since.
pub fn Update.sharing_cards_with(self, newer: View) -> Update {
  claim result == Update { ..self, placed: result.placed }
  claim result.placed.size == @placed.size and every at, was in @placed {
    spec now = result.placed[at]
    now == CardLine { ..was, card: now.card }
      and now.card.value
        == Card { ..was.card.value, column: now.card.column, placed_at: now.card.placed_at }
  }

  // **No old copies.** It keeps none that a newer one could stand in for.
  claim every line in result.placed {
    every card in newer.cards {
      if card.value == Card { ..line.card.value, column: card.column, placed_at: card.placed_at } {
        line.card == card
      }
    }
  }

  newer_at = indexes_by_id(newer.cards)
  placed = @placed.map(line => {
    at = newer_at.get(line.card.id) else return line
    (was, now) = (line.card, newer.cards[at])
    if now.title != was.title or now.labels != was.labels or now.blockers != was.blockers {
      return line
    }

    CardLine { ..line, card: now }
  })

  Update { ..self, placed }
}

// An update can't rename, move or remove a column, so a viewer starts afresh when the columns
// change.
pub fn update_between(shown: View, current: View) -> Update {
  // **Fresh views.** A new viewer starts afresh, and so does one who has missed a change of
  // columns.
  claim result.is_fresh
    == (shown.columns.is_empty() or shown.column_changes != current.column_changes)
  claim if result.is_fresh { result.columns == current.columns and result.left.is_empty() }

  // **Updates.** Whatever a viewer had, following the update gives them exactly the current view.
  claim every column: Int {
    spec kept = if result.is_fresh { [] } else { take_out(in_column(shown.cards, column), result) }
    put_in(kept, column, result.placed) == in_column(current.cards, column)
  }

  // Nobody is sent a card that their view hides, or told that one has left when it hasn't.
  claim every line in result.placed { current.cards.has(line.card) }
  claim every id in result.left { current.cards.all(card => card.id != id) }

  if shown.can_be_updated_to(current) { return differences(shown, current) }
  Update { ..differences(View.blank(), current), is_fresh: true }
}

pub fn View.can_be_updated_to(self, current: View) -> Bool {
  not @columns.is_empty() and @column_changes == current.column_changes
}

fn differences(shown: View, current: View) -> Update {
  claim every column: Int {
    put_in(take_out(in_column(shown.cards, column), result), column, result.placed)
      == in_column(current.cards, column)
  }

  claim every line in result.placed { current.cards.has(line.card) }
  claim every id in result.left { current.cards.all(card => card.id != id) }

  current_ids = Set.of(current.cards.map(card => card.id))
  shown_at = indexes_by_id(shown.cards)
  still = still_ids(shown.cards, shown_at, current.cards)
  update = Update {
    columns: current.columns.filter(column => not shown.columns.has(column)),
    left: shown.cards.map(card => card.id).filter(id => not current_ids.has(id)),
    placed: card_lines(current, still, card => {
      at = shown_at.get(card.id) else return Motion.enter
      if shown.cards[at].placed_at == card.placed_at { :edit } else { :shift }
    }),
  }

  prove every card in shown.cards { names(update, card.id) != still.has(card.id) }
  prove every column: Int {
    take_out(in_column(shown.cards, column), update)
      == in_column(among(current.cards, still), column)
  } by {
    leaves_still_cards(shown.cards, still, update, column)
  }

  update
}

fn indexes_by_id(cards: [Frozen<Card>]) -> Map<CardId, Size> {
  claim every id, at in result { at < cards.size and cards[at].id == id }
  claim every card in cards { result.has(card.id) }

  var indexes = Map<CardId, Size>()
  for at, card in cards { indexes[card.id] = at }
  indexes
}

// Returns the cards that a viewer can leave alone, since they're the same in both views and in the
// same order. A move changes its card's `placed_at`, so the cards that it passed are among these.
fn still_ids(
  shown: [Frozen<Card>],
  shown_at: Map<CardId, Size>,
  current: [Frozen<Card>],
) -> Set<CardId> {
  proved require has_unique_ids(shown), has_unique_ids(current)
  proved require every _, at in shown_at { at < shown.size }
  claim among(shown, result) == among(current, result)
  claim every id in result { current.any(card => card.id == id) }

  var still = Set<CardId>(), next = 0
  for index, card in current {
    invariant every i in next..shown.size { not still.has(shown[i].id) }

    // Each card that's added comes after the earlier ones in both views.
    invariant among(shown, still) == among(current, still)

    if shown_at.get(card.id) is some(at) and at >= next and shown[at] == card {
      spec earlier = still
      still.add(card.id)
      proof among_one_more(shown, earlier, still, at)
      proof among_one_more(current, earlier, still, index)
      next = at + 1
    }
  }

  still
}

fn card_lines(current: View, still: Set<CardId>, motion_of: fn(Card) -> Motion) -> List<CardLine> {
  claim every column: Int {
    put_in(in_column(among(current.cards, still), column), column, result)
      == in_column(current.cards, column)
  }

  claim every line in result { not still.has(line.card.id) and current.cards.has(line.card) }

  claim every card in current.cards { still.has(card.id) or result.any(line => line.card == card) }

  var placed = List<CardLine>(), heights = List.filled(current.columns.size, Size(0))
  for at, card in current.cards {
    invariant heights.size == current.columns.size
    invariant every column, height in heights {
      height == in_column(current.cards[..at], column).size
    }

    invariant every column: Int {
      put_in(in_column(among(current.cards, still), column), column, placed)
        == in_column(current.cards[..at], column)
          + in_column(among(current.cards[at..], still), column)
    }

    invariant every line in placed { not still.has(line.card.id) and current.cards.has(line.card) }

    invariant every i in 0..at {
      still.has(current.cards[i].id) or placed.any(line => line.card == current.cards[i])
    }

    if not still.has(card.id) {
      (position, column) = (u16(heights[card.column]), u8(card.column))
      placed.push(CardLine { card, position, column, motion: motion_of(card.value) })
    }

    heights[card.column] += 1
  }

  placed
}

// ## What a viewer does with an update, for the claims

spec fn names(update: Update, id: CardId) -> Bool {
  update.left.has(id) or update.placed.any(line => line.card.id == id)
}

spec fn take_out(cards: [Frozen<Card>], update: Update) -> [Frozen<Card>] {
  cards.filter(card => not names(update, card.id))
}

// Returns none if a position is past the bottom of the column.
spec fn put_in(cards: [Frozen<Card>], column: Int, placed: [CardLine]) -> [Frozen<Card>]? {
  last = placed.last() else return cards
  earlier = try put_in(cards, column, placed[..placed.size - 1])
  if last.column != column { return earlier }
  if last.position > earlier.size { return none }
  earlier[..last.position] + [last.card] + earlier[last.position..]
}
