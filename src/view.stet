// What one person sees of a board, and the update that takes them from one view to a later one.
//
// An update comes from comparing the two views, and not from the commands in between. So a viewer
// who has fallen behind catches up in one step, and nothing has to be queued for them.
import ./board { Board, Column }
import ./card { Card, CardId, Cards, has_unique_ids }
import ./words { Name }

pub type View {
  pub readonly columns: List<Column> = [],
  pub readonly cards: Cards = [],
  pub readonly revision: Int = 0,
}
  claim has_unique_ids(@cards) and every card in @cards { card.column < @columns.size }

pub fn View.blank() -> View { View {} }

// With no label, it has every card.
pub fn View.of_board(board: Board, label: Name?) -> View {
  cards = if label is some(name) {
    board.cards.filter(card => card.labels.has(name))
  } else {
    board.cards
  }

  View { columns: board.columns, cards, revision: board.revision }
}

// A viewer takes out every card that an update names, and then puts in those that are `placed`, in
// order, each at its position in its column.
pub data Update {
  columns: List<Column>,  // Those that are new to the viewer, or have a new limit.
  left: List<CardId>,
  placed: List<Placement>,
}

pub data Placement { motion: Motion, card: Frozen<Card>, position: Size }

pub type Motion =
  | enter  // It wasn't in the view.
  | shift  // Someone moved it.
  | edit   // Its title, labels or blockers changed.

pub fn Update.size(self) -> Int { @columns.size + @left.size + @placed.size }

pub fn update_between(shown: View, current: View) -> Update {
  current_ids = Set.of(current.cards.map(card => card.id))
  shown_at = indexes_by_id(shown.cards)
  still = still_ids(shown.cards, shown_at, current.cards)
  Update {
    columns: current.columns.filter(column => not shown.columns.has(column)),
    left: shown.cards.map(card => card.id).filter(id => not current_ids.has(id)),
    placed: placements(current, still, card => {
      at = shown_at.get(card.id) else return Motion.enter
      if shown.cards[at].placed_at == card.placed_at { :edit } else { :shift }
    }),
  }
}

fn indexes_by_id(cards: [Frozen<Card>]) -> Map<CardId, Size> {
  var indexes = Map<CardId, Size>()
  for at, card in cards { indexes[card.id] = at }
  indexes
}

// Returns the cards that a viewer can leave alone, since they're the same in both views and in the
// same order. A move changes its card's `placed_at`, so the cards that it passed are among these.
fn still_ids(
  shown: [Frozen<Card>],
  shown_at: Map<CardId, Size>,
  current: [Frozen<Card>],
) -> Set<CardId> {
  var still = Set<CardId>(), next = 0
  for card in current {
    if shown_at.get(card.id) is some(at) and at >= next and shown[at] == card {
      still.add(card.id)
      next = at + 1
    }
  }

  still
}

fn placements(current: View, still: Set<CardId>, motion_of: fn(Card) -> Motion) -> List<Placement> {
  var placed = List<Placement>(), heights = List.filled(current.columns.size, Size(0))
  for card in current.cards {
    if not still.has(card.id) {
      placed.push(Placement { motion: motion_of(card.value), card, position: heights[card.column] })
    }

    heights[card.column] += 1
  }

  placed
}
