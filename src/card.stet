// A card, and the lists that cards are kept in.
import ./words { Name, Title }

// A board numbers its cards from 1, and never uses a number twice.
pub type CardId = distinct Int

pub data Card {
  id: CardId,
  column: Size,  // An index into its board's columns.
  title: Title,
  labels: List<Name>,
}

// Cards of any columns. Those that share a column are listed from its top to its bottom. Each card
// is shared by all the versions of the board that have it.
pub type Cards = List<Frozen<Card>>

pub fn has_unique_ids(cards: [Frozen<Card>]) -> Bool {
  every i in 0..cards.size {
    every j in 0..i { cards[i].id != cards[j].id }
  }
}
