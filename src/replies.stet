// The text of what the server sends. README.md describes it.
import ./board { Column, Location }
import ./card { CardId }
import ./refusal { Refusal }
import ./view { Placement }

// A move that was refused, and where its card really is.
pub data RefusedMove { reason: Refusal, location: Location }

pub fn ok(revision: Int) -> Text { "OK revision={revision}" }

pub fn placed(location: Location) -> Text { "OK {location_fields(location)}" }

pub fn refused(reason: Refusal) -> Text { "ERR {reason.name}" }

pub fn refused_move(move: RefusedMove) -> Text {
  "{refused(move.reason)} {location_fields(move.location)}"
}

fn location_fields(location: Location) -> Text {
  Location { card, column, position, revision } = location
  "card={Int(card)} column={column} position={position} revision={revision}"
}

// ## The lines of an update

pub fn column(column: Column) -> Text {
  if column.limit is some(limit) {
    "COLUMN {column.name} {limit}"
  } else {
    "COLUMN {column.name} -"
  }
}

pub fn leave(id: CardId) -> Text { "LEAVE {Int(id)}" }

pub fn placement(placement: Placement, columns: [Column]) -> Text {
  Placement { motion, card, position } = placement
  where_it_is = "{Int(card.id)} {columns[card.column].name} {position}"
  labels = listing(card.labels.map(label => Text(label)))
  blockers = listing(card.blockers.map(id => "{Int(id)}"))
  "{motion.name.upper_ascii()} {where_it_is} {labels} {blockers} {card.title}"
}

fn listing(items: [Text]) -> Text {
  if items.is_empty() { "-" } else { items.join(",") }
}
