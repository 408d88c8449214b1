// The text of what the server sends. README.md describes it.
import server/listener
import ./board { Column, Location }
import ./card { CardId }
import ./refusal { Refusal }
import ./view { CardLine, Update }

// A move or a swap that was refused, and where its card really is.
pub data LocatedRefusal { reason: Refusal, location: Location }

pub fn ok(revision: Int) -> Text { "OK revision={revision}" }

pub fn ok_at(location: Location) -> Text {
  claim tells_where(result, "OK", location)

  "OK {location_fields(location)}"
}

pub fn refused(reason: Refusal) -> Text { "ERR {reason.name}" }

pub fn refused_at(refusal: LocatedRefusal) -> Text {
  claim tells_where(result, "ERR {refusal.reason.name}", refusal.location)

  "{refused(refusal.reason)} {location_fields(refusal.location)}"
}

// Saving failed, but the change may have been saved all the same.
pub fn unsure() -> Text { "ERR unsure" }

// The last line of a connection that ends for this reason, if it gets one.
pub fn goodbye(reason: listener.EndReason) -> Text? {
  match reason {
    :full => "BYE busy"
    :draining => "BYE stopping"
    :idle => "BYE idle"
    :too_long => "BYE too_long"
    :stopped(_) | :closed | :aborted => none
  }
}

fn location_fields(location: Location) -> Text {
  Location { card, column, position, revision } = location
  "card={Int(card)} column={column} position={position} revision={revision}"
}

// Whether a reply is this outcome and then this location, with every number in full.
spec fn tells_where(reply: Str, outcome: Str, at: Location) -> Bool {
  reply
    == outcome
      + " card={Int(at.card)} column={at.column} position={at.position} revision={at.revision}"
}

// ## The lines of an update

// `revision` is that of the view that the update leads to.
pub fn update_heading(update: Update, revision: Int) -> Text {
  kind = if update.is_fresh { "VIEW" } else { "UPDATE" }
  "{kind} revision={revision} lines={update.size()}"
}

// `columns` are those of the view that the update leads to.
pub fn update_line(update: Update, at: Size, columns: [Column]) -> Text {
  if update.columns.get(at) is some(changed) { return column(changed) }
  if update.left.get(at - update.columns.size) is some(id) { return leave(id) }
  card_line(update.placed[at - update.columns.size - update.left.size], columns)
}

pub fn column(column: Column) -> Text {
  if column.limit is some(limit) {
    "COLUMN {column.name} {limit}"
  } else {
    "COLUMN {column.name} -"
  }
}

pub fn leave(id: CardId) -> Text { "LEAVE {Int(id)}" }

pub fn card_line(line: CardLine, columns: [Column]) -> Text {
  // **Numbers.** A line has its card's own number, column, position and blockers.
  spec shown = line.card
  spec kind = line.motion.name.upper_ascii()
  claim result.starts_with("{kind} {Int(shown.id)} {columns[line.column].name} {line.position} ")
  claim result.ends_with(
    if shown.blockers.is_empty() {
      " - {shown.title}"
    } else {
      " {shown.blockers.map(id => "{Int(id)}").join(",")} {shown.title}"
    }
  )

  CardLine { card, position, column, motion } = line
  where_it_is = "{Int(card.id)} {columns[column].name} {position}"
  labels = listing(card.labels.map(label => Text(label)))
  blockers = listing(card.blockers.map(id => "{Int(id)}"))
  "{motion.name.upper_ascii()} {where_it_is} {labels} {blockers} {card.title}"
}

fn listing(items: [Text]) -> Text {
  if items.is_empty() { "-" } else { items.join(",") }
}
