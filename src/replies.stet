// The text of what the server sends. README.md describes it.
import ./board { Location }
import ./refusal { Refusal }

// A move that was refused, and where its card really is.
pub data RefusedMove { reason: Refusal, location: Location }

pub fn changed(revision: Int) -> Text { "OK revision={revision}" }

pub fn placed(location: Location) -> Text { "OK {location_fields(location)}" }

pub fn refused(reason: Refusal) -> Text { "ERR {reason.name}" }

pub fn refused_move(move: RefusedMove) -> Text {
  "{refused(move.reason)} {location_fields(move.location)}"
}

fn location_fields(location: Location) -> Text {
  Location { card, column, position, revision } = location
  "card={Int(card)} column={column} position={position} revision={revision}"
}
