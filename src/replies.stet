// The text of what the server sends. README.md describes it.
import ./board { Location }
import ./refusal { Refusal }

pub fn changed(revision: Int) -> Text { "OK revision={revision}" }

pub fn placed(location: Location) -> Text { "OK {location_fields(location)}" }

pub fn refused(reason: Refusal) -> Text { "ERR {reason.name}" }

fn location_fields(location: Location) -> Text {
  Location { card, column, position, revision } = location
  "card={Int(card)} column={column} position={position} revision={revision}"
}
