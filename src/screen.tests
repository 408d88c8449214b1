// A client's screen. It's written from README.md, and knows only the lines that it's sent.

pub type Screen {
  columns: Map<Text, List<Text>> = Map(),  // Each card is "ID LABELS BLOCKERS TITLE".
  limits: Map<Text, Text> = Map(),
  pub readonly revision: Int = 0,
}

pub fn Screen.new() -> Screen { Screen {} }

// Follows the updates among these lines, and returns the other lines.
pub fn Screen.follow(edit self, lines: [Text]) -> List<Text> {
  var others = List<Text>(), at = 0
  while at < lines.size {
    line = lines[at]
    at += 1
    if line.split(' ').list() is [heading, revision, size] and heading is "VIEW" | "UPDATE" {
      if heading == "VIEW" { self = Screen {} }
      expect number(revision) >= @revision
      @revision = number(revision)
      @apply(lines[at..at + number(size)])
      at += number(size)
    } else {
      others.push(line)
    }
  }

  others
}

fn Screen.apply(edit self, lines: [Text]) {
  for line in lines {
    [kind, id, ..] = line.split(' ').list() else panic("a short line")
    if kind == "COLUMN" { continue }
    expect @take_out(id) == (kind != "ENTER")
  }

  for line in lines {
    words = line.split(' ').list()
    match words[..] {
      ["COLUMN", name, limit] => {
        _ = @columns.get_or_insert(name, [])
        @limits[name] = limit
      }
      ["ENTER" | "SHIFT" | "EDIT", id, column, position, ..] => {
        edit cards = @columns.get(column) else panic("an unknown column")
        cards.insert(number(position), "{id} {words[4..].join(" ")}")
      }
      else => expect words is ["LEAVE", _]
    }
  }
}

// Returns whether the card was on the screen.
fn Screen.take_out(edit self, id: Str) -> Bool {
  for name in @columns.keys() {
    edit cards = @columns.get(name) else continue
    _ = cards.remove(cards.find_where(card => card.starts_with("{id} ")) else continue)
    return true
  }

  false
}

// Reads "3" or "name=3".
fn number(word: Str) -> Int {
  (first, second) = word.cut('=')
  (second else first).to_int() else panic("not a number")
}

// Returns a line for each column, as in "todo -: 1 bug - Fix login; 2 - 1 Ship".
pub fn Screen.picture(self) -> List<Text> {
  @columns.map((name, cards) => "{name} {@limits.get(name) else "?"}: {cards.join("; ")}")
}
