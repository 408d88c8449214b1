// Parses a line into a request. README.md lists the commands.
import ./board { Column }
import ./refusal { Refusal }
import ./words { Name }

pub type Request = create(board: Name, columns: List<Column>)

pub fn parse(line: [u8]) -> Request {
  (verb, rest) = line.cut(' ')
  match verb.utf8_lossy() {
    "CREATE" => parse_create(arguments(rest))
    else => fail Refusal.unknown
  }
}

fn arguments(rest: [u8]?) -> List<Str> {
  text = (rest else fail Refusal.bad).utf8() else fail Refusal.bad
  text.split(' ').list()
}

fn parse_create(words: [Str]) -> Request {
  [board, ..] = words else fail Refusal.bad
  :create(parse_name(board), words[1..].map(word => parse_column(word)))
}

// Reads "doing:3", or "todo" for a column with no limit.
fn parse_column(word: Str) -> Column {
  (name, limit) = word.cut(':')
  Column {
    name: parse_name(name),
    limit: if limit is some(digits) { parse_number(digits) } else { none },
  }
}

fn parse_number(word: Str) -> Size {
  Size.of(word.parse_digits(10) else fail Refusal.bad) else fail Refusal.bad
}

fn parse_name(word: Str) -> Name { Name.of(word) else fail Refusal.bad }
