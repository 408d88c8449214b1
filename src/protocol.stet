// Parses a line into a request. README.md lists the commands.
import ./board { Column }
import ./card { CardId }
import ./placement { Gap }
import ./refusal { Refusal }
import ./words { Name, Title }

pub type Request = watch(board: Name, label: Name?) | change(board: Name, command: Command)

pub type Command =
  | create(columns: List<Column>)
  | set_limit(column: Name, limit: Size?)
  | add_column(column: Column, before: Name)
  | rename_column(column: Name, name: Name)
  | move_column(column: Name, before: Name)
  | remove_column(column: Name, into: Name?)
  | add(column: Name, labels: List<Name>, title: Title)
  | move(card: CardId, column: Name, gap: Gap)
  | swap(card: CardId, other: CardId, seen: Int?)
  | remove(card: CardId)
  | set_title(card: CardId, title: Title)
  | label(card: CardId, label: Name)
  | unlabel(card: CardId, label: Name)
  | block(card: CardId, blocker: CardId)
  | unblock(card: CardId, blocker: CardId)

// Whether it may leave the server holding more than it did.
pub fn Command.may_add_data(self) -> Bool {
  match self {
    :create(_) | :add(_, _, _) | :set_title(_, _) | :label(_, _) | :block(_, _) => true
    :add_column(_, _) | :rename_column(_, _) => true
    :set_limit(_, _) | :move(_, _, _) | :remove(_) | :unlabel(_, _) | :unblock(_, _) => false
    :swap(_, _, _) | :move_column(_, _) | :remove_column(_, _) => false
  }
}

pub fn parse(line: [u8]) -> Request {
  claim never panics

  (first_word, _) = line.cut(' ')
  if not is_verb(first_word.utf8_lossy()) { fail Refusal.unknown }

  words = (line.utf8() else fail Refusal.bad).split(' ').list()
  match words[..] {
    ["WATCH", board] => :watch(parse_name(board), none)
    ["WATCH", board, label] => :watch(parse_name(board), parse_name(label))
    [verb, board, ..] => :change(parse_name(board), parse_command(verb, words[2..]))
    else => fail Refusal.bad
  }
}

fn is_verb(word: Str) -> Bool {
  word is "WATCH" | "CREATE" | "LIMIT" | "ADD" | "MOVE" | "REMOVE" | "TITLE" | "LABEL" | "UNLABEL"
    | "BLOCK" | "UNBLOCK" | "ADDCOLUMN" | "RENAMECOLUMN" | "MOVECOLUMN" | "REMOVECOLUMN" | "SWAP"
}

// `words` are those after the board's name.
fn parse_command(verb: Str, words: [Str]) -> Command {
  match (verb, words) {
    ("CREATE", _) => :create(words.map(word => parse_column(word)))
    ("LIMIT", [column, "-"]) => :set_limit(parse_name(column), none)
    ("LIMIT", [column, limit]) => :set_limit(parse_name(column), parse_number(limit))
    ("ADDCOLUMN", [column, other]) =>
      :add_column(parse_column(column), parse_name_after("before=", other))
    ("RENAMECOLUMN", [column, name]) => :rename_column(parse_name(column), parse_name(name))
    ("MOVECOLUMN", [column, other]) =>
      :move_column(parse_name(column), parse_other_column(column, "before=", other))
    ("REMOVECOLUMN", [column]) => :remove_column(parse_name(column), none)
    ("REMOVECOLUMN", [column, other]) =>
      :remove_column(parse_name(column), parse_other_column(column, "into=", other))
    ("ADD", [column, labels, ..]) =>
      :add(parse_name(column), parse_labels(labels), parse_title(words[2..]))
    ("MOVE", [card, column, ..]) =>
      :move(parse_card(card), parse_name(column), parse_gap(words[2..]))
    ("SWAP", [card, other]) => parse_swap(card, other, none)
    ("SWAP", [card, other, seen]) =>
      parse_swap(card, other, parse_number(seen.strip_prefix("seen=") else fail Refusal.bad))
    ("REMOVE", [card]) => :remove(parse_card(card))
    ("TITLE", [card, ..]) => :set_title(parse_card(card), parse_title(words[1..]))
    ("LABEL", [card, label]) => :label(parse_card(card), parse_name(label))
    ("UNLABEL", [card, label]) => :unlabel(parse_card(card), parse_name(label))
    ("BLOCK", [card, blocker]) => :block(parse_card(card), parse_card(blocker))
    ("UNBLOCK", [card, blocker]) => :unblock(parse_card(card), parse_card(blocker))
    else => fail Refusal.bad
  }
}

// Reads words such as "after=3", in any order.
fn parse_gap(words: [Str]) -> Gap {
  var gap = Gap {}
  for word in words {
    match word.cut('=') {
      ("after", some(card)) if gap.after is none => gap.after = parse_card(card)
      ("before", some(card)) if gap.before is none => gap.before = parse_card(card)
      ("seen", some(revision)) if gap.seen is none => gap.seen = parse_number(revision)
      else => fail Refusal.bad
    }
  }

  gap
}

// Naming a card twice is malformed, even if there's no such board or no memory to save it.
fn parse_swap(card: Str, other: Str, seen: Int?) -> Command {
  (id, other_id) = (parse_card(card), parse_card(other))
  if id == other_id { fail Refusal.bad }
  :swap(id, other_id, seen)
}

// Reads "doing:3", or "todo" for a column with no limit.
fn parse_column(word: Str) -> Column {
  (name, limit) = word.cut(':')
  Column {
    name: parse_name(name),
    limit: if limit is some(digits) { parse_number(digits) } else { none },
  }
}

// Reads "bug,ui", or "-" for none.
fn parse_labels(word: Str) -> List<Name> {
  if word == "-" { [] } else { word.split(',').map(label => parse_name(label)) }
}

fn parse_number(word: Str) -> Size {
  Size.of(word.parse_digits(10) else fail Refusal.bad) else fail Refusal.bad
}

fn parse_card(word: Str) -> CardId { CardId(parse_number(word)) }

fn parse_name(word: Str) -> Name { Name.of(word) else fail Refusal.bad }

fn parse_name_after(prefix: Str, word: Str) -> Name {
  parse_name(word.strip_prefix(prefix) else fail Refusal.bad)
}

// Naming a column twice is malformed, even if there's no such board or no memory to save it.
fn parse_other_column(column: Str, prefix: Str, word: Str) -> Name {
  other = parse_name_after(prefix, word)
  if other == column { fail Refusal.bad }
  other
}

fn parse_title(words: [Str]) -> Title { Title.of(words.join(" ")) else fail Refusal.bad }
