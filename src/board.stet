// One board, and the rules for changing it. Other modules can't write its fields.
import server/store
import ./refusal { Refusal }
import ./words { Name }

const max_columns = 32

pub data Column { name: Name, limit: Size? }

pub type Board { pub readonly columns: List<Column> }
  claim 2 <= @columns.size <= max_columns

pub Board is store.Row

// A board needs at least a column for finished cards, which is the last, and one for the others.
pub fn Board.new(take columns: List<Column>) -> Board {
  if columns.size > max_columns { fail Refusal.quota }
  names = Set.of(columns.map(column => column.name))
  if columns.size < 2 or names.size != columns.size { fail Refusal.bad }
  Board { columns }
}
