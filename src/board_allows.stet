// Which changes a board has to accept, as README.md words it. Each of its methods claims to succeed
// exactly when these say so. They share no helper or constant with the code that they judge.
part of board

pub spec fn allows_columns(columns: [Column]) -> Bool {
  2 <= columns.size <= 32 and has_unique_names(columns)
}

pub spec fn Board.allows_limit(self, column_name: Name, limit: Size?) -> Bool {
  any index, column in @columns {
    column.name == column_name and if limit is some(most) { @height(index) <= most } else { true }
  }
}

pub spec fn Board.allows_add_column(self, name: Name, before: Name) -> Bool {
  @columns.size < 32 and @lists(before) and not @lists(name)
}

pub spec fn Board.allows_rename_column(self, name: Name, new_name: Name) -> Bool {
  @lists(name) and not @lists(new_name)
}

pub spec fn Board.allows_move_column(self, name: Name, before: Name) -> Bool {
  name != before and @lists(name) and @lists(before) and @columns.last()?.name != name
}

pub spec fn Board.allows_remove_column(self, name: Name, into: Name?) -> Bool {
  @columns.size > 2 and any from in 0..@columns.size - 1 {
    @columns[from].name == name
      and if into is none {
        @height(from) == 0
      } else {
        any to, other in @columns { other.name == into and @may_merge(from, to) }
      }
  }
}

spec fn Board.may_merge(self, from: Int, to: Int) -> Bool {
  fits = if @columns.get(to)?.limit is some(limit) {
    @height(from) + @height(to) <= limit
  } else {
    true
  }

  keeps_order = to != @columns.size - 1 or every card in @cards {
    every other in @cards {
      if card.column == from and card.blockers.has(other.id) {
        other.column == from or other.column == to
      }
    }
  }

  from != to and fits and keeps_order
}

pub spec fn Board.allows_add(self, column_name: Name, labels: [Name]) -> Bool {
  @cards.size < 2_000
    and Set.of(labels).size <= 8
    and any index, column in @columns { column.name == column_name and @has_room(index) }
}

pub spec fn Board.allows_label(self, id: CardId, label: Name) -> Bool {
  any card in @cards {
    card.id == id and (card.labels.has(label) or card.labels.size < 8)
  }
}

pub spec fn Board.allows_move(self, id: CardId, column_name: Name, seen: Int?) -> Bool {
  any card in @cards {
    any index, column in @columns {
      card.id == id and column.name == column_name and @may_move(card, index, seen)
    }
  }
}

spec fn Board.may_move(self, card: Card, column: Int, seen: Int?) -> Bool {
  last = @columns.size - 1
  is_current = if seen is some(revision) {
    card.placed_at <= revision <= @revision
      and @columns.get(column) is some(target)
      and target.named_at <= revision
  } else {
    true
  }

  keeps_order = every other in @cards {
    if column == last {
      other.column == last or not card.blockers.has(other.id)
    } else {
      other.column != last or not other.blockers.has(card.id)
    }
  }

  is_current and (column == card.column or (@has_room(column) and keeps_order))
}

pub spec fn Board.allows_swap(self, id: CardId, other_id: CardId, seen: Int?) -> Bool {
  id != other_id and any one in @cards {
    any other in @cards {
      one.id == id and other.id == other_id and @may_swap(one, other, seen)
    }
  }
}

spec fn Board.may_swap(self, one: Card, other: Card, seen: Int?) -> Bool {
  last = @columns.size - 1
  is_current = if seen is some(revision) {
    one.placed_at <= revision and other.placed_at <= revision and revision <= @revision
  } else {
    true
  }

  // Once both have moved, no finished card has an unfinished blocker.
  keeps_order = every card in @cards {
    every blocker in @cards {
      if card.blockers.has(blocker.id) and column_after_swap(card, one, other) == last {
        column_after_swap(blocker, one, other) == last
      }
    }
  }

  is_current and keeps_order
}

spec fn column_after_swap(card: Card, one: Card, other: Card) -> Int {
  if card.id == one.id {
    other.column
  } else if card.id == other.id {
    one.column
  } else {
    card.column
  }
}

pub spec fn Board.allows_block(self, id: CardId, blocker: CardId) -> Bool {
  last = @columns.size - 1
  not blockers.leads_to(@cards, blocker, id) and any card in @cards {
    any other in @cards {
      card.id == id
        and other.id == blocker
        and (card.column != last or other.column == last)
        and (card.blockers.has(blocker) or card.blockers.size < 32)
    }
  }
}

spec fn Board.lists(self, name: Name) -> Bool {
  any column in @columns { column.name == name }
}

spec fn Board.height(self, column: Int) -> Int { @cards.count(card => card.column == column) }

spec fn Board.has_room(self, column: Int) -> Bool {
  if @columns.get(column)?.limit is some(limit) { @height(column) < limit } else { true }
}
