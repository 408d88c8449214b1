// Carries out the commands that change a board. Nothing here waits. Each edits a draft of the
// State, which is discarded if the command is refused.
import ./blockers { have_no_cycle }
import ./board { Board, allows_columns }
import ./card { has_card }
import ./protocol { Command }
import ./refusal { Refusal }
import ./replies { LocatedRefusal }
import ./state { State }
import ./words { Name }

// Returns the reply.
pub fn run(edit state: State, name: Name, command: Command) -> Text {
  // **Other boards.** A request leaves them alone.
  claim every other: Name { other == name or state.row(other) == (old state).row(other) }

  // **Fairness.** Every valid request is accepted, and no other is.
  claim succeeds == is_valid(old state, name, command)
  claim if fails { state.row(name) == (old state).row(name) }

  // **Revisions.** A new board's is 0, a change adds one, and the reply ends with the result.
  claim if succeeds {
    state.row(name) is some(now)
      and now.revision == (if (old state).row(name) is some(was) { was.revision + 1 } else { 0 })
      and confirms(result, now.revision)
  }

  // **No lost cards.** A card only leaves its board if the request is to remove it.
  claim if (old state).row(name) is some(was) and state.row(name) is some(now) {
    keeps_cards(was, now, command)
  }

  // **Positions.** Whether a card is moved or not, its sender is told where it is now.
  claim if command is :move(id, _, _) and state.row(name) is some(now) and has_card(now.cards, id) {
    if succeeds {
      result == replies.ok_at(now.locate(id))
    } else {
      fails LocatedRefusal(refusal) and refusal.location == now.locate(id)
    }
  }

  // So is the sender of a swap, if it names two cards that exist.
  claim if command is :swap(id, other, _)
      and id != other
      and state.row(name) is some(now)
      and has_card(now.cards, id)
      and has_card(now.cards, other) {
    if succeeds {
      result == replies.ok_at(now.locate(id))
    } else {
      fails LocatedRefusal(refusal) and refusal.location == now.locate(id)
    }
  }

  if command is :create(columns) {
    state.add_board(name, Board(columns))
    return replies.ok(0)
  }

  var board = state.board(name)
  reply = apply(edit board, command)
  state.replace_board(name, board)
  reply
}

fn apply(edit board: Board, command: Command) -> Text {
  claim succeeds == allows(old board, command)
  claim if succeeds {
    board.revision == old board.revision + 1 and confirms(result, board.revision)
  }

  claim keeps_cards(old board, board, command)
  claim if have_no_cycle(old board.cards) { have_no_cycle(board.cards) }

  match command {
    :create(_) => fail Refusal.exists
    :add(column, labels, title) => {
      id = board.add(column, title, labels)
      return replies.ok_at(board.locate(id))
    }
    :move(id, column, gap) => {
      board.move(id, column, gap) catch reason {
        fail LocatedRefusal { reason, location: board.locate(id) }
      }

      return replies.ok_at(board.locate(id))
    }
    :swap(id, other, seen) => {
      board.swap(id, other, seen) catch reason {
        if reason is :bad | :no_card { fail reason }
        fail LocatedRefusal { reason, location: board.locate(id) }
      }

      return replies.ok_at(board.locate(id))
    }
    :set_limit(column, limit) => board.set_limit(column, limit)
    :add_column(column, before) => board.add_column(column, before)
    :rename_column(column, name) => board.rename_column(column, name)
    :move_column(column, before) => board.move_column(column, before)
    :remove_column(column, into) => board.remove_column(column, into)
    :remove(id) => board.remove(id)
    :set_title(id, title) => board.set_title(id, title)
    :label(id, label) => board.label(id, label)
    :unlabel(id, label) => board.unlabel(id, label)
    :block(id, blocker) => board.block(id, blocker)
    :unblock(id, blocker) => board.unblock(id, blocker)
  }

  replies.ok(board.revision)
}

// Returns the reply to a command that couldn't be saved. A move or a swap is told where its card
// still is, if each card that it would have moved exists.
pub fn refuse_unsaved(saved: State, name: Name, command: Command) -> Text {
  location = match command {
    :move(id, _, _) => saved.locate(name, id)
    :swap(id, other, _) => {
      _ = saved.locate(name, other)
      saved.locate(name, id)
    }
    else => return replies.refused(:unsaved)
  } catch :no_board | :no_card {
    return replies.refused(:unsaved)
  }

  replies.refused_at(LocatedRefusal { reason: :unsaved, location })
}

spec fn is_valid(state: State, name: Name, command: Command) -> Bool {
  if state.row(name) is some(board) { return allows(board, command) }
  command is :create(columns) and allows_columns(columns) and state.board_count() < 10_000
}

spec fn allows(board: Board, command: Command) -> Bool {
  match command {
    :create(_) => false
    :set_limit(column, limit) => board.allows_limit(column, limit)
    :add_column(column, before) => board.allows_add_column(column.name, before)
    :rename_column(column, name) => board.allows_rename_column(column, name)
    :move_column(column, before) => board.allows_move_column(column, before)
    :remove_column(column, into) => board.allows_remove_column(column, into)
    :add(column, labels, _) => board.allows_add(column, labels)
    :move(id, column, gap) => board.allows_move(id, column, gap.seen)
    :swap(id, other, seen) => board.allows_swap(id, other, seen)
    :label(id, label) => board.allows_label(id, label)
    :block(id, blocker) => board.allows_block(id, blocker)
    :remove(id) | :set_title(id, _) | :unlabel(id, _) | :unblock(id, _) => has_card(board.cards, id)
  }
}

spec fn confirms(reply: Str, revision: Int) -> Bool {
  reply.starts_with("OK ") and reply.ends_with(" revision={revision}")
}

spec fn keeps_cards(was: Board, now: Board, command: Command) -> Bool {
  every card in was.cards { has_card(now.cards, card.id) or command == :remove(card.id) }
}
