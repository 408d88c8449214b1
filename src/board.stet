// One board, and the rules for changing it. Other modules can't write its fields.
part board_allows, board_columns, board_lemmas

import server/store
import ./blockers
import ./card {
  Card, CardId, Cards, all_but, has_card, has_unique_ids, in_column, is_above, is_at_bottom,
  is_at_top, is_edited, max_cards, same_places, was_moved_since, with_one,
}
import ./placement { Gap }
import ./refusal { Refusal }
import ./words { Name, Title }

const max_columns = 32
const max_labels = 8
const max_blockers = 32

pub data Column {
  name: Name,
  limit: Size?,
  named_at: Int = 0,  // The revision of its board that added it or last renamed it.
}

pub type Board {
  pub readonly columns: List<Column>,
  pub readonly cards: Cards = [],
  pub readonly revision: Int = 0,  // How many times it has been changed.
  cards_added: Int = 0,
  pub readonly column_changes: Int = 0,  // How many changes added, renamed, moved or removed one.
}
  claim 2 <= @columns.size <= max_columns
  claim @cards.size <= max_cards
  claim every card in @cards {
    card.labels.size <= max_labels and card.blockers.size <= max_blockers
  }

  // A name means one column.
  // allow(slow-guard): a board has at most `max_columns` columns
  claim has_unique_names(@columns)

  // Someone who has seen the latest revision has seen every move.
  claim every card in @cards { card.placed_at <= @revision }

  // A new card's number isn't in use.
  claim every card in @cards { Int(card.id) <= @cards_added }

  // Each blocker is a card on this board, so a new card's number isn't in use as a blocker either.
  claim blockers.are_all_present(@cards)

  // **One column.** Every card is in exactly one column.
  // allow(slow-guard): a board has at most `max_cards` cards
  claim has_unique_ids(@cards) and every card in @cards { card.column < @columns.size }

  // **Limits.** No column has more cards than its limit.
  // allow(slow-guard): a board has at most `max_columns` columns and `max_cards` cards
  claim every index, column in @columns {
    if column.limit is some(limit) { @cards.count(card => card.column == index) <= limit }
  }

  // **Blockers.** No card is finished while a card that blocks it is unfinished.
  // allow(slow-guard): a board has at most `max_cards` cards
  claim every card in @cards {
    if card.column == @columns.size - 1 {
      every other in @cards {
        other.column == card.column or not card.blockers.has(other.id)
      }
    }
  }

  // The claims below cover each method that changes a board, including any that's added later.

  // **Revisions.** A change raises the revision by exactly one, and a refusal changes nothing.
  claim every method {
    if succeeds { @revision == old @revision + 1 } else { identical(self, old self) }
  }

  // **No lost cards.** Only these add, lose, move or reorder a card, or renumber its column.
  claim every method except [add, remove, move, swap, add_column, move_column, remove_column] {
    same_places(@cards, old @cards)
  }

  // Nothing else touches the columns or their limits.
  claim every method except [set_limit, add_column, rename_column, move_column, remove_column] {
    @columns == old @columns
  }

  claim every method except [add_column, rename_column, move_column, remove_column] {
    @column_changes == old @column_changes
  }

  // **Names.** A column that gets a name says when, and no change hides that from a later move.
  claim every method {
    every column in @columns {
      column.named_at > old @revision
        or any was in old @columns { was.name == column.name and was.named_at == column.named_at }
    }
  }

  // **The finished column** stays last. Renaming it leaves it there too.
  claim every method except [rename_column] { @columns.last()?.name == (old @columns).last()?.name }

  // **Cycles.** No change makes cards block each other in a circle. A new board has no cards.
  claim every method {
    if blockers.have_no_cycle(old @cards) { blockers.have_no_cycle(@cards) }
  }

  // Numbers that have been used stay used.
  claim every method { @cards_added >= old @cards_added }

pub Board is store.Row

// A board needs at least a column for finished cards, which is the last, and one for the others.
pub fn Board.new(take columns: List<Column>) -> Board {
  claim succeeds == allows_columns(old columns)
  claim if succeeds {
    result.columns == old columns and result.cards.is_empty() and result.revision == 0
  }

  if columns.size > max_columns { fail Refusal.quota }
  names = Set.of(columns.map(column => column.name))
  if columns.size < 2 or names.size != columns.size { fail Refusal.bad }
  Board { columns }
}

spec fn has_unique_names(columns: [Column]) -> Bool {
  every i in 0..columns.size {
    every j in 0..i { columns[i].name != columns[j].name }
  }
}

// ## Finding things

// Where a card is on the full board. The top of a column is position 0.
pub data Location { card: CardId, column: Name, position: Size, revision: Int }

pub fn Board.locate(self, id: CardId) -> Location {
  claim succeeds == @cards.any(card => card.id == id)
  claim if succeeds { result.card == id and result.revision == @revision }
  claim if succeeds {
    every card in @cards {
      if card.id == id {
        result.column == @columns[card.column].name
          and @cards.filter(other => other.column == card.column).get(result.position) == card
      }
    }
  }

  at = @index_of(id)
  column = @cards[at].column
  prove @cards == @cards[..at] + @cards[at..]
  proof filter_join(@cards[..at], @cards[at..], card => card.column == column)
  Location {
    card: id,
    column: @columns[column].name,
    position: @cards[..at].count(card => card.column == column),
    revision: @revision,
  }
}

fn Board.index_of(self, id: CardId) -> Size {
  @cards.find_where(card => card.id == id) else fail Refusal.no_card
}

fn Board.column_named(self, name: Name) -> Size {
  claim if succeeds { result < @columns.size and @columns[result].name == name }

  @columns.find_where(column => column.name == name) else fail Refusal.no_column
}

// The column for finished cards.
fn Board.done(self) -> Size { @columns.size - 1 }

fn Board.card_count(self, column: Size) -> Size { @cards.count(card => card.column == column) }

fn Board.is_full(self, column: Size) -> Bool {
  @columns[column].limit is some(limit) and @card_count(column) >= limit
}

// Whether the sender hasn't seen the last change to what they're moving, or says that they've seen
// a revision that's yet to come.
fn Board.is_stale(self, seen: Int?, last_change: Int) -> Bool {
  seen is some(revision) and not (last_change <= revision <= @revision)
}

// ## Columns

pub fn Board.set_limit(edit self, column_name: Name, limit: Size?) {
  claim succeeds == (old self).allows_limit(column_name, limit)
  claim @cards == old @cards
  claim if succeeds {
    spec column = (old self).column_named(column_name)
    @columns == (old @columns).with_item_at(column, Column { ..(old @columns)[column], limit })
  }

  column = @column_named(column_name)
  if limit is some(most) and @card_count(column) > most { fail Refusal.full }

  @revision += 1
  @columns[column].limit = limit
}

// ## Cards

// Adds a card at the bottom of a column.
pub fn Board.add(edit self, column_name: Name, title: Title, labels: [Name]) -> CardId {
  claim succeeds == (old self).allows_add(column_name, labels)

  // The new card goes after all the others, which stay as they were.
  claim if succeeds {
    @cards.last() is some(card)
      and @cards == old @cards + [card]
      and card.id == result
      and @columns[card.column].name == column_name
      and card.title == title
      and (every label: Name { card.labels.has(label) == labels.has(label) })
      and card.blockers.is_empty()
      and card.placed_at == @revision
  }

  // Its number has never been used on this board.
  claim if succeeds { old @cards_added < Int(result) <= @cards_added }

  column = @column_named(column_name)
  distinct_labels = Set.of(labels).keys()
  if @cards.size >= max_cards or distinct_labels.size > max_labels { fail Refusal.quota }
  if @is_full(column) { fail Refusal.full }

  @revision += 1
  @cards_added += 1
  id = CardId(@cards_added)
  @cards.push(Frozen.of(Card { id, column, title, labels: distinct_labels, placed_at: @revision }))

  // A new card has no blockers, so it closes no circle.
  proof blockers.fewer_links_make_no_cycle(old @cards, @cards)
  id
}

// Removes a card, which then blocks no others.
pub fn Board.remove(edit self, id: CardId) {
  claim succeeds == has_card(old @cards, id)

  // The others stay in their order, and lose nothing but this blocker.
  claim if succeeds {
    spec others = all_but(old @cards, id)
    @cards.size == others.size
      and every i, was in others { @cards[i].value == was.without_blocker(id) }
  }

  at = @index_of(id)
  proof card.all_but_one(@cards, at)
  proof card.removal_keeps_others(@cards, at)
  _ = @cards.remove(at)
  @revision += 1
  spec kept = @cards
  prove every card in kept {
    every blocker in card.blockers { blocker == id or has_card(kept, blocker) }
  }

  for index, edit card in @cards {
    invariant @cards.size == kept.size and every i, was in kept {
      @cards[i].value == if i < index { was.without_blocker(id) } else { was.value }
    }

    if card.blockers.has(id) { card.edit_value(blocked => blocked.drop_blocker(id)) }
  }

  prove every other: CardId { has_card(@cards, other) == has_card(kept, other) }
  prove blockers.are_on_board(@cards)
  proof blockers.fewer_links_make_no_cycle(old @cards, @cards)
}

pub fn Board.set_title(edit self, id: CardId, title: Title) {
  claim succeeds == has_card(old @cards, id)
  claim if succeeds {
    is_edited(@cards, old @cards, id, card => Card { ..card, title })
  }

  at = @index_of(id)
  @revision += 1
  @cards[at].edit_value(card => { card.title = title })
}

pub fn Board.label(edit self, id: CardId, label: Name) {
  claim succeeds == (old self).allows_label(id, label)
  claim if succeeds {
    is_edited(@cards, old @cards, id, card => Card { ..card, labels: with_one(card.labels, label) })
  }

  at = @index_of(id)
  var card = @cards[at].value
  card.labels.push_unique(label)
  if card.labels.size > max_labels { fail Refusal.quota }

  @revision += 1
  @cards[at] = Frozen.of(card)
}

pub fn Board.unlabel(edit self, id: CardId, label: Name) {
  claim succeeds == has_card(old @cards, id)
  claim if succeeds {
    is_edited(@cards, old @cards, id, card => Card {
      ..card,
      labels: card.labels.filter(each => each != label),
    })
  }

  at = @index_of(id)
  @revision += 1
  @cards[at].edit_value(card => card.labels.retain(each => each != label))

  // No card has gained a blocker.
  proof blockers.fewer_links_make_no_cycle(old @cards, @cards)
}

// ## Moves

pub fn Board.move(edit self, id: CardId, column_name: Name, gap: Gap) {
  // No other card is lost, copied, changed or reordered.
  claim all_but(@cards, id) == all_but(old @cards, id)

  // The card is in the column that was asked for, and takes its title, labels and blockers along.
  claim if succeeds {
    any card in @cards { card.id == id and @columns[card.column].name == column_name }
  }

  claim every was in old @cards {
    every now in @cards {
      was.id != now.id
        or now.value == Card { ..was.value, column: now.column, placed_at: now.placed_at }
    }
  }

  // **Races.** Nobody undoes a move that they haven't seen, if they say what they saw.
  claim if succeeds and gap.seen is some(seen) {
    every card in old @cards { card.id != id or card.placed_at <= seen <= old @revision }
  }

  claim if succeeds {
    every card in @cards { card.id != id or card.placed_at > old @revision }
  }

  // Nor does their card go to a column that has got its name since.
  claim if succeeds and gap.seen is some(seen) {
    every card in @cards { card.id != id or @columns[card.column].named_at <= seen }
  }

  // **Neighbors.** It lands between its neighbors, if they're still in that column and in order.
  claim if succeeds {
    spec target = @column_named(column_name)
    if is_above(old @cards, target, gap.after, gap.before)
        and gap.after != id
        and gap.before != id {
      is_above(@cards, target, gap.after, id) and is_above(@cards, target, id, gap.before)
    }
  }

  // **Ends.** A drop at the top or the bottom stays there if its neighbor has been moved since.
  claim if succeeds and gap.after is none and was_moved_since(old @cards, gap.before, gap.seen) {
    is_at_top(@cards, id)
  }

  claim if succeeds and gap.before is none and was_moved_since(old @cards, gap.after, gap.seen) {
    is_at_bottom(@cards, id)
  }

  // **Landing.** Its position is the one that README.md gives, whichever neighbors are left.
  claim if succeeds {
    every at, card in @cards {
      if card.id == id {
        in_column(@cards[..at], card.column).size
          == placement.landing(in_column(all_but(old @cards, id), card.column), gap)
      }
    }
  }

  // **Fairness.** A move is refused only if it names nothing, is stale, or would break a rule.
  claim succeeds == (old self).allows_move(id, column_name, gap.seen)

  from = @index_of(id)
  column = @column_named(column_name)
  if @refusal_to_move(@cards[from].value, column, gap.seen) is some(reason) { fail reason }

  @revision += 1
  proof card.all_but_one(@cards, from)
  proof card.removal_keeps_order(@cards, from, column, gap.after, gap.before)
  moved = Card { ..@cards.remove(from).value, column, placed_at: @revision }
  spec others = @cards
  to = placement.drop_card(edit @cards, moved, gap)
  proof card.all_but_one(@cards, to)
  prove @cards[..to] + @cards[to + 1..] == others
  proof card.removal_keeps_others(old @cards, from)
  proof card.removal_keeps_others(@cards, to)
  prove blockers.are_on_board(@cards)
  proof blockers.fewer_links_make_no_cycle(old @cards, @cards)
}

fn Board.refusal_to_move(self, card: Card, column: Size, seen: Int?) -> Refusal? {
  proved require column < @columns.size, @cards.has(Frozen.of(card))
  claim (result is none) == @may_move(card, column, seen)

  // If the column was named since, that name may have meant another one on the sender's screen.
  if @is_stale(seen, max(card.placed_at, @columns[column].named_at)) { return :stale }
  if column == card.column { return none }
  if column == @done() and blockers.is_waiting(@cards, @done(), card) { return :blocked }
  if card.column == @done() and blockers.is_needed(@cards, @done(), card.id) { return :needed }
  if @is_full(column) { :full } else { none }
}

// ## Swaps

// Gives each of two cards the other's column and position.
pub fn Board.swap(edit self, id: CardId, other_id: CardId, seen: Int?) {
  // **Fairness.** A swap is refused only if it doesn't name two cards, is stale, or would break a
  // rule.
  claim succeeds == (old self).allows_swap(id, other_id, seen)

  // **Both cards** move, count as moved, and are otherwise unchanged.
  claim if succeeds {
    takes_place_of(@cards, old @cards, id, other_id, @revision)
      and takes_place_of(@cards, old @cards, other_id, id, @revision)
  }

  // **Other cards** are unchanged, and have as many above them as before.
  claim @cards.size == old @cards.size and every at, was in old @cards {
    if was.id != id and was.id != other_id {
      @cards[at] == was
        and count_in(@cards[..at], was.column) == count_in((old @cards)[..at], was.column)
    }
  }

  // Every column keeps its count.
  claim every column: Int { count_in(@cards, column) == count_in(old @cards, column) }

  // **Races.** Nobody undoes a move that they haven't seen, if they say what they saw.
  claim if was_moved_since(old @cards, id, seen) or was_moved_since(old @cards, other_id, seen) {
    fails
  }

  if id == other_id { fail Refusal.bad }
  (at, other_at) = (@index_of(id), @index_of(other_id))
  if @refusal_to_swap(at, other_at, seen) is some(reason) { fail reason }

  @revision += 1
  trade_places(edit @cards, at, other_at, @revision)
  proof same_columns_keep_positions(old @cards, @cards)
  proof same_links_keep_rules(old @cards, @cards)
}

fn Board.refusal_to_swap(self, at: Size, other_at: Size, seen: Int?) -> Refusal? {
  proved require at < @cards.size, other_at < @cards.size, at != other_at
  claim (result is none) == @may_swap(@cards[at].value, @cards[other_at].value, seen)

  if @is_stale(seen, max(@cards[at].placed_at, @cards[other_at].placed_at)) { return :stale }

  // Blockers are judged as if both cards had moved, since one of them may block the other.
  var traded = copy @cards
  trade_places(edit traded, at, other_at, @revision)
  (pair, done) = ([traded[at], traded[other_at]], @done())
  if pair.any(card => card.column == done and blockers.is_waiting(traded, done, card.value)) {
    return :blocked
  }

  if pair.any(card => card.column != done and blockers.is_needed(traded, done, card.id)) {
    return :needed
  }

  none
}

fn trade_places(edit cards: Cards, at: Size, other_at: Size, revision: Int) {
  proved require at < cards.size, other_at < cards.size, at != other_at

  (one, other) = (cards[at].value, cards[other_at].value)
  cards[at] = Frozen.of(Card { ..other, column: one.column, placed_at: revision })
  cards[other_at] = Frozen.of(Card { ..one, column: other.column, placed_at: revision })
}

// Whether the card `id` was moved at this revision to the column and the position that `other_id`
// had.
spec fn takes_place_of(
  now: [Frozen<Card>],
  was: [Frozen<Card>],
  id: CardId,
  other_id: CardId,
  revision: Int,
) -> Bool {
  now.size == was.size and every card in was {
    every at, other in was {
      if card.id == id and other.id == other_id {
        now[at].value == Card { ..card.value, column: other.column, placed_at: now[at].placed_at }
          and now[at].placed_at == revision
          and count_in(now[..at], other.column) == count_in(was[..at], other.column)
      }
    }
  }
}

// ## Blockers

pub fn Board.block(edit self, id: CardId, blocker: CardId) {
  claim succeeds == (old self).allows_block(id, blocker)
  claim if succeeds {
    any card in @cards { card.id == id and card.blockers.has(blocker) }
  }

  claim if succeeds {
    is_edited(@cards, old @cards, id, card => Card {
      ..card,
      blockers: with_one(card.blockers, blocker),
    })
  }

  at = @index_of(id)
  blocker_is_finished = @cards[@index_of(blocker)].column == @done()
  var card = @cards[at].value
  if blockers.depends_on(@cards, blocker, id) { fail Refusal.cycle }
  if card.column == @done() and not blocker_is_finished { fail Refusal.blocked }
  card.blockers.push_unique(blocker)
  if card.blockers.size > max_blockers { fail Refusal.quota }

  @revision += 1
  @cards[at] = Frozen.of(card)
  proof blockers.new_link_makes_no_cycle(old @cards, @cards, id, blocker)
}

pub fn Board.unblock(edit self, id: CardId, blocker: CardId) {
  claim succeeds == has_card(old @cards, id)
  claim if succeeds {
    is_edited(@cards, old @cards, id, card => card.without_blocker(blocker))
  }

  at = @index_of(id)
  @revision += 1
  @cards[at].edit_value(card => card.drop_blocker(blocker))
  proof blockers.fewer_links_make_no_cycle(old @cards, @cards)
}
