// Lemmas for the proofs that blockers form no cycle, and that the search for one ends. A link is
// one card blocking another.
part of blockers

pub proof fn fewer_links_make_no_cycle(was: [Frozen<Card>], now: [Frozen<Card>]) {
  require every card in now {
    every blocker in card.blockers { blocks(was, blocker, card.id) }
  }

  claim if have_no_cycle(was) { have_no_cycle(now) }
}

// Whether the only link that may be new is the one from `blocker` to `id`.
pub spec fn adds_link(
  was: [Frozen<Card>],
  now: [Frozen<Card>],
  id: CardId,
  blocker: CardId,
) -> Bool {
  every card in now {
    every each in card.blockers {
      blocks(was, each, card.id) or (card.id == id and each == blocker)
    }
  }
}

pub proof fn new_link_makes_no_cycle(
  was: [Frozen<Card>],
  now: [Frozen<Card>],
  id: CardId,
  blocker: CardId,
) {
  require adds_link(was, now, id, blocker), not leads_to(was, blocker, id)
  claim if have_no_cycle(was) { have_no_cycle(now) }

  prove every upstream: Set<CardId> {
    if have_no_cycle(was)
        and upstream.has(blocker)
        and is_closed(was, upstream)
        and not upstream.has(id) {
      have_no_cycle(now)
    }
  } by {
    prove every group: [CardId] { not is_stuck(now, group) } by {
      was_already_stuck(was, now, id, blocker, upstream, group)
    }
  }
}

// If the new blocker is in a stuck group, then the members that it leads to were stuck already.
proof fn was_already_stuck(
  was: [Frozen<Card>],
  now: [Frozen<Card>],
  id: CardId,
  blocker: CardId,
  upstream: Set<CardId>,
  group: [CardId],
) {
  require adds_link(was, now, id, blocker)
  require upstream.has(blocker), is_closed(was, upstream), not upstream.has(id)

  spec members = group.filter(each => upstream.has(each))
  claim if is_stuck(now, group) { is_stuck(was, members) or is_stuck(was, group) }

  if is_stuck(now, group) {
    // Either the group has the new blocker, and the members that it leads to were stuck,
    prove if group.has(blocker) { members.has(blocker) and is_stuck(was, members) }

    // or the new link plays no part, and the whole group was.
    prove if not group.has(blocker) { is_stuck(was, group) }
  }
}

proof fn fewer_outside(cards: [Frozen<Card>], was: Set<CardId>, now: Set<CardId>, id: CardId) {
  require every each in was { now.has(each) }
  require now.has(id)
  decreases cards.size
  claim count_outside(cards, now) <= count_outside(cards, was)
  claim if has_card(cards, id) and not was.has(id) {
    count_outside(cards, now) < count_outside(cards, was)
  }

  if cards.size > 0 { fewer_outside(cards[..cards.size - 1], was, now, id) }
}
