# Notes

## Open questions
SPEC.md is a short brief. These are the guesses that its owner is likeliest to want changed.

- **Who wins when two people drag the same card?** The first to arrive, if the moves say which
  revision their senders saw. The second is refused, and told where the card is. A move that doesn't
  say is never refused for being late.
- **Which position should a refused move give?** It's the one on the full board, even for someone who's
  viewing one label. The alternative is to add the position in their view.
- **What does "finished" mean?** A card is finished while it's in its board's last column.
- **May a finished card be reopened?** Yes, unless a finished card is blocked by it. That one has to
  be reopened first.
- **May a limit be set below what a column holds?** No, so a column is never over its limit.
- **Who may use a board?** Anyone who can reach the port. The brief mentions no accounts. So one
  stranger can remove any card, take every connection, or use up all 10,000 boards for good, since a
  board can't be removed. The alternative is a token, and a request that removes a board.
- **How large is a meeting?** The design suits tens of people on a board, and is slow for hundreds on
  the largest one (README.md has the times). The alternative is to save and compare single cards.

## Rules that always hold
1. Every card is in exactly one column. Dragging one never loses, copies or reorders another, and nor
   does adding, editing or removing one.
2. No column has more cards than its limit, however many people drag at once.
3. No card is finished while a card that blocks it is unfinished.
4. My view is the full board with the other cards removed.
5. My card lands between the cards that I dropped it between, if they're still in that column and in
   that order.
6. A refused move changes nothing, and tells me where the card really is.
7. A change that was confirmed, or shown to anyone, survives a crash.
8. Every blocker is a card on the same board, and no cards block each other in a circle.
9. A request changes only the board that it names, and a valid one is refused only if it can't be saved.
10. Each change raises its board's revision by exactly one, and its reply gives that revision.
11. When I say what I saw, a card that I drop at the top or the bottom of a column isn't carried off by
    a neighbor that someone has moved since.

## Other rules that a user would notice
- If a move has several things wrong with it, the reason is the first of `stale`, `blocked`, `needed`
  and `full`.
- A card's number is never used again on its board.
- Adding a label or a blocker that's already there succeeds, and so does removing one that isn't.
- A card that's dragged gets a `SHIFT` even if it ends up in the same place in your view.
- A card's blockers are listed by number even if your view hides them.
- A title can't hold a control character, or an override, embedding or isolate of the text's direction.
  It may hold the plain direction marks U+200E, U+200F and U+061C, which count toward its 256 bytes and
  are sent back unchanged. It can't be blank without them. A lone soft hyphen doesn't count as blank.
- Memory is full once boards and viewers come within 12 MB of 70% of the server's limit (`STET_MEMORY`,
  or else the container's or the machine's). Every `CREATE`, `ADD`, `TITLE`, `LABEL` and `BLOCK` then
  gets `ERR unsaved`. The other requests still work, so cards can be removed to make room.
- A line may have 4,096 bytes. An empty one isn't a request, so it closes the connection.
- A line that's still unfinished after 30 seconds gets `BYE idle`, and isn't run. For a viewer, each
  update starts that time again.
- A connection that isn't watching is closed after 10 minutes of silence. A viewer may stay silent, but
  is dropped if an update has been stuck unread for a minute.
