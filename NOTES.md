# Notes

## Open questions
None.

## Rules that always hold
1. Every card is in exactly one column. A change never loses, copies, reorders or finishes a card that it
   doesn't name, or puts one in another column, unless `into` carries that card. After a swap, every other
   card also has the same position on the full board.
2. No column has more cards than its limit, however many people drag or change columns at once.
3. No card is finished while a card that blocks it is unfinished. Every blocker is a card on the same
   board, and no cards block each other in a circle.
4. My view is the full board with the other cards removed.
5. My card lands between the cards that I dropped it between, if they're still in that column and in
   that order.
6. When I say what I saw, my card never lands in a different column from the one that had that name on
   my screen. If I drop it at the top or the bottom, it isn't carried off by a neighbor that someone has
   moved since.
7. A refused move or swap changes nothing. Unless it's `bad`, it tells me where my card really is, if
   each card that it would have moved exists.
8. A request changes only the board that it names, and a valid one is refused only if it can't be saved.
9. Each change raises its board's revision by exactly one, and its reply gives that revision.
10. A change that was confirmed, or shown to anyone, survives a crash. Nobody ever sees half of a swap,
    even after a crash: it moves both of its cards or neither.
11. So long as I keep reading, I keep my connection and get a reply to each request, whatever other
    clients do and whatever the memory limit is, from 32 MB up. Once slow viewers have caught up or gone,
    the server works as it did before they came, with no restart.
12. However long we drag cards, the data folder stays within a bound that depends only on the size of
    our boards.

## Other rules that a user would notice
Requests:
- If a request has several things wrong with it, the reason is the first of these:
  - For a move, `stale`, `blocked`, `needed` and `full`.
  - For a swap, `bad`, `no_board`, `no_card`, `stale`, `blocked` and `needed`, whichever of its cards is
    at fault.
  - For a change of columns, `bad`, `no_board`, `no_column`, `last`, `exists`, `quota`, `not_empty`,
    `blocked` and `full`.
- A column that was added or renamed since `seen` makes a move `stale` even if the card is already in it,
  or it has got its old name back. Columns from `CREATE`, and those saved by a release from before
  columns could change, count as named at revision 0.
- Adding a label or a blocker that's already there succeeds, and so does removing one that isn't.
- A title can't hold a control character, or an override, embedding or isolate of the text's direction.
  It may hold the plain direction marks U+200E, U+200F and U+061C, which count toward its 256 bytes and
  are sent back unchanged. It can't be blank without them. A lone soft hyphen doesn't count as blank.

Views:
- A change of columns sends a fresh `VIEW` even if the columns ended up as they were. One `VIEW` covers
  all that a viewer missed.
- A card that's dragged or swapped gets a `SHIFT` even if it ends up in the same place in your view.
- A card's blockers are listed by number even if your view hides them.

Connections:
- A line may have 4,096 bytes. An empty one isn't a request, so it closes the connection.
- A line that's still unfinished after 30 seconds gets `BYE idle`, and isn't run. For a viewer, each
  update starts that time again.
- If a client closes its sending side, a last line without its newline isn't run.
- A connection that isn't watching is closed after 10 minutes of silence. A viewer may stay silent.

Memory and disk:
- Memory is full once boards and viewers come within 12 MB of 70% of the server's limit. Every `CREATE`,
  `ADD`, `TITLE`, `LABEL`, `BLOCK`, `ADDCOLUMN` and `RENAMECOLUMN` that isn't malformed then gets
  `ERR unsaved`. The other requests still work, so cards can be removed to make room.
- A connection's first `WATCH` gets `BYE busy` only if boards and caught-up viewers take three quarters of
  the limit, as they can after a restart with a lower one.
- Any change, on any board, gets `ERR unsaved` while a viewer has yet to read what they're due and the
  memory in use is within 2 MB of 13/16 of the limit.
- Changes wait their turn if there isn't memory to save them together. One that runs out of memory even
  so gets `ERR unsaved`.
- If shrinking the data folder fails, changes are still saved if they can be, and it's tried again a few
  megabytes later.
