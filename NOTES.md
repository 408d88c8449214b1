# Notes

## Open questions
None.

## Rules that always hold
1. Every card is in exactly one column. Dragging one never loses, copies or reorders another, and nor
   does adding, editing or removing one, or changing the columns.
2. No column has more cards than its limit, however many people drag or change columns at once.
3. No card is finished while a card that blocks it is unfinished.
4. My view is the full board with the other cards removed.
5. My card lands between the cards that I dropped it between, if they're still in that column and in
   that order.
6. A refused move changes nothing, and tells me where the card really is.
7. A change that was confirmed, or shown to anyone, survives a crash.
8. Every blocker is a card on the same board, and no cards block each other in a circle.
9. A request changes only the board that it names, and a valid one is refused only if it can't be saved.
10. Each change raises its board's revision by exactly one, and its reply gives that revision.
11. When I say what I saw, a card that I drop at the top or the bottom of a column isn't carried off by
    a neighbor that someone has moved since.
12. So long as I keep reading, I keep my connection and get a reply to each request, whatever other
    clients do and whatever the memory limit is, from 32 MB up.
13. When the columns change, only a card that `into` carries changes its column or becomes finished.
14. When I say what I saw, my card never lands in a different column from the one that had that name on
    my screen.
15. A swap moves both of its cards or neither, and nobody ever sees half of one, even after a crash.
16. After a swap, every other card has the same column and position on the full board.
17. A refused swap changes nothing. Unless it's `bad`, it tells me where my card really is, if both
    cards exist.
18. However long we drag cards, the data folder stays within a bound that depends only on the size of
    our boards.
19. Once slow viewers have caught up or gone, the server works as it did before they came, with no
    restart.

## Other rules that a user would notice
- When two people drag the same card, the first to arrive wins, if the moves say which revision their
  senders saw. `seen` is optional, and a move without it is never refused for being late.
- A refusal's position is on the full board, even for someone who's viewing one label.
- A card is finished while it's in its board's last column. It may be reopened unless it's `needed`.
  That column can be renamed, but always stays last.
- A card that `into` carried counts as moved at that revision. No other change of columns moves a card.
  If two neighbors have been still equally long, a dragged card lands right below `after`.
- A move with `seen` is `stale` if the column that it names was added or renamed since, even if the card
  is already in that column, or the column has got its old name back. Columns from `CREATE`, and those
  that an earlier release saved, count as named at revision 0.
- After any change of columns other than `LIMIT`, each viewer gets a fresh `VIEW`, even if the columns
  ended up as they were. One `VIEW` covers all that they missed.
- If a change of columns has several things wrong with it, the reason is the first of `bad`, `no_board`,
  `no_column`, `last`, `exists`, `quota`, `not_empty`, `blocked` and `full`.
- A limit can't be set below what its column holds.
- There's no sign-in, so anyone who can reach the port may use any board. A board can't be removed.
- A meeting is tens of people, and the speed that README.md gives is enough for that.
- If a move has several things wrong with it, the reason is the first of `stale`, `blocked`, `needed`
  and `full`.
- If a swap has several things wrong with it, the reason is the first of `bad`, `no_board`, `no_card`,
  `stale`, `blocked` and `needed`, whichever of its cards is at fault.
- A swap's blockers are judged as if both cards had moved. So a card that would be finished by trading
  places with its own blocker is `blocked`.
- A card's number is never used again on its board.
- Adding a label or a blocker that's already there succeeds, and so does removing one that isn't.
- A card that's dragged or swapped gets a `SHIFT` even if it ends up in the same place in your view.
- A card's blockers are listed by number even if your view hides them.
- A title can't hold a control character, or an override, embedding or isolate of the text's direction.
  It may hold the plain direction marks U+200E, U+200F and U+061C, which count toward its 256 bytes and
  are sent back unchanged. It can't be blank without them. A lone soft hyphen doesn't count as blank.
- Memory is full once boards and viewers come within 12 MB of 70% of the server's limit (`STET_MEMORY`,
  or else the container's or the machine's). Every `CREATE`, `ADD`, `TITLE`, `LABEL`, `BLOCK`,
  `ADDCOLUMN` and `RENAMECOLUMN` that isn't malformed then gets `ERR unsaved`. The other requests still
  work, so cards can be removed to make room.
- Changes wait their turn if there isn't memory to save them together. One that runs out of memory even
  so gets `ERR unsaved`. So does any change, on any board, while a viewer has yet to read what they're
  due and the memory in use is within 2 MB of 13/16 of the limit.
- While the data folder is being shrunk, changes wait. If that fails, they're still saved if they can be,
  and it's tried again a few megabytes later.
- A connection's first `WATCH` gets `BYE busy` only if boards and caught-up viewers take three quarters of
  the memory limit, as they can after a restart with a lower one.
- A line may have 4,096 bytes. An empty one isn't a request, so it closes the connection.
- A line that's still unfinished after 30 seconds gets `BYE idle`, and isn't run. For a viewer, each
  update starts that time again.
- A connection that isn't watching is closed after 10 minutes of silence. A viewer may stay silent, but
  is dropped if an update has been stuck unread for a minute.
- Memory is short when it's full, or half of the limit is in use. A stuck viewer is then dropped after 10
  seconds, but not before someone who reads 100 KB a second could have read all that they were sent.
