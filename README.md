# Team Card Board
A TCP server for teams' task boards. It settles drags that happen at the same time, enforces column
limits and blockers, and keeps each person's filtered view current. Boards are saved on disk.

    stet build
    tmp/main --listen 127.0.0.1:7400 --data data

There's no sign-in or encryption, so listen only where everyone who can connect may edit every board.

Give it at least 32 MB of memory, which is enough for 55 people to meet on the largest board. Its limit
is `STET_MEMORY`, as in `STET_MEMORY=64M`, or else the container's or the machine's. It takes up to two
clients for each MB.

The data folder stays under 100 MB plus five times the most memory that the boards have taken, however
often they change.

## A session
Connect with any line client, such as `nc 127.0.0.1 7400`, and type the lines that are marked `>`.

    > CREATE web todo doing:1 done
    OK revision=0
    > ADD web todo bug Fix login
    OK card=1 column=todo position=0 revision=1
    > ADD web doing ui Pick colors
    OK card=2 column=doing position=0 revision=2
    > ADD web todo bug,ui Fix menu
    OK card=3 column=todo position=1 revision=3
    > WATCH web bug
    VIEW revision=3 lines=5
    COLUMN todo -
    COLUMN doing 1
    COLUMN done -
    ENTER 1 todo 0 bug - Fix login
    ENTER 3 todo 1 bug,ui - Fix menu
    OK revision=3
    > MOVE web 3 todo before=1 seen=3
    UPDATE revision=4 lines=1
    SHIFT 3 todo 0 bug,ui - Fix menu
    OK card=3 column=todo position=0 revision=4
    > MOVE web 1 doing seen=4
    ERR full card=1 column=todo position=1 revision=4

The team now wants a review step. Everyone who's watching gets a fresh view, and can drag cards there.

    > ADDCOLUMN web review:2 before=done
    VIEW revision=5 lines=6
    COLUMN todo -
    COLUMN doing 1
    COLUMN review 2
    COLUMN done -
    ENTER 3 todo 0 bug,ui - Fix menu
    ENTER 1 todo 1 bug - Fix login
    OK revision=5
    > MOVE web 3 review seen=5
    UPDATE revision=6 lines=1
    SHIFT 3 review 0 bug,ui - Fix menu
    OK card=3 column=review position=0 revision=6

## Requests
A request is a line of UTF-8, with one space between words. Each gets one `OK` or `ERR` line, in order.

| Request | What it does |
|-|-|
| `CREATE board column[:limit] …` | Creates a board with 2 to 32 columns. Cards in the last one are finished. |
| `LIMIT board column limit` | Changes a column's limit, but not to less than it holds. `-` is no limit. |
| `ADDCOLUMN board column[:limit] before=other` | Adds an empty column just before `other`. |
| `RENAMECOLUMN board column name` | Renames a column. It keeps its place, limit and cards. |
| `MOVECOLUMN board column before=other` | Puts a column just before `other`, even if it's already there. |
| `REMOVECOLUMN board column [into=other]` | Removes a column. With `into`, all its cards go to the bottom of `other`, in their order. |
| `ADD board column labels title` | Adds a card at the bottom. `labels` is like `bug,ui`, or `-` for none. A card's number is never used again on its board. |
| `MOVE board card column [after=card] [before=card] [seen=revision]` | Moves a card. |
| `SWAP board card other [seen=revision]` | Gives each of two cards the other's column and position, in one change. |
| `REMOVE board card` | Removes a card, which then blocks no others. |
| `TITLE board card title` | Changes a title. |
| `LABEL board card label`, `UNLABEL board card label` | Adds or removes a label. |
| `BLOCK board card blocker`, `UNBLOCK board card blocker` | Says whether `blocker` has to be finished before `card`. |
| `WATCH board [label]` | Sends the board, or its cards with that label, and keeps that view current. It replaces the connection's last `WATCH`. |

A name has up to 32 of `a-z`, `0-9`, `_` and `-`, and doesn't begin with `-`. A title has up to 256
bytes. The server holds up to 10,000 boards of 2,000 cards, as far as its memory allows. A card has up to
8 labels and 32 blockers.

Each change raises its board's *revision* by one. `ADD`, `MOVE` and `SWAP` reply with where the card
is. So does a `MOVE` that's refused as `stale`, `blocked`, `needed`, `full`, `no_column` or `unsaved`, if
there's such a card, and a `SWAP` that's refused as anything but `bad`, if both cards exist. That
position is on the full board, and 0 is the top.

| `ERR` | Why |
|-|-|
| `stale` | The card, or either card of a swap, was moved after the revision in `seen`, a move's column was added or renamed after it, or the board hasn't reached it. |
| `blocked` | A finished card would have an unfinished blocker. |
| `needed` | The card can't be reopened, because it blocks a finished card. |
| `full` | The column would be over its limit. Cards that your view hides count too. |
| `cycle` | The card would block itself, directly or through others. |
| `last` | The last column can be renamed, but can't be moved or removed. |
| `not_empty` | The column has cards, and there's no `into`. |
| `no_board`, `no_column`, `no_card`, `exists` | The request names something that's missing, or its new name for a board or a column is taken. |
| `quota` | It would go over one of the counts above, or leave a board with one column. |
| `bad`, `unknown` | The arguments are malformed, as when `MOVECOLUMN` or `REMOVECOLUMN` names one column twice or `SWAP` names one card twice, or it isn't a request. `unknown` closes the connection. |
| `unsaved`, `unsure` | Saving failed, as when the disk or the memory is full. After `unsure`, or no reply at all, look at the board before you try again. |

Before it hangs up, the server may send `BYE` and `busy` (it has no room for this client), `stopping`,
`idle` or `too_long`.

## Where a card lands
`after` and `before` are the cards above and below the gap on your screen. `seen` is the revision that
your screen showed when the drag began. When two people drag one card and both send it, the first to arrive
wins. A move without it is never `stale`, so it may undo a move that you never saw.

A neighbor is ignored if it's no longer in that column.
- With both left, the card lands right below `after`. But if they've crossed, or `after` was moved
  since `seen`, it lands next to whichever has been still for longer. In a tie, it lands right below
  `after`.
- With one left, it lands next to that one. But if that one was moved or added since `seen`, it's
  ignored too.
- With neither, it goes to the top if you sent only `before`, and otherwise to the bottom.

A card that `into` carried counts as moved, both as a neighbor and for `stale`. No other change of
columns moves a card.

A move is refused only if it's stale, or if it changes the card's column and is `blocked`, `needed` or
`full`.

## Trading places
When two columns are both full, `SWAP` can send one card on and take another back. It also works within
a column. Every column keeps its count, so a swap is never `full`. Its reply is about `card`.

Both cards count as moved, as neighbors and for `stale`. With `seen`, a swap is `stale` if either card
was moved or added since. It names no column, so renaming one doesn't make it stale. A viewer gets one
`UPDATE`, with a `SHIFT` for each of the two that's in their view.

Blockers still apply, and are judged as if both cards had moved. A swap is `blocked` if the card that it
finishes would have an unfinished blocker, even the one that it trades with. Otherwise it's `needed` if
the card that it reopens blocks a finished one.

## Following a view
`VIEW revision=R lines=N` starts an empty screen, and `UPDATE revision=R lines=N` changes it. N of
these lines follow each:

    COLUMN name limit                                 a column, or its new limit
    LEAVE card                                        it's no longer in your view
    ENTER card column position labels blockers title  it's new to your view
    SHIFT card column position labels blockers title  someone moved it
    EDIT card column position labels blockers title   its title, labels or blockers changed

First take out every card that the N lines name. Then put in each `ENTER`, `SHIFT` and `EDIT`, in
order, at its position. These positions count only the cards in your view.

An update can arrive at any time between replies, and your view is brought up to date before each
reply. Changes to hidden cards send nothing. If you fall behind, one update covers all that you missed.

After a column is added, renamed, moved or removed, you get a `VIEW` in place of an `UPDATE`. It's what
`WATCH` would send, without the `OK`.

## Slow viewers
So long as you keep reading, you keep your connection and get your replies, whatever other clients do.
Reading 100 KB a second always counts.

A viewer who has stopped reading is hung up on after a minute. While memory is short, meaning that it's
full or half of the limit is in use, that's 10 seconds. It's longer only if someone who reads 100 KB a
second could still be busy with what they've been sent, which is 11 seconds for the largest board.

With memory full, changes can get `ERR unsaved` while a crowd is reading a large board, which each viewer
does after a `WATCH` or a change of columns. That lasts only until the crowd has finished or gone.

## What's proved
The proofs cover what the server decides. Reading a request, saving its change and sending the answer are
only tested, so a change that's "accepted" below can still get `unsaved` or `unsure`.

For every board, whatever has been done to it:
- Every card is in exactly one column, no column is over its limit, and no card is finished while a
  card that blocks it is unfinished.
- Each blocker is a card on that board, and no cards block each other in a circle.

For each change to a board:
- Adding a card puts it last, with a number that its board has never used. Removing one takes out only
  that card, and takes it off the others' blockers. The others keep their order.
- Changing a title, a label, a blocker or a limit changes just that, and moves no card.
- A move puts its card in the column that was asked for. It keeps that card's title, labels and
  blockers, and it loses, changes and reorders no other card.
- The card lands exactly as "Where a card lands" says. So it's between its neighbors if both are still
  in that column and in that order. It touches one of them if both are still there, or if one is and
  hasn't been moved since `seen`.
- A card that's dropped at the top or the bottom of a column lands there if its neighbor has been moved
  since `seen`.
- A move that sends `seen` never undoes a later move of its card, and never puts it in a column that was
  added or renamed later.

For each swap:
- Both cards move or neither does. Each gets the column and the position that the other had on the full
  board, counts as moved at that revision, and keeps its title, labels and blockers.
- Every other card is unchanged, and keeps its column and position. Every column keeps its count.
- It's accepted exactly if it names two different cards of the board, isn't stale, and leaves no finished
  card with an unfinished blocker. So no limit stops it, and nor does a column's new name.
- One that sends `seen` never undoes a later move of either card.

For each change of columns:
- A new column is empty, and a new or moved one is just before `other`. A renamed one keeps its place,
  limit and cards. The other columns keep their names, limits and order, and the last one stays last.
- No card is lost, copied or reordered. Only a card that `into` carries changes its column, becomes
  finished or counts as moved.
- Those cards all go to the bottom of `other`, in their order, with their titles, labels and blockers,
  and they all count as moved. After a refusal, none has gone.

For each request other than `WATCH`:
- It's accepted if it names things that exist, isn't stale, makes no cycle, and breaks no limit,
  blocker or quota. `CREATE` needs a new name and 2 to 32 different columns. A column's new name has to
  be free. One that's moved or removed can't be the last or be its own `other`, and one that's removed
  without `into` has to be empty. Anything else is refused, and changes nothing.
- It leaves the other boards alone, and no card leaves its board except the one that `REMOVE` names.
- A new board's revision is 0, each change adds exactly one, and its `OK` line ends with that revision.
- The reply to a `MOVE` gives the card's number, its true column and position, and the revision, even
  if the board refuses it. So does the reply to a `SWAP` of two different cards that exist.

For a viewer:
- A view is the full board with the other cards removed. From any earlier view, following the update
  gives exactly the current view's cards, in order, and it carries no card that the view hides.
- An update starts from an empty screen, with every column in order, exactly if there's no earlier view,
  or a column has been added, renamed, moved or removed since that view.
- An `ENTER`, `SHIFT` or `EDIT` line gives the number, column, position, blockers and title that the
  update has for its card.
- While a viewer waits, their cards are exchanged for the newest version's copies, to save memory. That
  leaves their view as it was, unless the columns have changed and it's dropped. In an update that's being
  sent, it changes no card's number, column, position, labels, blockers or title.

No line makes the parser panic, and no board makes the search for a cycle panic or run forever.

The proofs assume that Stet's store gives back the rows that were put in it, and that memory doesn't
run out.

## What's only tested
- That a line is parsed as the request that it spells, and that its arguments reach the right change.
- Which characters a title may have.
- The rest of the text of replies and updates, such as a card's labels and the `VIEW`, `UPDATE` and
  `LEAVE` lines, and that those lines are all sent, in order.
- That a reply to `ADD`, or to a move or a swap that's `unsaved`, looks up the right card, and that
  such a swap gets a position only if both cards exist.
- That each viewer is sent the updates for their own board and label, when they're due, and that each
  update starts from the view that they were last sent.
- Which reason a refusal gives, whether an update says `ENTER`, `SHIFT` or `EDIT`, the text of its
  `COLUMN` lines, and which columns an `UPDATE` lists.
- That an update leaves out the cards that haven't changed, so changes to hidden cards send nothing.
- That requests which arrive together are carried out one at a time.
- That a change which was confirmed or shown survives a crash, a power loss or a failing disk.
- That a swap is saved whole and sent in one `UPDATE`, so nobody sees half of it, even after a crash.
- That cards can still be swapped, and cards and columns moved and removed, when boards have filled the
  memory.
- That when memory is short, everyone who keeps reading keeps their connection and their view, and each
  drag, swap or change of columns gets `OK` or `ERR unsaved`.
- That the server works as before once slow viewers have caught up or gone, and that 32 MB is enough for
  a meeting.
- The bound on the data folder.
- The longest line, the time limits for a line, a silent client and a stuck viewer, and each `BYE`.

The tests compare the server with a plain model, on one board and on two, and run it with racing clients
and simulated faults. The scripts in test/ run the built server with the largest board, and fill it with
clients and with cards. They also hold meetings on it, stall its viewers and measure its
data folder, at 32 to 256 MB. The compiler checks that boards which earlier releases saved can be read.

The scripts in slow/ take minutes, so the gate leaves them out. Run one in an empty folder, as in
`PROGRAM=$PROJECT/tmp/main PORT=7400 stet run $PROJECT/slow/full_house.stet`.

## What's checked as it runs
- On every save: no board is removed, and one that changes gets the next revision. This is proved too.
- On reading a board from the disk: the rules above for every board, except that it has no circle of
  blockers. That proof starts from an empty server, so it doesn't cover data from anywhere else.

## Limits of the design
The server is meant for meetings of tens of people.

A board is saved and compared whole. On a test machine, a move took about 1 ms with 200 cards and 20
viewers. With 2,000 cards it took 10 to 15 ms, and about 200 ms if 500 people were watching. When all
500 dragged at once, it took over half a minute to answer them. The largest cards take about 1 KB of
memory each. With memory full, changes to a large board are saved one at a time, and 55 people who
dragged at once were answered in 2 to 3 seconds.

Each change writes its whole board to the disk, so the data folder has to be shrunk from time to time. All
changes wait for that, though views don't. With memory full, it took 0.1 s at 32 MB, after every 40 or so
drags on the largest board, and 1.3 s at 256 MB, after every few hundred.

A change of columns sends every viewer their whole view, which is over 1 MB for the largest board. A viewer
who is slow to read it takes about 60 KB of memory, and up to 1 KB more for each card that changes meanwhile.

A board can't be removed.

## The code
In src/, **board** has the rules, with **board_columns**, **placement** and **blockers**, and **view**
works out updates.
**protocol** parses requests, **commands** carries them out on the stored **state**, and **replies**
words the answers. **talk** handles a connection, and **viewer** keeps its view current.
**memory** decides what there's room for, **stall** when a viewer has stopped reading, and **disk** when to
shrink the data folder.
**board_allows** says which changes have to be accepted, and the **_lemmas** files hold proofs.
