# Team Card Board
This is a server for the task boards that teams use in their morning meetings. Work is kept as cards in
columns, and everyone drags cards at once, often while viewing only those with one label. The server
decides where each card lands, tells each viewer what changed, and saves the boards on disk. Clients
talk to it in lines of text, over TCP.

It makes three promises:
1. Every card is in exactly one column, and no move takes a column over its limit.
2. A filtered view always matches the full board with the other cards removed.
3. A card can't be finished before the cards that block it.

[What's proved and what's only tested](#whats-proved-and-whats-only-tested) says how far each is proved.

## Running a board
Build the server and start it. It keeps the boards in the folder `data`, and Ctrl-C stops it.

    stet build
    tmp/main --listen 127.0.0.1:7400 --data data

In another terminal, connect with any line client, such as `nc 127.0.0.1 7400`. If you have none, bash
can be one:

    bash -c 'exec 3<>/dev/tcp/127.0.0.1/7400; cat >&3 </dev/tty & cat <&3; kill $!'

Type the lines that are marked `>`, without that mark. The others are what the server sends. They create a
board whose `doing` column holds one card, add three cards, watch just the bugs, and try two drags.

    > CREATE web todo doing:1 done
    OK revision=0
    > ADD web todo bug Fix login
    OK card=1 column=todo position=0 revision=1
    > ADD web doing ui Pick colors
    OK card=2 column=doing position=0 revision=2
    > ADD web todo bug,ui Fix menu
    OK card=3 column=todo position=1 revision=3
    > WATCH web bug
    VIEW revision=3 lines=5
    COLUMN todo -
    COLUMN doing 1
    COLUMN done -
    ENTER 1 todo 0 bug - Fix login
    ENTER 3 todo 1 bug,ui - Fix menu
    OK revision=3
    > MOVE web 3 todo before=1 seen=3
    UPDATE revision=4 lines=1
    SHIFT 3 todo 0 bug,ui - Fix menu
    OK card=3 column=todo position=0 revision=4
    > MOVE web 1 doing seen=4
    ERR full card=1 column=todo position=1 revision=4

The team now wants a review step. Everyone who's watching gets a fresh view, and can drag cards there.

    > ADDCOLUMN web review:2 before=done
    VIEW revision=5 lines=6
    COLUMN todo -
    COLUMN doing 1
    COLUMN review 2
    COLUMN done -
    ENTER 3 todo 0 bug,ui - Fix menu
    ENTER 1 todo 1 bug - Fix login
    OK revision=5
    > MOVE web 3 review seen=5
    UPDATE revision=6 lines=1
    SHIFT 3 review 0 bug,ui - Fix menu
    OK card=3 column=review position=0 revision=6

## Looking after the server
There's no sign-in or encryption, so listen only where everyone who can connect may edit every board.

Give it at least 32 MB of memory, which is enough for 55 people to meet on the largest board. Its limit
is `STET_MEMORY`, as in `STET_MEMORY=64M`, or else the container's or the machine's. It takes up to two
clients for each MB.

The data folder stays under 100 MB plus five times the most memory that the boards have taken, however
often they change.

| Exit code | What it means |
|-|-|
| 0 | The server was asked to stop, and stopped cleanly. |
| 1 | It failed for a reason that has no code of its own, as when its port is in use. |
| 2 | An option is wrong, `--listen` is missing, or this release can't use the data. |
| 3 | Another server is using the data folder. |
| 4 | The data is damaged. |

Stet's runtime has three more: 101 for a panic outside any connection, 102 for running out of memory, and
143 for a stop that interrupted a write.

A crash by itself loses no confirmed change. But if a data file is cut short after a crash, the server
can't tell that from an unfinished write. It starts, and opens the boards at an earlier revision. After a
clean stop, the same damage gets exit code 4.

This release opens the data of all earlier ones. A release from before columns could change refuses the
data once they have changed.

## Requests
A request is a line of UTF-8, with one space between words. Each gets one `OK` or `ERR` line, in order.

| Request | What it does |
|-|-|
| `CREATE board column[:limit] …` | Creates a board with 2 to 32 columns. Cards in the last one are finished. |
| `LIMIT board column limit` | Changes a column's limit, but not to less than it holds. `-` is no limit. |
| `ADDCOLUMN board column[:limit] before=other` | Adds an empty column just before `other`. |
| `RENAMECOLUMN board column name` | Renames a column. It keeps its place, limit and cards. |
| `MOVECOLUMN board column before=other` | Puts a column just before `other`, even if it's already there. |
| `REMOVECOLUMN board column [into=other]` | Removes a column. With `into`, all its cards go to the bottom of `other`, in their order. |
| `ADD board column labels title` | Adds a card at the bottom. `labels` is like `bug,ui`, or `-` for none. A card's number is never used again on its board. |
| `MOVE board card column [after=card] [before=card] [seen=revision]` | Moves a card. |
| `SWAP board card other [seen=revision]` | Gives each of two cards the other's column and position, in one change. |
| `REMOVE board card` | Removes a card, which then blocks no others. |
| `TITLE board card title` | Changes a title. |
| `LABEL board card label`, `UNLABEL board card label` | Adds or removes a label. |
| `BLOCK board card blocker`, `UNBLOCK board card blocker` | Says whether `blocker` has to be finished before `card`. |
| `WATCH board [label]` | Sends the board, or its cards with that label, and keeps that view current. It replaces the connection's last `WATCH`. |

A name has up to 32 of `a-z`, `0-9`, `_` and `-`, and doesn't begin with `-`. A title has up to 256
bytes. The server holds up to 10,000 boards of 2,000 cards, as far as its memory allows. A card has up to
8 labels and 32 blockers. The largest number in a request is 2^56, or 72057594037927936, and a larger one
is `bad`.

Each change raises its board's *revision* by one. `ADD`, `MOVE` and `SWAP` reply with where the card
is. So does a `MOVE` that's refused as `stale`, `blocked`, `needed`, `full`, `no_column` or `unsaved`, if
there's such a card, and a `SWAP` that's refused as anything but `bad`, if both cards exist. That
position is on the full board, and 0 is the top.

| `ERR` | Why |
|-|-|
| `stale` | The card, or either card of a swap, was moved after the revision in `seen`, a move's column was added or renamed after it, or the board hasn't reached it. |
| `blocked` | A finished card would have an unfinished blocker. |
| `needed` | The card can't be reopened, because it blocks a finished card. |
| `full` | The column would be over its limit. Cards that your view hides count too. |
| `cycle` | The card would block itself, directly or through others. |
| `last` | The last column can be renamed, but can't be moved or removed. |
| `not_empty` | The column has cards, and there's no `into`. |
| `no_board`, `no_column`, `no_card`, `exists` | The request names something that's missing, or its new name for a board or a column is taken. |
| `quota` | It would go over one of the counts above, or leave a board with one column. |
| `bad`, `unknown` | The arguments are malformed, as when `MOVECOLUMN` or `REMOVECOLUMN` names one column twice or `SWAP` names one card twice, or it isn't a request. `unknown` closes the connection. |
| `unsaved`, `unsure` | Saving failed, as when the disk or the memory is full. After `unsure`, or no reply at all, look at the board before you try again. |

Before it hangs up, the server may send `BYE` and `busy` (it has no room for this client), `stopping`,
`idle` or `too_long`. If a connection's first line is one of HTTP, such as `GET / HTTP/1.1`, it's closed
with no reply and nothing on it is run. That keeps a web page from sending requests through a browser.

## Where a card lands
`after` and `before` are the cards above and below the gap on your screen. `seen` is the revision that
your screen showed when the drag began. When two people drag one card and both send it, the first to arrive
wins. A move without it is never `stale`, so it may undo a move that you never saw.

A neighbor is ignored if it's no longer in that column.
- With both left, the card lands right below `after`. But if they've crossed, or `after` was moved
  since `seen`, it lands next to whichever has been still for longer. In a tie, it lands right below
  `after`.
- With one left, it lands next to that one. But if that one was moved or added since `seen`, it's
  ignored too.
- With neither, it goes to the top if you sent only `before`, and otherwise to the bottom.

A card that `into` carried counts as moved, both as a neighbor and for `stale`. No other change of
columns moves a card.

A move is refused only if it's stale, or if it changes the card's column and is `blocked`, `needed` or
`full`.

## Trading places
When two columns are both full, `SWAP` can send one card on and take another back. It also works within
a column. Every column keeps its count, so a swap is never `full`. Its reply is about `card`.

Both cards count as moved, as neighbors and for `stale`. With `seen`, a swap is `stale` if either card
was moved or added since. It names no column, so renaming one doesn't make it stale. A viewer gets one
`UPDATE`, with a `SHIFT` for each of the two that's in their view.

Blockers still apply, and are judged as if both cards had moved. A swap is `blocked` if the card that it
finishes would have an unfinished blocker, even the one that it trades with. Otherwise it's `needed` if
the card that it reopens blocks a finished one.

## Following a view
`VIEW revision=R lines=N` starts an empty screen, and `UPDATE revision=R lines=N` changes it. N of
these lines follow each:

    COLUMN name limit                                 a column, or its new limit
    LEAVE card                                        it's no longer in your view
    ENTER card column position labels blockers title  it's new to your view
    SHIFT card column position labels blockers title  someone moved it
    EDIT card column position labels blockers title   its title, labels or blockers changed

First take out every card that the N lines name. Then put in each `ENTER`, `SHIFT` and `EDIT`, in
order, at its position. These positions count only the cards in your view.

An update can arrive at any time between replies, and your view is brought up to date before each
reply. Changes to hidden cards send nothing. If you fall behind, one update covers all that you missed.

After a column is added, renamed, moved or removed, you get a `VIEW` in place of an `UPDATE`. It's what
`WATCH` would send, without the `OK`.

## Slow viewers
So long as you keep reading, you keep your connection and get your replies, whatever other clients do.
Reading 100 KB a second always counts.

A viewer who has stopped reading is hung up on after a minute. While memory is short, meaning that it's
full or half of the limit is in use, that's 10 seconds. It's longer only if someone who reads 100 KB a
second could still be busy with what they've been sent, which is 11 seconds for the largest board.

With memory full, changes can get `ERR unsaved` while a crowd is reading a large board, which each viewer
does after a `WATCH` or a change of columns. That lasts only until the crowd has finished or gone.

## What's proved and what's only tested
What's proved holds for every board and every request. The proofs cover what the server decides. Reading
a request, saving its change and sending the answer are only tested, so a change that's "accepted" below
can still get `unsaved` or `unsure`. The proofs assume that Stet's store gives back the rows that were put
in it, and that memory doesn't run out.

### The three promises
1. **Every card is in exactly one column, and no column is over its limit.** This is proved of every
   board, whatever has been done to it. It's also proved that no card leaves its board, except the one
   that `REMOVE` names. That requests which arrive together are carried out one at a time is only tested.
2. **A view is the full board with the other cards removed.** This is proved of the view that the server
   works out. It's also proved that from any earlier view, following the update gives exactly the current
   view's cards, in order, and that it carries no card that the view hides. That each viewer is sent
   those updates, for their own board and label, is only tested.
3. **No card is finished while a card that blocks it is unfinished.** This is proved of every board,
   whatever has been done to it. It's also proved that each blocker is a card on that board, and that no
   cards block each other in a circle.

### What else is proved
**Requests.** These hold for each request other than `WATCH`.
- It's accepted if it names things that exist, isn't stale, makes no cycle, and breaks no limit,
  blocker or quota. `CREATE` needs a new name and 2 to 32 different columns. A column's new name has to
  be free. One that's moved or removed can't be the last or be its own `other`, and one that's removed
  without `into` has to be empty. A swap needs two different cards, and neither a limit nor a column's
  new name stops it. Anything else is refused, and changes nothing.
- It leaves the other boards alone.
- A new board's revision is 0, each change adds exactly one, and its `OK` line ends with that revision.
- No line makes the parser panic, and no board makes the search for a cycle panic or run forever.

**Moves and swaps.**
- A move puts its card in the column that was asked for, exactly as "Where a card lands" says. So it's
  between its neighbors if both are still in that column and in that order. It touches one of them if
  both are still there, or if one is and hasn't been moved since `seen`. A card that's dropped at the top
  or the bottom lands there if its neighbor has been moved since `seen`.
- A swap moves both cards or neither. Each gets the column and the position that the other had on the
  full board, and counts as moved at that revision. Every other card keeps its position, and every
  column keeps its count.
- Both keep their cards' titles, labels and blockers, and change and reorder no other card.
- With `seen`, neither undoes a later move of its cards, and a move never puts its card in a column that
  was added or renamed later.
- The reply to a `MOVE` gives the card's number, its true column and position, and the revision, even
  if the board refuses it. So does the reply to a `SWAP` of two different cards that exist.

**Other changes.**
- Adding a card puts it last, with a number that its board has never used. Removing one takes out only
  that card, and takes it off the others' blockers. The others keep their order.
- Changing a title, a label, a blocker or a limit changes just that, and moves no card.
- A new column is empty, and a new or moved one is just before `other`. A renamed one keeps its place,
  limit and cards. The other columns keep their names, limits and order, and the last one stays last.
- A change of columns disturbs only the cards that `into` carries. No other is reordered, changes its
  column, becomes finished or counts as moved. Those that are carried all go to the bottom of `other`, in
  their order, with their titles, labels and blockers, and they all count as moved.

**Updates.**
- An update starts from an empty screen, with every column in order, exactly if there's no earlier view,
  or a column has been added, renamed, moved or removed since that view.
- An `ENTER`, `SHIFT` or `EDIT` line gives the number, column, position, blockers and title that the
  update has for its card.
- While a viewer waits, their cards are exchanged for the newest version's copies, to save memory. That
  leaves their view as it was, unless the columns have changed and it's dropped. In an update that's being
  sent, it changes no card's number, column, position, labels, blockers or title.

### What's only tested
- **Reading requests.** Tests check that a line is parsed as the request that it spells, that its
  arguments reach the right change, and which characters a title may have.
- **Replies.** They check which reason a refusal gives, and the rest of each reply's text. They check that
  a reply to `ADD`, or to a move or a swap that's `unsaved`, looks up the right card, and that such a swap
  gets a position only if both cards exist.
- **Sending views.** They check that each update is sent when it's due, whole and in order, and starts
  from the view that its viewer was last sent. They check that it leaves out the cards that haven't
  changed, so changes to hidden cards send nothing. They also check which columns it lists, whether it says
  `ENTER`, `SHIFT` or `EDIT`, and the rest of its text, such as a card's labels.
- **Saving.** They check that a change which was confirmed or shown survives a crash, a power loss or a
  failing disk, and that a swap is saved whole and sent in one `UPDATE`. They also check the bound on the
  data folder, what happens to a file that's cut short, and exit codes 0 to 4.
- **Memory.** They check that 32 MB is enough for a meeting, and that cards and columns can still be moved
  and removed, and cards swapped, when boards have filled the memory. While memory is short, they check
  that everyone who keeps reading keeps their connection and their view, and that each drag, swap or
  change of columns gets `OK` or `ERR unsaved`. They check that the server works as before once slow
  viewers have caught up or gone.
- **Connections.** They check the longest line, the time limits for a line, a silent client and a stuck
  viewer, each `BYE`, and hanging up on HTTP.

### What's checked as it runs
- Each save checks that no board is removed, and that one which changes gets the next revision. This is
  proved too.
- A board that's read from the disk is checked against the first and third promises, and each blocker has
  to be one of its cards. It isn't checked for a circle of blockers. That proof starts from an empty
  server, so it doesn't cover data from anywhere else.

## Limits of the design
The server is meant for meetings of tens of people.

A board is saved and compared whole. On a test machine, a move took about 1 ms with 200 cards and 20
viewers. With 2,000 cards it took 10 to 15 ms, and about 200 ms if 500 people were watching. When all
500 dragged at once, it took over half a minute to answer them. The largest cards take about 1 KB of
memory each. With memory full, changes to a large board are saved one at a time, and 55 people who
dragged at once were answered in 2 to 3 seconds.

A busy large board slows the others. With 40 clients dragging on the largest without a pause, a move on a
small board took about half a second.

Each change writes its whole board to the disk, so the data folder has to be shrunk from time to time. All
changes wait for that, though views don't. With memory full, it took 0.1 s at 32 MB, after every 40 or so
drags on the largest board, and 1.3 s at 256 MB, after every few hundred.

A change of columns sends every viewer their whole view, which is over 1 MB for the largest board. A viewer
who is slow to read it takes about 60 KB of memory, and up to 1 KB more for each card that changes meanwhile.

A board can't be removed.

## The code
The modules are in src/.
- **board** has the rules, with **board_columns**, **placement** and **blockers**. **board_allows** says
  which changes have to be accepted, and the **_lemmas** files hold proofs.
- **talk** handles a connection. **protocol** parses its requests, and **replies** words the answers.
- **saving** takes a change to the disk, and **commands** carries it out on the stored **state**.
- **view** works out updates, and **viewer** keeps one connection's view current.
- **memory** decides what there's room for, **stall** when a viewer has stopped reading, and **disk** when
  to shrink the data folder.

To check a change, run these:

    stet prove --thorough
    stet test --thorough --scripts

The tests in src/main.tests and src/scenes/ run the whole server on a simulated network and disk. They
race its clients, inject faults and compare it with a plain model. The compiler checks that boards which
earlier releases saved can be read.

Each file directly in test/ is a script that runs the built server, with as little as 32 MB of memory.
What the scripts share is in test/helpers/. Those in slow/ take minutes, so the commands above leave them
out. Run one in an empty folder, with this project's path in `PROJECT`:

    PROGRAM=$PROJECT/tmp/main PORT=7400 stet run $PROJECT/slow/full_house.stet
