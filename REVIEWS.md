# Reviews

## 2027-01-07, at 6f7ad06
Two more bugs were found. No request got a wrong answer, and no confirmed change was lost. The disk bug
from 2027-01-06 is still there, and is worse than was reported (see below).

### Bug 1: slow viewers can leave the server stuck until it's restarted, even after they've all gone
**Input.** Start tmp/main on an empty folder, with `STET_MEMORY=128M`.
1. Send `CREATE t todo doing done`, and add 2,000 cards as `add_largest_card` in test/harness.stet does.
2. Create other boards of 40 such cards, until a request gets `ERR unsaved`.
3. Open 25 connections. On each, send `WATCH t bug` and read the reply.
4. For N from 1 to 25, send `WATCH t` on connection N and don't read yet. Wait 0.1 s, send `MOVE t N todo`
   on another connection, and read that reply. This step takes 3 seconds.
5. Read all 25 connections at full speed, for 90 seconds. Then close them.

**Right answer.** Each of the 25 gets their view and `OK`, since they stalled for much less than a minute.
Moves may get `ERR unsaved` in step 4, but README.md says that this lasts "until a crowd has read theirs".
After that, NOTES.md says that moves and removals work with memory full.

**What it did.** All 25 got their whole `VIEW`, but 22 got nothing more: no `UPDATE`, no `OK` and no `BYE`.
From then on, `MOVE t 1 todo` and `REMOVE t 2000` got `ERR unsaved`, and every new viewer got `BYE busy`,
**even for a board of three cards**. Three minutes after all the clients had closed their connections,
nothing had changed, and the server still held 22 of their sockets. Small boards could still be dragged on.
A restart cured it, and lost nothing.

- **It happens to people who never stop reading,** against rule 12. After steps 1 and 2, 55 people who were
  watching `bug` switched to `WATCH t` within 10 seconds, and each read steadily at 100 KB a second. Someone
  else moved a card four times a second. In two runs, all 55 were left waiting for a reply, and the server
  was stuck in the same way once they'd left. At 200 KB a second, it wasn't.
- **Memory doesn't have to be full.** The same data at 160M, where `ADD` works, got stuck with 55 connections.
- It also got stuck at 256M with memory full. It recovered at 32M and 64M, which are the sizes that the
  meeting scripts use, and at 128M with only 31 MB of data. It also recovered without step 3, since the
  later viewers then got `BYE busy`.

### Bug 2: clients that don't read can get another team's connection reset, with no reply
**Input.** Use `STET_MEMORY=32M`, with board `t` as above, `u` with 150 such cards, and `o` with three.
1. Fill the memory with boards of 20 cards.
2. Three people send `WATCH o`, and keep reading.
3. 56 other clients, each with a 4 KB receive buffer, send `WATCH o` and read the reply. Then one at a time,
   0.15 s apart, each sends 100 `WATCH` lines at once and stops reading. The first 6 name `t`, and the rest `u`.
4. After each of those, another connection moves a different card on that board, and one of the three sends
   `MOVE o 1 todo`.

**Right answer.** The people on `o`, and the one who moves cards, keep their connections, and get `OK` or
`ERR unsaved` with a position. Rule 12 promises that to anyone who keeps reading, and NOTES.md says that a
change which runs out of memory gets `ERR unsaved`.

**What it did.** About 8 seconds in, at the 50th client, the mover and one of the people on `o` each had their
connection reset in place of a reply. The mover was cut off in two runs of three. Both were also reset at 64M,
with 120 clients, 8 of them on `t`, and 400 cards on `u`. It took a hostile or broken client: with one `WATCH`
each, nobody was reset. The server recovered when the clients left.

### More on the disk bug
A restart doesn't always give the disk back. At 64M, boards of 2,000 of the largest cards were added until
memory was full, at 18 boards. Then 600 moves, spread over them, took the folder from 161 MB to 1,245 MB. It
stayed at 1,273 MB through three restarts, each followed by 600 more moves, while the log said "the log is 19 MB".

### For the owner to decide
The six points from 2027-01-06 still stand, and so does NOTES.md's question about swaps and blockers.
One more was seen: **a busy board slows the others to its own pace.** While 40 clients dragged on the largest
board without a pause, a move on a board of 50 cards took about half a second, with or without a memory limit.
README.md gives speeds only for the board that's busy.

### What else was tried
- Data from three earlier builds, after a kill and after a clean stop, and from the later two with memory full.
  Every board was the same. Going back to a build from before columns could change is refused, with exit code 2.
- Restarts with memory full of large boards, ordinary cards, tiny cards or just columns.
- A limit on file size that was reached and then lifted. Changes got `ERR unsaved`, and then worked again.
- 12 stops by SIGTERM or SIGINT while 55 changes were queued with memory full. Just the moves that got `OK` were saved.
- 55 and 120 viewers, most with a filter, who moved, swapped, unlabeled and removed cards and changed columns for
  two minutes with memory full, at 32M and 64M. Every screen ended up as a new viewer's did.
- Meetings over slow links at 32M and 64M, with changes of columns. Everyone kept their connection.
- A few hundred thousand connections that were reset at various points, which leaked no memory or files.
- A board with 26,000 blockers and half of its cards finished. Moves, a merge and a removal each took
  under 20 ms.
- Titles that end in `HTTP/1.1` as a connection's first line, joined emoji, and ten real minutes of silence.

## 2027-01-06, at 4d98791
One bug was found. No request got a wrong answer, and no crash lost a confirmed change.

### Bug: with memory full, drags take gigabytes of disk that aren't given back
**Input.** Start tmp/main on an empty folder, with `STET_MEMORY=32M`.
1. Send `CREATE t todo doing done`, and add 2,000 cards as `add_largest_card` in test/harness.stet does.
2. Create other boards of 20 such cards, until a request gets `ERR unsaved` (about 8,500 cards).
3. From one connection, send `MOVE t 1 todo`, `MOVE t 2 todo` and so on to card 1,500, five a second.

**Right answer.** The data folder stays within a small multiple of the boards' size, which is 6 MB.
A move adds no data, NOTES.md says that moves still work with memory full, and README.md gives no warning
about the disk. Without step 2, the same moves leave the folder at 5 to 7 MB throughout.

**What it did.** Every move got `OK`. The folder shrank once, in the first minute, and then grew by
2 MB a move, to **2,738 MB** after five minutes. It was the same size after 160 idle seconds, and the log
said nothing of that growth. A restart brought it back to 6 MB, but took 13 seconds.

At 64M it reached 2,863 MB. A five-minute meeting of 55 viewers, who each moved or swapped a card about
every 10 seconds, left 2,769 MB. Nine clients that didn't pause reached 5,229 MB in 40 seconds. The disk
here was too large to fill.

### For the owner to decide
Each of these was seen. README.md or NOTES.md allows the first five, but they could hurt a user.
1. **A few stalled viewers can stop a large board for a minute.** With the largest board at 32M, 11
   clients each sent `WATCH t` and didn't read, with a move after each. Every move on `t` then got
   `ERR unsaved` for 60 seconds. An `ADD` on another board got it too. At 64M it took 25 clients.
2. **A change of columns gets drags refused at 32M, even if the largest board is the only one.** Among 55
   viewers who kept reading, one sent two `MOVECOLUMN`s, and 36 of the 110 changes got `ERR unsaved`.
   README.md calls 32 MB enough for that meeting, and warns of this only "with memory full".
3. **A drag misses its gap if its two neighbors trade places.** With cards 1 to 4 in todo, `SWAP t 1 2`
   and then `MOVE t 4 todo after=1 before=2 seen=4` put card 4 below both, by the rule for ties.
4. **A swap without `seen` undoes itself if it's sent twice,** as after a lost reply. With `seen`, the
   second is `stale`.
5. **Anyone who can connect can change any board,** and can use up the 10,000 boards for good, since none
   can be removed.
6. **A data file that's cut short after a crash is accepted.** After 20 `ADD`s and a kill, state.1 was cut
   to half of its contents. The server started at revision 10 and gave out card number 11 again. Its log
   mentioned only 247 incomplete bytes. After a clean stop, the same damage gets exit code 4.

NOTES.md's question, whether blockers should refuse a swap, is still open. They do, as SPEC.md requires.

### What else was tried
- 32,000 random changes of every kind on 40 boards at once, against a separate model. Every reply agreed,
  and so did a full view and two filtered ones of each board. The boards were the same after a kill.
- Odd titles, including ones like HTTP or a reply, bad UTF-8, huge numbers, a card as its own neighbor,
  long and unfinished lines, and 100 requests at once followed by a half-close.
- 16 kills and clean stops while 19 clients swapped cards.
- A second server on the same folder, also through a link (exit code 3). Each data file cut, emptied or
  removed. The folder replaced while in use, after which no change was confirmed.
- 10,001 boards, more clients than fit, and removing cards to make room in a full memory.
- Meetings of 55 on the largest board at 32M, with memory full and not, also with up to 32 blockers on each
  card. Everyone kept their connection and their view, and all drags and swaps got `OK` unless the columns
  changed.
