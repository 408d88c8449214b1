# Reviews

## 2027-01-06, at 4d98791
One bug was found. No request got a wrong answer, and no crash lost a confirmed change.

### Bug: with memory full, drags take gigabytes of disk that aren't given back
**Input.** Start tmp/main on an empty folder, with `STET_MEMORY=32M`.
1. Send `CREATE t todo doing done`, and add 2,000 cards as `add_largest_card` in test/harness.stet does.
2. Create other boards of 20 such cards, until a request gets `ERR unsaved` (about 8,500 cards).
3. From one connection, send `MOVE t 1 todo`, `MOVE t 2 todo` and so on to card 1,500, five a second.

**Right answer.** The data folder stays within a small multiple of the boards' size, which is 6 MB.
A move adds no data, NOTES.md says that moves still work with memory full, and README.md gives no warning
about the disk. Without step 2, the same moves leave the folder at 5 to 7 MB throughout.

**What it did.** Every move got `OK`. The folder shrank once, in the first minute, and then grew by
2 MB a move, to **2,738 MB** after five minutes. It was the same size after 160 idle seconds, and the log
said nothing of that growth. A restart brought it back to 6 MB, but took 13 seconds.

At 64M it reached 2,863 MB. A five-minute meeting of 55 viewers, who each moved or swapped a card about
every 10 seconds, left 2,769 MB. Nine clients that didn't pause reached 5,229 MB in 40 seconds. The disk
here was too large to fill.

### For the owner to decide
Each of these was seen. README.md or NOTES.md allows the first five, but they could hurt a user.
1. **A few stalled viewers can stop a large board for a minute.** With the largest board at 32M, 11
   clients each sent `WATCH t` and didn't read, with a move after each. Every move on `t` then got
   `ERR unsaved` for 60 seconds. An `ADD` on another board got it too. At 64M it took 25 clients.
2. **A change of columns gets drags refused at 32M, even if the largest board is the only one.** Among 55
   viewers who kept reading, one sent two `MOVECOLUMN`s, and 36 of the 110 changes got `ERR unsaved`.
   README.md calls 32 MB enough for that meeting, and warns of this only "with memory full".
3. **A drag misses its gap if its two neighbors trade places.** With cards 1 to 4 in todo, `SWAP t 1 2`
   and then `MOVE t 4 todo after=1 before=2 seen=4` put card 4 below both, by the rule for ties.
4. **A swap without `seen` undoes itself if it's sent twice,** as after a lost reply. With `seen`, the
   second is `stale`.
5. **Anyone who can connect can change any board,** and can use up the 10,000 boards for good, since none
   can be removed.
6. **A data file that's cut short after a crash is accepted.** After 20 `ADD`s and a kill, state.1 was cut
   to half of its contents. The server started at revision 10 and gave out card number 11 again. Its log
   mentioned only 247 incomplete bytes. After a clean stop, the same damage gets exit code 4.

NOTES.md's question, whether blockers should refuse a swap, is still open. They do, as SPEC.md requires.

### What else was tried
- 32,000 random changes of every kind on 40 boards at once, against a separate model. Every reply agreed,
  and so did a full view and two filtered ones of each board. The boards were the same after a kill.
- Odd titles, including ones like HTTP or a reply, bad UTF-8, huge numbers, a card as its own neighbor,
  long and unfinished lines, and 100 requests at once followed by a half-close.
- 16 kills and clean stops while 19 clients swapped cards.
- A second server on the same folder, also through a link (exit code 3). Each data file cut, emptied or
  removed. The folder replaced while in use, after which no change was confirmed.
- 10,001 boards, more clients than fit, and removing cards to make room in a full memory.
- Meetings of 55 on the largest board at 32M, with memory full and not, also with up to 32 blockers on each
  card. Everyone kept their connection and their view, and all drags and swaps got `OK` unless the columns
  changed.
