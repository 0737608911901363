# Reviews

The bugs below have since been fixed. test/ and slow/ have their cases.

## 2027-01-07, second review, of 610beb8

Three new bugs, all in serving many snapshots at once, as after a restart or `reloaded`. The first
review's bug, below, is still open. Times are from the built program on four cores.

Each case starts a new broker with `STET_MEMORY=1500M`, sends `{"batch":10,"changes":[]}`, and loads `t`
as of 10. The keys count from 0, and a row is `{"owner":…,"n":0,"title":…}` with a title of 100 letters.
A screen subscribes to `t` with columns `["title"]` and `"snapshot":true`.

### Bug 1: screens that have closed keep the broker busy for minutes, and lock new ones out
`t` has 1,000,000 rows, and `owner` is the key modulo 10,000. N screens each ask for a different
`owner`, read `subscribed`, and close their sockets, as when users leave a page or a client times out.
A second after the last has closed, one new screen asks for `owner` = 7.
- Right: it gets its 100 rows in about half a second, as it did just before. No other subscriber is
  connected, so there's nobody to take turns with, and no place is in use.
- Seen, with N = 300: its snapshot came after 96 s, and after 146 s in a run beside other work. The
  broker used a whole core throughout.
- Seen, with N = 3,000: it was refused as `busy`, "the broker is full", every second for 200 s, when I
  stopped trying. Opening and closing those screens had taken one client 5 s.

### Bug 2: a feeder's connecting resets screens that are reading at once
`t` has 200,000 rows. 500 screens ask for all of them, and each reads its bytes within 10 ms of their
arrival. After 3 s a feeder signs in, and sends nothing more.
- Right: all stay and get their snapshots. README.md disconnects only those that have stopped reading,
  and rule 9 says that one that keeps up is never dropped because of another subscriber.
- Seen: 10 screens, and 5 in a second run, were reset partway through the snapshot, with no error and
  nothing in the log. The broker was using 150 MB. Of 1,000 screens, each further sign-in reset about 20.
- None was reset with no sign-in, with 200 screens, or with `STET_MEMORY=4000M`. This isn't the first
  review's slow link: these were on loopback, and were waiting for the broker.

### Bug 3: snapshots keep a large batch out for over 30 s
`t` has 200,000 rows, and `owner` is the key modulo 200. 2,000 screens each ask for one `owner`, and read
at once. After 5 s the feeder, already connected, sends a batch of 14.3 MB that creates 80,000 such rows
in `u`, which isn't kept and has no subscribers.
- Right: `accepted` within about ten seconds (rule 14). With no screens it takes 0.3 s.
- Seen: 32.5 s, and 24.5 s for the next such batch. With `STET_MEMORY=4000M` it was 34.6 s and 30.5 s, and
  13 to 18 s with 1,000 screens on a million rows. Batches of under 1 MB weren't held up.

### The first review's bug also breaks a reload
Loading 10,000,000 such rows a second time, unchanged (`STET_MEMORY=20000M`), should be answered by
`loaded`. The last piece got no answer, and the feeder was reset after 35 s, with the same line in the
log. Reloading 3,000,000 rows of 20 numbers did end in `loaded`, 23 s after the last piece.

### For the owner to decide
- **A stranger can shut the feeder out, despite rule 11.** It opens up to 1,000 connections a second,
  sends a wrong token on each, and then a space every 50 ms. With `STET_MEMORY=64M`, no new feeder got in
  during a minute of that, in both of two runs. At 1500M, with 2,000 a second, feeders were `busy` for
  about 6 s in every 8. It's the server library's way of closing connections, so I don't count it as a bug.
- **Subscribers that are up to date can have every table forgotten.** With 1,700,000 rows kept, 230
  screens subscribed with no snapshot, each with an `in` list of 10,000 numbers. All were admitted. A
  batch of one row was then `busy` for 9 s, and got in only once `t` was forgotten. So it went with 2,351
  screens and lists of 750, and there the screens that didn't fit were reset, and not told `busy`.
  README.md's advice on `STET_MEMORY` leaves subscribers out.
- **Integers of over 21 digits are sent with an exponent.** The key `123456789012345678901234567890` is sent
  as `1.2345678901234567890123456789e+29`. That's exact, and NOTES.md allows it. But a client such as
  Python's `json`, which would have read the integer exactly, reads a float, and nearby keys become one.

### Tried, with nothing found
- Text that looks like HTTP, CRLF, a byte-order mark, NUL and U+2028, odd table names, empty rows and
  column lists, and batch numbers over 2^53.
- An error amid 22,000 pipelined batches, and a feeder that closes its sending side: no answer was lost.
- 2,900 strangers with unfinished first lines of 12 to 65 KB, beside a nearly full table or a batch of
  16 MB: the batch got in within 2 s, and the table stayed kept.
- A stalled subscriber while 200 snapshots were being sent held the feeder once, for 5 s.
- README.md's estimate of a kept row's cost covered each of 19 shapes, from one number to 65 columns or
  132 KB. Replacing 1.9 million rows of a 200,000-row table, with `--max-backlog 0`, showed no leak.
- Over two minutes of silence from a screen and in mid-load, a screen that stopped reading its snapshot,
  and SIGTERM during a snapshot.

## 2027-01-07, of 74cbcfa

One bug, seen in three ways. Times are from the built program on four cores.

### Bug: giving up a table of ordinary width stops the broker for over ten seconds, and resets clients
Each case starts a new broker, sends `{"batch":10,"changes":[]}`, and loads `t` as of 10 in pieces of
50,000 rows. The keys count from 0, and each row is README.md's "20 small numbers",
`{"c0":0,"c1":1,…,"c19":19}`. All are well within the ten million rows that NOTES.md plans for.

1. **A screen that's up to date is reset.** `STET_MEMORY=24000M`, 6,000,000 rows. One screen
   subscribes to `t` where `c0` = 0, with columns `["c0"]`, and reads at once. Batch 11 is
   `[{"table":"t","truncate":true}]`. Small batches follow, and the first after the screen's share
   creates key 1 `{"c0":0}` in `t`.
   - Right: the screen gets its removals, stays connected and gets the addition. The ticket says that
     screens must work as they are, and no rule drops one that has read everything. No batch waits for
     more than about ten seconds (rule 14).
   - Seen: the removals came after 6 s. The next batch then waited for about 13 s. The screen's
     connection was reset with no error, and it never got the addition. The log has `task stopped: it
     used its 10000 ms of processor time without waiting or yielding`.
2. **The feeder gets no answer to a good truncate.** `STET_MEMORY=18000M`, 4,000,000 rows, and nobody
   subscribed to `t`. Batch 11 is the same.
   - Right: `{"type":"accepted","batch":11}`. README.md says that each batch is answered, and that
     everyone waits about a second for each million rows, so 4 s.
   - Seen, in both of two runs: after 14.2 s the feeder's connection ended with no answer and no error,
     with the same line in the log. A new feeder heard `"last_batch":11`. Ten million rows of 8 numbers
     (`STET_MEMORY=20000M`) did the same after 15.3 s.
3. **Kept rows keep a batch out for 17 s,** with no truncate. `STET_MEMORY=14500M`, 3,800,000 rows, no
   subscribers. Batches each create 10,000 more such rows in `t`. After a failure the feeder waits
   50 ms, reconnects and tries again.
   - Right: the batch that doesn't fit gets in within about ten seconds (rule 14).
   - Seen: batch 31 took 17.4 s and 24 tries, during which `t` was forgotten. The log has the same line.

### For the owner to decide
README.md or NOTES.md allows each of these, but they could hurt a user. Unless it says otherwise,
`STET_MEMORY` is 1500M, and a row has two numbers and a title of 100 letters.

- **A truncate and then a refill can drop every screen.** 200 screens that read at once each watched
  one `owner` of 1,200,000 rows. After a truncate and batches of 20,000 new rows, all 200 were reset
  with no error at 17 s, before any had its removals. Deleting the rows one by one and refilling
  dropped nobody, since that holds the feeder and a truncate doesn't.
- **A truncate takes minutes to reach many screens.** With a million rows, 200 such screens got their
  1,000 removals each after 41 to 52 s. A thousand screens got them after 277 to 363 s, and showed the
  deleted rows until then.
- **A batch that truncates one table can have the others forgotten.** With 1,750,000 rows in `t` and
  ten in `notes`, one batch truncated `t` and created 80,000 rows. It got in after 7.7 s, with neither
  table kept, and a screen of `t` that was up to date got `reloaded`. The ticket says that a kept table
  stays kept, and this batch would have freed most of the memory.
- **So can a duplicate.** A batch of 15.7 MB (75,000 rows of 26 one-digit cells) was accepted, and
  1,700,000 rows were loaded. Sent again with retries, it was a `duplicate` after 9 s, and no table was
  kept. Does rule 16 mean to allow that?
- **A slow link counts as not reading.** A screen read its snapshot of 300,000 rows at a steady
  300 KB/s, and was reset when a feeder connected, with the broker using about 160 MB. At 1 MB/s it
  stayed. At README.md's 1500M, even a small table leaves no room for the costliest batch.
- **Truncating a table that isn't kept** ends its subscribers with `reloaded`. That's NOTES.md's open
  question.
- **Two mistakes by a feeder leave screens wrong with no error.** In a table that isn't kept, a
  deletion whose `before` has only the key sent no removal to a screen with a condition. After a batch
  that's numbered far too high, the right numbers are duplicates, so new screens would hear nothing.

### Tried, with nothing found
- A model of my own over 40 brokers and 88,000 events: two kept tables, truncates anywhere in a batch,
  duplicates, snapshots, every `op`, long numbers, escapes and compound keys.
- Malformed truncates, pieces and conditions, wrong tokens, and the highest batch number. Lines of
  16 MB with deep nesting, 1,400,000 columns or one number each took under 1.5 s.
- Four feeders racing through the same 1,000 truncates, silence in the middle of a line, and SIGTERM
  during a truncate's share.
- A stalled or slow subscriber that holds truncated rows during a refill: the batch got in after 5 to
  6 s, and the tables stayed kept. Truncating one of two interleaved tables gave its room back.
