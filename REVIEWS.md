# Reviews

## 2027-01-07, of 74cbcfa

One bug, seen in three ways. Times are from the built program on four cores.

### Bug: giving up a table of ordinary width stops the broker for over ten seconds, and resets clients
Each case starts a new broker, sends `{"batch":10,"changes":[]}`, and loads `t` as of 10 in pieces of
50,000 rows. The keys count from 0, and each row is README.md's "20 small numbers",
`{"c0":0,"c1":1,…,"c19":19}`. All are well within the ten million rows that NOTES.md plans for.

1. **A screen that's up to date is reset.** `STET_MEMORY=24000M`, 6,000,000 rows. One screen
   subscribes to `t` where `c0` = 0, with columns `["c0"]`, and reads at once. Batch 11 is
   `[{"table":"t","truncate":true}]`. Small batches follow, and the first after the screen's share
   creates key 1 `{"c0":0}` in `t`.
   - Right: the screen gets its removals, stays connected and gets the addition. The ticket says that
     screens must work as they are, and no rule drops one that has read everything. No batch waits for
     more than about ten seconds (rule 14).
   - Seen: the removals came after 6 s. The next batch then waited for about 13 s. The screen's
     connection was reset with no error, and it never got the addition. The log has `task stopped: it
     used its 10000 ms of processor time without waiting or yielding`.
2. **The feeder gets no answer to a good truncate.** `STET_MEMORY=18000M`, 4,000,000 rows, and nobody
   subscribed to `t`. Batch 11 is the same.
   - Right: `{"type":"accepted","batch":11}`. README.md says that each batch is answered, and that
     everyone waits about a second for each million rows, so 4 s.
   - Seen, in both of two runs: after 14.2 s the feeder's connection ended with no answer and no error,
     with the same line in the log. A new feeder heard `"last_batch":11`. Ten million rows of 8 numbers
     (`STET_MEMORY=20000M`) did the same after 15.3 s.
3. **Kept rows keep a batch out for 17 s,** with no truncate. `STET_MEMORY=14500M`, 3,800,000 rows, no
   subscribers. Batches each create 10,000 more such rows in `t`. After a failure the feeder waits
   50 ms, reconnects and tries again.
   - Right: the batch that doesn't fit gets in within about ten seconds (rule 14).
   - Seen: batch 31 took 17.4 s and 24 tries, during which `t` was forgotten. The log has the same line.

### For the owner to decide
README.md or NOTES.md allows each of these, but they could hurt a user. Unless it says otherwise,
`STET_MEMORY` is 1500M, and a row has two numbers and a title of 100 letters.

- **A truncate and then a refill can drop every screen.** 200 screens that read at once each watched
  one `owner` of 1,200,000 rows. After a truncate and batches of 20,000 new rows, all 200 were reset
  with no error at 17 s, before any had its removals. Deleting the rows one by one and refilling
  dropped nobody, since that holds the feeder and a truncate doesn't.
- **A truncate takes minutes to reach many screens.** With a million rows, 200 such screens got their
  1,000 removals each after 41 to 52 s. A thousand screens got them after 277 to 363 s, and showed the
  deleted rows until then.
- **A batch that truncates one table can have the others forgotten.** With 1,750,000 rows in `t` and
  ten in `notes`, one batch truncated `t` and created 80,000 rows. It got in after 7.7 s, with neither
  table kept, and a screen of `t` that was up to date got `reloaded`. The ticket says that a kept table
  stays kept, and this batch would have freed most of the memory.
- **So can a duplicate.** A batch of 15.7 MB (75,000 rows of 26 one-digit cells) was accepted, and
  1,700,000 rows were loaded. Sent again with retries, it was a `duplicate` after 9 s, and no table was
  kept. Does rule 16 mean to allow that?
- **A slow link counts as not reading.** A screen read its snapshot of 300,000 rows at a steady
  300 KB/s, and was reset when a feeder connected, with the broker using about 160 MB. At 1 MB/s it
  stayed. At README.md's 1500M, even a small table leaves no room for the costliest batch.
- **Truncating a table that isn't kept** ends its subscribers with `reloaded`. That's NOTES.md's open
  question.
- **Two mistakes by a feeder leave screens wrong with no error.** In a table that isn't kept, a
  deletion whose `before` has only the key sent no removal to a screen with a condition. After a batch
  that's numbered far too high, the right numbers are duplicates, so new screens would hear nothing.

### Tried, with nothing found
- A model of my own over 40 brokers and 88,000 events: two kept tables, truncates anywhere in a batch,
  duplicates, snapshots, every `op`, long numbers, escapes and compound keys.
- Malformed truncates, pieces and conditions, wrong tokens, and the highest batch number. Lines of
  16 MB with deep nesting, 1,400,000 columns or one number each took under 1.5 s.
- Four feeders racing through the same 1,000 truncates, silence in the middle of a line, and SIGTERM
  during a truncate's share.
- A stalled or slow subscriber that holds truncated rows during a refill: the batch got in after 5 to
  6 s, and the tables stayed kept. Truncating one of two interleaved tables gave its room back.
