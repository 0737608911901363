# Notes

## Open questions about the spec
- **Should the time that costly views take be limited?** All subscribers share one core, and holds
  go by backlog alone. So a great many costly views can break rule 9 with memory to spare. Beside 200
  views of 2,000 columns, a subscriber that read at once took five seconds over each share of 250,000
  rows, and fell behind. Beside 30, with 100,000 rows, it keeps up. Ruling this out would mean cutting
  off costly views for their cost, or changing holds.

## Rules that must always hold
1. A row that stops matching my conditions is always sent to me as a removal.
2. I'm never sent a row that was created and deleted within one batch.
3. I'm never sent an update that touches only columns I didn't ask for.
4. I get my share of a batch whole, with nothing from another batch mixed in.
5. If I apply what I'm sent, my view is what the database would show me. No batch is skipped,
   repeated or out of order while my connection lasts.
6. I'm sent only rows that match my conditions, and only the columns that I asked for.
7. Another subscriber can't forge a change, or hold mine up for more than a few seconds by not
   reading.
8. If a batch would fit with nobody behind, and the feeder keeps trying, no subscriber keeps it out
   for more than about ten seconds, apart from the time to send and parse it.
9. If I keep up, I'm never dropped because of another subscriber.
10. If I'm dropped, the whole lines that I was sent are my shares in order, with none skipped, and
    no error is written into the middle of one.
11. Clients that haven't signed in can't shut the feeder out.

## Other rules
- A subscriber that keeps reading, or whose view is costly, may set the feeder's pace through holds.
  Otherwise a bulk import would make every screen start again. Each single wait has its time limit.
- The feeder must give the whole row, before and after. The broker has no schema to check that by.
- A batch's limit is 16 MiB, however large the transaction.
- The feeder gives each row's key. It sends a change of primary key as a deletion and a creation.
- Each role has its own tokens, and a subscriber's token opens every table and column.
- The broker gives no starting rows. A subscriber subscribes first, and then loads its view from the
  database. It does both again whenever its connection ends.
- A column that a row lacks is null, so a misspelled column isn't an error. Names are case-sensitive.
- Null is an ordinary value, unlike in SQL: `!= "open"` matches a row whose status is null.
- Numbers are compared by exact value and strings by code point. `1` equals `1.0`, but not `"1"`.
- Values are sent in one spelling, with nothing rounded: `1.50` becomes `1.5`, and `1E21` becomes
  `1e+21`. A subscriber that needs a decimal's exact spelling should be fed it as a string.
- A row's key is always sent, even if its columns weren't asked for.
- Events are in the order that the batch first touched their rows.
- A row that's deleted and created again in one batch counts as updated, if anything differs.
- A batch is refused if a change's `before` isn't the `after` of that row's previous change in the
  batch. The broker can't check that from one batch to the next.
- A message is refused if it has an unknown or repeated member or half of a surrogate pair, or if a
  value is a number whose exponent has over 15 digits. But in an object that's over 100 levels deep,
  a repeated member takes its last value.
- All feeders share one numbering. To number from a lower start, or after a number that was too high
  by mistake, restart the broker. Until then those batches are duplicates, and no subscriber is told.
- `accepted` means that a batch is queued in memory, and not that subscribers have it.
- A batch counts toward the backlog of its tables' subscribers by the length of its whole line.
- A subscriber that's cut off is first sent the rest of the share that it's on, unless it's dropped
  or evicted for memory. After a skipped batch, it's also sent its share of all that came before.
- In a shortage of memory, a subscriber is as far behind as its backlog and the rest of the batch
  that it's on. One that's cut off counts as behind all that aren't. Ties are dropped together.
- A shortage's five seconds run from the first batch that didn't fit since one was last accepted,
  and include any hold. Subscribers are only dropped when a try fails.
- A subscriber that's dropped for memory is told `too_slow`, even if a skipped batch had cut it off.
- Whether a batch could ever fit isn't known beforehand. So a feeder that keeps trying one that
  can't has everyone who's behind dropped. So does a duplicate that's too large to parse.
- A client is dropped after a minute of silence before its first line or in the middle of one, or
  after a minute of reading nothing that it's being sent. Otherwise it may be quiet for any time.
- At SIGTERM, subscribers have about three seconds to read what's queued for them.
