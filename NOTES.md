# Notes

## Open questions about the spec
None.

## Rules that must always hold
1. A row that stops matching my conditions is always sent to me as a removal.
2. I'm never sent a row that was created and deleted within one batch.
3. I'm never sent an update that touches only columns I didn't ask for.
4. I get my share of a batch whole, with nothing from another batch mixed in. If I'm dropped partway
   through one, no error is written into the middle of it.
5. If I apply what I'm sent, my view is what the database would show me. My snapshot is exactly my view
   as it stood after batch N, however slowly I read it. The whole lines that follow are my shares in
   order, with none skipped or repeated, even if I'm then dropped.
6. I'm sent only rows that match my conditions, and only the columns that I asked for.
7. Another subscriber can't forge a change, or hold mine up for more than a few seconds by not
   reading.
8. If the feeder keeps trying a batch that would fit by itself, nothing keeps it out for more than about
   ten seconds, apart from the time to send and parse it. That goes for subscribers, snapshots,
   unfinished loads, and up to ten million kept rows, even as a table is given up.
9. If I keep up, I'm never dropped because of another subscriber. Keeping up includes the broker's time
   on my view, which it shares fairly, and views aren't cut off for their cost. But if I read at once
   and memory isn't short, I'm never dropped for the time that a truncate or a snapshot of mine takes.
   And if I keep reading, a feeder's signing in never disconnects me while every batch has fitted.
10. Clients that haven't signed in can't shut the feeder out.
11. A refused or duplicate batch, or an unfinished load, never empties a table or alters a row in
    anyone's snapshot, and truncating one table never deletes a row of another. But any batch that
    doesn't fit in memory may have the kept tables forgotten, even a duplicate or one that truncates.
12. A screen that has closed doesn't go on costing the others time or places.

## Other rules

### Values and messages
- A subscriber's token opens every table and column.
- Names are case-sensitive, and a misspelled column isn't an error.
- Null is an ordinary value, unlike in SQL: `!= "open"` matches a row whose status is null.
- Numbers are compared by exact value and strings by code point. `1` equals `1.0`, but not `"1"`.
- Values are sent in one spelling, with nothing rounded: `1.50` becomes `1.5`, and `1E21` becomes
  `1e+21`. A subscriber that needs a decimal's exact spelling should be fed it as a string.
- A message is refused if it has an unknown or repeated member or half of a surrogate pair, or if a
  value is a number whose exponent has over 15 digits. But in an object that's over 100 levels deep,
  a repeated member takes its last value.

### Batches
- The feeder sends a change of primary key as a deletion and a creation.
- Events are in the order that the batch first touched their rows, unless it truncates the table.
- A row that's deleted and created again in one batch counts as updated, if anything differs.
- A batch is refused if a change's `before` isn't the `after` of that row's previous change in the batch.
- A `wrong_before` batch is refused before any hold or shortage, so it cuts nobody off.
- All feeders share one numbering. To number from a lower start, or after a number that was too high
  by mistake, restart the broker. Until then those batches are duplicates, and no subscriber is told.
- `accepted` means that a batch is queued in memory, and not that subscribers have it.
- A batch counts toward the backlog of its tables' subscribers by the length of its whole line.

### Loads
- A line counts as a piece if its first member is one of a piece's.
- A duplicate batch between two pieces doesn't end the load.
- A piece that's both of another table and stale is `bad_message`.
- Loading a table that isn't kept cuts nobody off, even if it was kept earlier and forgotten.
- A load that doesn't fit is no shortage: nobody is dropped for it, and no table is forgotten.

### Shortages of memory
- A shortage's five seconds run from the first batch that didn't fit since one was last accepted,
  and include any hold. Subscribers are only dropped when a try fails.
- Waiting for a table to be freed is no shortage, and comes before its five seconds.
- A `ready` that doesn't fit in memory counts as a batch that didn't, since it keeps every batch out.
- Whether a batch could ever fit isn't known beforehand. So a feeder that keeps trying one that
  can't has everyone who's behind dropped, and every kept table forgotten. So does a duplicate that's
  too large to parse.
- A subscriber is as far behind as its backlog and the rest of the batch that it's on. For a snapshot,
  that's about the length as JSON of the table's remaining rows, matching or not. The rows of a truncate
  that it's on or has waiting are added in the same way. One that's cut off counts as behind all that
  aren't. Ties are dropped together.
- Those who are dropped get half a second to free their memory before tables are forgotten. Once nobody
  has been left behind, new requests for snapshots can't put that off again.

### How connections end
- A subscriber that's cut off is first sent the rest of the share that it's on, unless it's dropped
  or evicted for memory. After a skipped batch, it's also sent its share of all that came before.
- A subscriber that's dropped for memory is told `too_slow`, even if a skipped batch, a reload or a
  truncate had cut it off. Among those, it's told of whichever came first.
- A client is dropped after a minute of silence before its first line or in the middle of one, or
  after a minute of reading nothing that it's being sent. Otherwise it may be quiet for any time.
- At SIGTERM, subscribers have about three seconds to read what's queued for them.
