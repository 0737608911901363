# Notes

## Open questions about the spec
- **How does a subscriber get the rows that were there before it came?** The spec gives the broker
  only changes, so it keeps no rows and saves nothing. A subscriber subscribes first, and then loads
  its view from the database. It does both again whenever its connection ends.
- **Who may feed, and who may subscribe?** The spec doesn't say. Each role has its own tokens, and
  a subscriber's token opens every table and column.
- **What makes two changes the same row?** The feeder gives each change a key. It sends a change of
  primary key as a deletion and a creation.
- **May a subscriber that reads slowly set everyone's pace?** Today it may, for as long as it gets
  through half of `--max-backlog` in each hold of five seconds. Rule 7 covers only one that stops
  reading. Telling the two apart takes a quarter of a second, so a stream of new subscribers that
  never read can cap the feeder at about twice `--max-backlog` a second. Ruling either out would
  mean cutting off subscribers that are reading whenever the feeder outruns them. Two more cases:
  - One whose view is costly to work out counts as reading, even if it's sent nothing or has hung
    up. A client that keeps subscribing to 2,000 columns can cause one whole hold after another.
  - If memory fills before `--max-backlog` does, there's no hold and so no time limit. The feeder is
    refused until the slow reader has got through enough. The alternative is to evict readers too.
- **Can the feeder always give the whole row as it was?** The broker takes it that it can. If a
  database logs only the key of a deleted row, the other columns count as null, so the row may seem
  never to have matched and no removal is sent. The alternative is to refuse a row that lacks a
  column, which needs each table's schema.
- **What if a transaction is over 16 MiB?** The feeder has to split it, so that subscribers don't get
  it whole, or skip its number, so that they all start again.

## Rules that must always hold
1. A row that stops matching my conditions is always sent to me as a removal.
2. I'm never sent a row that was created and deleted within one batch.
3. I'm never sent an update that touches only columns I didn't ask for.
4. I get my share of a batch whole, with nothing from another batch mixed in.
5. If I apply what I'm sent, my view is what the database would show me. No batch is skipped,
   repeated or out of order while my connection lasts.
6. I'm sent only rows that match my conditions, and only the columns that I asked for.
7. Another subscriber can't forge a change, or hold mine up for more than a few seconds by not
   reading.

## Other rules
- A column that a row lacks is null, so a misspelled column isn't an error. Names are case-sensitive.
- Null is an ordinary value, unlike in SQL: `!= "open"` matches a row whose status is null.
- Numbers are compared by exact value and strings by code point. `1` equals `1.0`, but not `"1"`.
- Values are sent in one spelling, with nothing rounded: `1.50` becomes `1.5`, and `1E21` becomes
  `1e+21`. A subscriber that needs a decimal's exact spelling should be fed it as a string.
- A row's key is always sent, even if its columns weren't asked for.
- Events are in the order that the batch first touched their rows.
- A row that's deleted and created again in one batch counts as updated, if anything differs.
- A batch is refused if a change's `before` isn't the `after` of that row's previous change in the
  batch. The broker can't check that from one batch to the next.
- A message is refused if it has an unknown or repeated member or half of a surrogate pair, or if a
  value is a number whose exponent has over 15 digits. But in an object that's over 100 levels deep,
  a repeated member takes its last value.
- All feeders share one numbering. To number from a lower start, or after a number that was too high
  by mistake, restart the broker. Until then those batches are duplicates, and no subscriber is told.
- `accepted` means that a batch is queued in memory, and not that subscribers have it.
- A batch counts toward the backlog of its tables' subscribers by the length of its whole line.
- A subscriber that's cut off is first sent the rest of the share that it's on, unless it has
  stopped reading and memory is short. After a skipped batch, it's also sent its share of all that
  came before.
- A client is dropped after a minute of silence before its first line or in the middle of one, or
  after a minute of reading nothing that it's being sent. Otherwise it may be quiet for any time.
- At SIGTERM, subscribers have about three seconds to read what's queued for them.
