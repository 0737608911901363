# Notes

## Open questions about the spec
- **How does a subscriber get the rows that were there before it came?** The spec gives the broker
  only changes, so it keeps no rows and saves nothing. A subscriber subscribes first, and then loads
  its view from the database. It does both again whenever its connection ends.
- **Who may feed, and who may subscribe?** The spec doesn't say. Each role has its own tokens, and
  a subscriber's token opens every table and column.
- **What makes two changes the same row?** The feeder gives each change a key. It sends a change of
  primary key as a deletion and a creation.

## Rules that must always hold
1. A row that stops matching my conditions is always sent to me as a removal.
2. I'm never sent a row that was created and deleted within one batch.
3. I'm never sent an update that touches only columns I didn't ask for.
4. I get my share of a batch whole, with nothing from another batch mixed in.
5. If I apply what I'm sent, my view is what the database would show me. No batch is skipped,
   repeated or out of order while my connection lasts.
6. I'm sent only rows that match my conditions, and only the columns that I asked for.
7. Another subscriber can't forge a change, or hold mine up for more than a few seconds by not
   reading.
