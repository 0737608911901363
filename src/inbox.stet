// What one subscriber has yet to be sent.
import shared_state { Table, Visitor }
import ./changes { Effect }
import ./rows { Rows }

// An inbox grows by doubling, which briefly takes up to this much more for each delivery in it.
const growth_per_delivery = 128

pub type BatchNumber = Int where it >= 0

// The part of a batch that's about one table. If it truncates the table, `emptied` has the rows
// that were there before the batch.
pub data Delivery {
  number: BatchNumber,
  size: Size,
  effect: Frozen<Effect>,
  emptied: Frozen<Rows>? = none,
}

// How many rows a subscriber has to look at.
pub fn Delivery.row_count(self) -> Size { @effect.net.size + (@emptied?.count else 0) }

// About how long the truncated rows are as JSON. A short line can hold any amount of them in
// memory.
pub fn Delivery.emptied_length(self) -> Size { @emptied?.length else 0 }

// Why a subscriber's view can't be kept right any longer.
pub type Cutoff = too_slow | missed_batches | reloaded | truncated

pub type News = delivery(Delivery) | cut_off(Cutoff) | nothing

// `owed` is every delivery that was ever offered. The first `taken` have been handed out, and the
// rest up to `queued` are waiting, by their position. (A proof can't follow a shared_state.Queue.)
pub type Inbox {
  pub readonly owed: ProofOnly<List<Delivery>> = proof_only([]),
  pub readonly taken: Size = 0,
  pub readonly queued: Size = 0,
  waiting: Table<Int, Delivery> = Table(),
  pub readonly backlog: Size = 0,
  pub readonly emptied_length: Size = 0,
  pub readonly cutoff: Cutoff? = none,
}
  claim @taken <= @queued <= @owed.size
  claim every i in @taken..@queued { identical(@waiting.get(i), some(@owed[i])) }
  claim @backlog == @owed[@taken..@queued].sum(delivery => delivery.size)
  claim @emptied_length == @owed[@taken..@queued].sum(delivery => delivery.emptied_length())

  // Nothing is lost without a cutoff, and a cutoff is for good.
  claim @queued == @owed.size or @cutoff is not none
  claim every method { old @cutoff is none or @cutoff is not none }

pub fn Inbox.new() -> Inbox { Inbox {} }

pub fn Inbox.visit_tables(edit self, edit visitor: Visitor) { @waiting.visit(edit visitor) }

// Once a subscriber has missed a batch, it's never given a later one.
pub fn Inbox.offer(edit self, take delivery: Delivery) {
  claim identical(@owed, old @owed + [old delivery])
  claim @taken == old @taken and @cutoff == old @cutoff
  claim if @cutoff is not none { @queued == old @queued }

  @owed = proof_only(@owed + [delivery])
  if @cutoff is not none { return }
  @backlog += delivery.size
  @emptied_length += delivery.emptied_length()
  @waiting.put(@queued, delivery)
  @queued += 1
}

// Returns the most memory that the next `offer` can take.
pub fn Inbox.memory_to_grow(self) -> Int { (@queued - @taken + 1) * growth_per_delivery }

// What's already waiting came before the view went wrong, so it's still handed out.
pub fn Inbox.close(edit self, reason: Cutoff) { @cutoff = @cutoff else reason }

// Returns the truncated tables that were waiting, for the trash. It leaves out small ones, which
// may be very many.
pub fn Inbox.drop_backlog(edit self) -> List<Rows> {
  tables = @large_tables()
  @waiting = Table()
  @queued = @taken
  @backlog = 0
  @emptied_length = 0
  @cutoff = :too_slow
  tables
}

fn Inbox.large_tables(self) -> List<Rows> {
  var tables = List<Rows>()
  @waiting.each((_, delivery) => {
    if delivery.emptied is some(emptied) and emptied.is_slow_to_free() {
      tables.push(emptied.value)
    }
  })

  tables
}

pub fn Inbox.has_news(self) -> Bool { @taken < @queued or @cutoff is not none }

// No delivery is skipped, repeated or out of order, and nobody is wrongly told that it's up to
// date.
pub spec fn is_next_news(was: Inbox, now: Inbox, news: News) -> Bool {
  identical(now.owed, was.owed)
    and now.cutoff == was.cutoff
    and now.queued == was.queued
    and now.taken == was.taken + Int(news is :delivery(_))
    and match news {
      :delivery(delivery) => identical(some(delivery), was.owed.get(was.taken))
      :cut_off(reason) => was.cutoff == reason and was.taken == was.queued
      :nothing => was.cutoff is none and was.taken == was.owed.size
    }
}

pub fn Inbox.take_news(edit self) -> News {
  claim is_next_news(old self, self, result)
  claim (result is :nothing) == not (old self).has_news()

  if @taken == @queued {
    return if @cutoff is some(reason) { :cut_off(reason) } else { :nothing }
  }

  delivery = copy @waiting.at(@taken)
  @waiting.remove(@taken)
  @taken += 1
  @backlog -= delivery.size
  @emptied_length -= delivery.emptied_length()
  :delivery(delivery)
}
