// What one subscriber has yet to be sent.
import shared_state { Table, Visitor }
import ./changes { NetChanges }

pub type BatchNumber = Int where it >= 0

// The part of a batch that's about one table.
pub data Delivery { number: BatchNumber, size: Size, changes: Frozen<NetChanges> }

// Why a subscriber's view can't be kept right any longer.
pub type Cutoff = too_slow | missed_batches

pub type News = delivery(Delivery) | cut_off(Cutoff) | nothing

// `owed` is every delivery that was ever offered. The first `taken` have been handed out, and the
// rest up to `queued` are waiting, by their position. (A proof can't follow a shared_state.Queue.)
pub type Inbox {
  pub readonly owed: ProofOnly<List<Delivery>> = proof_only([]),
  pub readonly taken: Size = 0,
  queued: Size = 0,
  waiting: Table<Int, Delivery> = Table(),
  pub readonly backlog: Size = 0,
  pub readonly cutoff: Cutoff? = none,
}
  claim @taken <= @queued <= @owed.size
  claim every i in @taken..@queued { identical(@waiting.get(i), some(@owed[i])) }
  claim @backlog == @owed[@taken..@queued].sum(delivery => delivery.size)

  // Nothing is lost without a cutoff, and a cutoff is for good.
  claim @queued == @owed.size or @cutoff is not none
  claim every method { old @cutoff is none or @cutoff is not none }

pub fn Inbox.new() -> Inbox { Inbox {} }

pub fn Inbox.visit_tables(edit self, edit visitor: Visitor) { @waiting.visit(edit visitor) }

// Once a subscriber has missed a batch, it's never given a later one.
pub fn Inbox.offer(edit self, take delivery: Delivery) {
  claim identical(@owed, old @owed + [old delivery])
  claim @taken == old @taken and @cutoff == old @cutoff
  claim if @cutoff is not none { @queued == old @queued }

  @owed = proof_only(@owed + [delivery])
  if @cutoff is not none { return }
  @backlog += delivery.size
  @waiting.put(@queued, delivery)
  @queued += 1
}

// What's already waiting came before the gap, so it's still handed out.
pub fn Inbox.report_gap(edit self) { @cutoff = @cutoff else :missed_batches }

pub fn Inbox.drop_backlog(edit self) {
  for position in @taken..@queued { @waiting.remove(position) }
  @queued = @taken
  @backlog = 0
  @cutoff = :too_slow
}

pub fn Inbox.has_news(self) -> Bool { @taken < @queued or @cutoff is not none }

pub fn Inbox.take_news(edit self) -> News {
  claim identical(@owed, old @owed) and @cutoff == old @cutoff
  claim @taken == old @taken + Int(result is :delivery(_))
  claim (result is :nothing) == not (old self).has_news()

  // None is skipped, repeated or out of order, and nobody is left to think that it's up to date.
  claim match result {
    :delivery(delivery) => identical(delivery, @owed[old @taken])
    :cut_off(reason) => @cutoff == reason and @taken == @queued
    :nothing => @taken == @owed.size
  }

  if @taken == @queued {
    return if @cutoff is some(reason) { :cut_off(reason) } else { :nothing }
  }

  delivery = copy @waiting.at(@taken)
  @waiting.remove(@taken)
  @taken += 1
  @backlog -= delivery.size
  :delivery(delivery)
}
