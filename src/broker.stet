// The state that all connections share: how far the stream of batches has come.
import shared_state { SharedState }

pub shared port Shared = SharedState<Broker>

pub type BatchNumber = Int where it >= 0

pub type Broker { pub readonly last_batch: BatchNumber? = none }

pub fn new() -> SharedState<Broker> { shared_state.new(Broker {}) }

pub type Receipt = accepted | duplicate

// A feeder that didn't hear the answer sends its batch again, so a number is accepted only once.
pub fn Broker.publish(edit self, number: BatchNumber) -> Receipt {
  claim (result is :duplicate) == (old @last_batch is some(last) and number <= last)
  claim @last_batch == if result is :accepted { some(number) } else { old @last_batch }

  if @last_batch is some(last) and number <= last { return :duplicate }
  @last_batch = number
  :accepted
}
