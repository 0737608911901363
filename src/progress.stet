// How far each subscriber has got with the batch that it has taken from its inbox, which stays in
// memory until it's done. As with `writes`, a change to the Broker would be too slow for this.

const rows_per_report = 256

pub shared port Progress = Shares { report, finish, unfinished }

// For each subscriber that's on a share or a snapshot, about how many bytes of its rows are left.
pub type BytesLeft = Map<Int, Size>

pub type Shares { left: BytesLeft = Map() }

pub fn new() -> Shares { Shares {} }

pub fn Shares.report(edit self, id: Int, bytes_left: Size) { @left[id] = bytes_left }

pub fn Shares.finish(edit self, id: Int) { @left.swap_remove(id) }

pub fn Shares.unfinished(self) -> BytesLeft { @left }

// Counts one subscriber's way through each share or snapshot. It lasts as long as the connection,
// since a cleanup for each share would slow small ones down.
pub unique type Meter {
  subscriber_id: Int,
  length: Size = 0,  // about how long all of the rows are, in bytes
  row_count: Size = 0,
  rows_done: Size = 0,
} cleanup Progress.finish(subscriber_id)

pub fn Meter.new(subscriber_id: Int) -> Meter { Meter { subscriber_id } }

pub fn Meter.begin(edit self, length: Size, row_count: Size) {
  @length = length
  @row_count = row_count
  @rows_done = 0
}

// Call this before each row. Returns how many came before it.
pub fn Meter.count_row(edit self) -> Size {
  rows_done = @rows_done
  if rows_done % rows_per_report == 0 {
    Progress.report(@subscriber_id, (@length * (@row_count - rows_done)).ceil_div(@row_count))
  }

  @rows_done += 1
  rows_done
}

pub fn Meter.finish(self) { Progress.finish(@subscriber_id) }
