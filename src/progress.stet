// How far each subscriber has got with the batch that it has taken from its inbox, which stays in
// memory until it's done, and who is catching up. As with `writes`, a change to the Broker would be
// too slow for this.

pub shared port Progress = Shares {
  report,
  finish,
  unfinished,
  begin_catching_up,
  end_catching_up,
  catching_up,
  catching_up_count,
}

// For each subscriber that's on a share or a snapshot, about how many bytes of its rows are left.
pub type Unfinished = Map<Int, Size>

pub type Shares { left: Unfinished = Map(), catching_up_ids: Set<Int> = Set() }

pub fn new() -> Shares { Shares {} }

pub fn Shares.report(edit self, id: Int, bytes_left: Size) { @left[id] = bytes_left }

pub fn Shares.finish(edit self, id: Int) { @left.swap_remove(id) }

pub fn Shares.unfinished(self) -> Unfinished { @left }

pub fn Shares.begin_catching_up(edit self, id: Int) { @catching_up_ids.add(id) }

pub fn Shares.end_catching_up(edit self, id: Int) { @catching_up_ids.swap_remove(id) }

pub fn Shares.catching_up(self) -> Set<Int> { @catching_up_ids }

pub fn Shares.catching_up_count(self) -> Size { @catching_up_ids.size }
