// How far each subscriber has got with the batch that it has taken from its inbox, which stays in
// memory until it's done. As with `writes`, a change to the Broker would be too slow for this.

pub shared port Progress = Shares { report, finish, unfinished }

// For each subscriber that's on a share or a snapshot, about how many bytes of its rows are left.
pub type Unfinished = Map<Int, Size>

pub type Shares { left: Unfinished = Map() }

pub fn new() -> Shares { Shares {} }

pub fn Shares.report(edit self, id: Int, bytes_left: Size) { @left[id] = bytes_left }

pub fn Shares.finish(edit self, id: Int) { @left.swap_remove(id) }

pub fn Shares.unfinished(self) -> Unfinished { @left }
