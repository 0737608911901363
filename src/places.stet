// Keeps subscribers from taking the connections and the memory that feeders need, since every view
// would go stale without one. A place stands for one of the listener's connections.

pub const memory_per_place = 256 << 10

const places_for_feeders = 8

// A list of short values takes nearly this many times its size in memory.
const memory_per_hello_byte = 64

pub shared port Places = Vacancies { occupy, vacate }

pub type Vacancies { free: Size }

pub fn new(max_connections: Int) -> Vacancies {
  Vacancies { free: max(max_connections - places_for_feeders, 0) }
}

// However a subscriber's connection ends, this is dropped, and that frees its places.
pub unique type Occupancy { count: Size } cleanup Places.vacate(count)

pub fn Vacancies.occupy(edit self, hello_size: Size) -> Occupancy? {
  spec needed = 1 + hello_size / 4096
  claim (result is not none) == (needed <= old @free)
  claim old @free - @free == if result is some(taken) { taken.count } else { 0 }
  claim if result is some(taken) { taken.count == needed }

  count = 1 + hello_size / (memory_per_place / memory_per_hello_byte)
  if count > @free { return none }
  @free -= count
  Occupancy { count }
}

pub fn Vacancies.vacate(edit self, count: Size) { @free += count }
