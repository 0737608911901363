// Reads and parses a feeder's lines, which may be long enough to use up memory or to hold others
// up.
import cores
import shared_state
import server/listener { Connection }
import ./broker { Shared }
import ./memory
import ./requests

pub const max_line_size: Size = 16 << 20
const max_memory_per_byte = 64  // Rows of the shortest cells come close to this.
const max_memory_to_read = 3 * max_line_size
const max_inline_parse_size = 64 << 10

// The most that it can take to parse a line of this size.
pub fn memory_to_parse(size: Size) -> Int { size * max_memory_per_byte }

pub fn is_piece_next(edit connection: Connection) -> Bool {
  connection.mark_idle()
  loop {
    if requests.begins_piece(connection.buffered()) is some(answer) { return answer }
    if connection.buffered_size() > max_line_size { return false }  // Reading it will fail.
    connection.fill_buffer()
  }
}

pub fn read_next(edit connection: Connection) -> List<u8> {
  wait_for_room(edit connection, max_memory_to_read)
  line = connection.read_line(max_line_size)
  wait_for_room(edit connection, memory_to_parse(line.size))
  line
}

// A line seldom needs the most that it could, and a table gives little back until it's all freed.
// So once a shortage has cost all that it can, it's quicker just to try.
fn wait_for_room(edit connection: Connection, most: Int) {
  memory.wait_for_trash(
    edit connection,
    () => memory.room_in_process() < most and not has_given_up_all(),
  )
}

fn has_given_up_all() -> Bool { shared_state.read(Shared, state => state.has_given_up_all()) }

// The longest line takes a second or so, which the other connections mustn't wait for.
pub fn parse<T: Copy + Owned, E: Copy>(line: [u8], parser: pure fn([u8]) -> T fails E) -> T {
  if line.size <= max_inline_parse_size { return parser(line) }
  cores.compute(() => parser(line)) else fail listener.EndReason.aborted
}
