// The line in which subscribers that are catching up wait for their turns on the core.
//
// Thousands may be going through a table at once. If they were all ready to run, the feeder and
// each live screen would get one turn in thousands.
import semaphore
import tasks

const max_ready = 4

pub shared port Turns = semaphore.Semaphore

pub fn new() -> semaphore.Semaphore { semaphore.Semaphore.new(max_ready) }

// Returns false if the task was canceled. The permit covers only the wait for the core, so one
// that's stuck in a write holds nobody up.
pub fn wait_in_line() -> Bool {
  semaphore.with_permit(Turns, f: () => tasks.sleep(0s) is :woke) catch _ { false }
}
