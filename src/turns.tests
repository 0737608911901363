with Progress = progress.new(), Line = new_line()

fn Turns.use_up(edit self, count: Size) {
  for _ in 0..count {
    _ = tasks.sleep(1ms)
    expect @pass_if_over()
  }
}

test "a subscriber is catching up for all of a table, and for at most five seconds' turns after it" {
  var turns = Turns(7)
  expect Progress.catching_up().is_empty()
  turns.begin_table()
  turns.use_up(6000)
  turns.end_table()
  turns.use_up(5000)
  expect Progress.catching_up() == Set.of([7])
  turns.use_up(1)
  expect Progress.catching_up().is_empty()
}
