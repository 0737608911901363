with Crowd = new_crowd(), Line = new_line()

fn Turns.use_up(edit self, count: Size) {
  for _ in 0..count {
    _ = tasks.sleep(1ms)
    expect @pass_if_over()
  }
}

test "a subscriber is catching up for all of a table, and for at most five seconds' turns after it" {
  var turns = Turns(7, cells_per_row: 1)
  expect Crowd.ids().is_empty()
  turns.begin_table()
  turns.use_up(6000)
  turns.end_table()
  turns.use_up(5000)
  expect Crowd.ids() == Set.of([7])
  turns.use_up(1)
  expect Crowd.ids().is_empty()
}

test "a subscriber stays in the crowd from one table to the next, and leaves it by ending" {
  var turns = Turns(7, cells_per_row: 1)
  turns.begin_table()
  turns.end_table()
  turns.begin_table()
  turns.use_up(6000)
  expect Crowd.ids() == Set.of([7])
  _ = take turns
  expect Crowd.ids().is_empty()
}
