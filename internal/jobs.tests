test "a job that reuses a slot starts empty, and the old id finds nothing" {
  var jobs = Jobs()
  first = jobs.start("first")
  jobs.state(first).stream.grow_by(each(1, 1000), 7)
  jobs.state(first).change_count = 1
  jobs.state(first).attempt = 1
  jobs.state(first).is_committed = true
  jobs.remove(first)
  expect not jobs.has(first)

  second = jobs.start("second")
  expect second.slot == first.slot and not jobs.has(first)
  expect jobs.state(second) == JobState { name: "second" }
}
