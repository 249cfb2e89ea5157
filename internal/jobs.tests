test "a job that reuses a slot starts empty, and the old id finds nothing" {
  var jobs = Jobs()
  first = jobs.start("first")
  jobs.entry(first).stream.grow_by(each(1, 1000), 7)
  jobs.entry(first).change_count = 1
  jobs.entry(first).attempt = 1
  jobs.entry(first).is_committed = true
  jobs.remove(first)
  expect not jobs.has(first)

  second = jobs.start("second")
  expect second.slot == first.slot and not jobs.has(first)
  expect jobs.entry(second) == Entry { name: "second" }
}
