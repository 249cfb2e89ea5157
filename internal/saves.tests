test "a save reads back as it was written" (epoch: Epoch, attempt: Attempt, parts: [List<u8>; 3]) {
  save = Save { epoch, attempt: each(0, attempt), name: parts[0], layout: parts[1], note: parts[2] }
  expect Save.decode(save.encode()) == save
}

test "a roster reads back as it was written" (roster: Roster) {
  expect Roster.decode(roster.encode()) == roster
}

test "a full roster fits in an anchor, and with a first save gives any number of rings" {
  block_size = each(128, 191, 192, 4096)
  sizes: RingSizes = List.filled_by(each(1, 24, 25, 3000), at => u32(3 + at))
  var saves = Saves(block_size, sizes), jobs = Jobs()
  first = saves.next(jobs.start("job"), 1, JobState { name: "job" }, "").encode()
  for _ in 0..saves.limit { saves.record(jobs.start(""), "logged", "") }
  expect not saves.has_room_for(jobs.start(""), jobs)
  expect saves.roster().encode().size <= anchors.room(block_size)
  expect layout.decode(saves.roster().layout + (try Save.decode(first)).layout) == sizes
}

test "the roster has each job's latest save, in the order that they began" {
  var saves = Saves(128, [8]), jobs = Jobs()
  (first, second) = (jobs.start(""), jobs.start(""))
  saves.record(second, "ab", "")
  saves.record(first, "x", "")
  saves.record(second, "abcd", "")
  expect saves.roster().jobs == [
    Listed { serial: 1, size: 1, checksum: u32.wrap(xxh.xxh64("x")) },
    Listed { serial: 2, size: 4, checksum: u32.wrap(xxh.xxh64("abcd")) },
  ]
}
