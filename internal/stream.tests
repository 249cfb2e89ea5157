type Changes = List<(List<u8>, List<u8>)>

fn committed(changes: Changes, first: Version) -> List<u8> {
  var stream = List<u8>()
  for (key, body) in changes { put_change(edit stream, key, body) }
  put_commit(edit stream, first)
  stream
}

test "a job reads back as it was written" (changes: Changes, first: Version) {
  stream = committed(changes, first)
  var found: Changes = []
  for entry in entries(stream) {
    if entry is :change(key, body) { found.push((key, body)) }
  }

  expect found == changes
  expect find_commit(stream) == Commit { first, count: changes.size }
}

test "a job that's cut short has no commit" (changes: Changes, first: Version) {
  stream = committed(changes, first)
  for size in 0..stream.size { expect find_commit(stream[..size]) is none }
}

test "saves read back in their places, and aren't changes" (bodies: List<List<u8>>) {
  var stream = List<u8>()
  for body in bodies {
    put_save(edit stream, body)
    put_change(edit stream, "k", body)
  }

  for size in 0..=stream.size { expect find_commit(stream[..size]) is none }
  expect count_changes(stream) == bodies.size
  put_commit(edit stream, 7)
  expect entries(stream).list()
    == bodies.flat_map(body => [Entry.save(body), :change("k", body)]) + [:commit(7)]
  expect count_changes(stream) is none
  expect find_commit(stream) == Commit { first: 7, count: bodies.size }
}
