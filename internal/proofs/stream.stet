// What a stream's bytes mean, and the laws that follow from that.

part of stream

// A number or a change, and the bytes that follow it.
spec data Number { value: Int, rest: [u8] }
spec type Step = change(Change, [u8]) | save([u8], [u8]) | commit(Int) | cut_short

spec fn first_number(bytes: [u8]) -> Number? {
  (size, value) = (leb128.end(bytes, 0), leb128.first(bytes))
  if size > 0 and value <= Int.max_value() {
    Number { value: Int(value), rest: bytes[size..] }
  } else {
    none
  }
}

spec fn first_entry(bytes: [u8]) -> Step {
  claim if result is :change(_, rest) | :save(_, rest) { rest.size < bytes.size }

  tag = first_number(bytes) else return :cut_short
  if tag.value == commit_tag {
    first = first_number(tag.rest) else return :cut_short
    return :commit(first.value)
  }

  if tag.value == save_tag {
    saved = first_number(tag.rest) else return :cut_short
    if saved.value > saved.rest.size { return :cut_short }
    return :save(saved.rest[..saved.value], saved.rest[saved.value..])
  }

  if tag.value - 1 > tag.rest.size { return :cut_short }
  size = first_number(tag.rest[tag.value - 1..]) else return :cut_short
  if size.value > size.rest.size { return :cut_short }
  :change(
    Change { key: tag.rest[..tag.value - 1], body: size.rest[..size.value] },
    size.rest[size.value..],
  )
}

// The changes that a stream has before any commit.
pub spec fn changes_in(bytes: [u8]) -> [Change] {
  decreases bytes.size
  claim result.size <= bytes.size

  match first_entry(bytes) {
    :change(change, rest) => [change] + changes_in(rest)
    :save(_, rest) => changes_in(rest)
    :commit(_) | :cut_short => []
  }
}

// The version in the commit that follows those changes, if there is one.
pub spec fn commit_in(bytes: [u8]) -> Int? {
  decreases bytes.size

  match first_entry(bytes) {
    :change(_, rest) | :save(_, rest) => commit_in(rest)
    :commit(first) => first
    :cut_short => none
  }
}

// Whether a stream is only whole changes and saves, as an open job's is.
pub spec fn is_unfinished(bytes: [u8]) -> Bool {
  decreases bytes.size

  bytes.is_empty()
    or (first_entry(bytes) is :change(_, rest) | :save(_, rest) and is_unfinished(rest))
}

// A change that's put in an open job's stream reads back after the others.
pub proof fn change_follows(bytes: [u8], change: Change) {
  require is_unfinished(bytes)
  require change.key.size <= Size.max_items() and change.body.size <= Size.max_items()

  spec longer = bytes + change_bytes(change)
  claim is_unfinished(longer) and changes_in(longer) == changes_in(bytes) + [change]

  change_reads_back(change, [])
  reading_goes_on(bytes, change_bytes(change))
}

// A save leaves the changes as they were.
pub proof fn save_follows(bytes: [u8], body: [u8]) {
  require is_unfinished(bytes) and body.size <= Size.max_items()

  spec longer = bytes + save_bytes(body)
  claim is_unfinished(longer) and changes_in(longer) == changes_in(bytes)

  save_reads_back(body, [])
  reading_goes_on(bytes, save_bytes(body))
}

// A commit reads back after the changes too.
pub proof fn commit_follows(bytes: [u8], first: Version) {
  require is_unfinished(bytes)

  spec longer = bytes + commit_bytes(first)
  claim commit_in(longer) == first and changes_in(longer) == changes_in(bytes)

  reading_goes_on(bytes, commit_bytes(first))
}

pub proof fn reading_goes_on(start: [u8], more: [u8]) {
  require is_unfinished(start)
  decreases start.size
  claim changes_in(start + more) == changes_in(start) + changes_in(more)
  claim commit_in(start + more) == commit_in(more)
    and is_unfinished(start + more) == is_unfinished(more)

  entry_ignores_what_follows(start, more)
  if first_entry(start) is :change(_, rest) | :save(_, rest) { reading_goes_on(rest, more) }
}

proof fn change_reads_back(change: Change, rest: [u8]) {
  require change.key.size <= Size.max_items() and change.body.size <= Size.max_items()
  claim first_entry(change_bytes(change) + rest) == :change(change, rest)
}

proof fn save_reads_back(body: [u8], rest: [u8]) {
  require body.size <= Size.max_items()
  claim first_entry(save_bytes(body) + rest) == :save(body, rest)
}

// If the start of a stream has a commit, it has all of the job. So no job is found in part.
pub proof fn a_commit_ends_the_job(start: [u8], more: [u8]) {
  require commit_in(start) is not none
  decreases start.size
  claim commit_in(start + more) == commit_in(start)
    and changes_in(start + more) == changes_in(start)

  entry_ignores_what_follows(start, more)
  if first_entry(start) is :change(_, rest) | :save(_, rest) { a_commit_ends_the_job(rest, more) }
}

proof fn entry_ignores_what_follows(start: [u8], more: [u8]) {
  claim match first_entry(start) {
    :change(change, rest) => first_entry(start + more) == :change(change, rest + more)
    :save(body, rest) => first_entry(start + more) == :save(body, rest + more)
    :commit(first) => first_entry(start + more) == :commit(first)
    :cut_short => true
  }

  if first_number(start) is some(tag) {
    number_ignores_what_follows(tag.rest, more)
    if 0 < tag.value <= tag.rest.size + 1 {
      number_ignores_what_follows(tag.rest[tag.value - 1..], more)
    }
  }
}

proof fn number_ignores_what_follows(start: [u8], more: [u8]) {
  claim if first_number(start) is some(number) {
    first_number(start + more) == Number { value: number.value, rest: number.rest + more }
  }

  end_ignores_what_follows(start, more, 0)
}

proof fn end_ignores_what_follows(start: [u8], more: [u8], at: Int) {
  decreases 10 - at
  claim leb128.end(start, at) == 0 or leb128.end(start + more, at) == leb128.end(start, at)

  if 0 <= at < 10 { end_ignores_what_follows(start, more, at + 1) }
}
