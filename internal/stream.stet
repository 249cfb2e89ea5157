// Each job is logged as one stream of bytes: its changes and saves, and then its commit. Numbers
// are LEB128.
//
//     change   key's size + 1, key, body's size, body
//     save     the largest Int, body's size, body
//     commit   0, the version of the job's first change
//
// The commit comes last, so a stream that can be read as far as its commit is a whole job.

must only panic explicitly

part proofs/stream

import leb128
import ../storage { Version }

const commit_tag = 0

// Every smaller number already had a meaning, but no key is this long.
const save_tag = Int.max_value()

pub type Entry = change([u8], [u8]) | save([u8]) | commit(Version)

pub spec data Change { key: [u8], body: [u8] }

pub spec fn change_bytes(change: Change) -> [u8] {
  leb128.encoding(change.key.size + 1)
    + change.key
    + leb128.encoding(change.body.size)
    + change.body
}

// This and `put_commit` are inline because the calls would add 8% to a short job's work.
pub inline fn put_change(edit stream: List<u8>, key: [u8], body: [u8]) {
  claim stream == old stream + change_bytes(Change { key, body })

  leb128.put(edit stream, u64(key.size + 1))
  stream.extend(key)
  leb128.put(edit stream, u64(body.size))
  stream.extend(body)
}

pub spec fn save_bytes(body: [u8]) -> [u8] {
  leb128.encoding(save_tag) + leb128.encoding(body.size) + body
}

pub fn put_save(edit stream: List<u8>, body: [u8]) {
  claim stream == old stream + save_bytes(body)

  leb128.put(edit stream, u64(save_tag))
  leb128.put(edit stream, u64(body.size))
  stream.extend(body)
}

pub spec fn commit_bytes(first: Int) -> [u8] {
  leb128.encoding(commit_tag) + leb128.encoding(first)
}

pub inline fn put_commit(edit stream: List<u8>, first: Version) {
  claim stream == old stream + commit_bytes(first)

  leb128.put(edit stream, commit_tag)
  leb128.put(edit stream, u64(first))
}

// Reads entries until the stream ends or is cut short.
pub type Reader { pub readonly rest: [u8] }

pub fn entries(stream: [u8]) -> Reader { Reader { rest: stream } }

pub Reader is Iterator {
  fn next(edit self) -> Entry? {
    claim match first_entry(old @rest) {
      :change(change, rest) => result is some(:change(key, body))
        and key == change.key
        and body == change.body
        and @rest == rest
      :save(saved, rest) => result is some(:save(body)) and body == saved and @rest == rest
      :commit(first) => result is some(:commit(version)) and version == first
      :cut_short => result is none
    }

    tag = try @number()
    if tag == commit_tag { return :commit(try @number()) }

    // A save is only looked for once this can't be a change, so that changes don't pay for it.
    key = @bytes(tag - 1) else {
      return if tag == save_tag { :save(try @bytes(try @number())) } else { none }
    }

    size = try @number()
    :change(key, try @bytes(size))
  }
}

fn Reader.number(edit self) -> Version? {
  var at = 0
  number = try Int.of(try leb128.read(@rest, edit at))
  @rest = @rest[at..]
  number
}

fn Reader.bytes(edit self, size: Int) -> [u8]? {
  bytes = try @rest.slice(0, size)
  @rest = @rest[size..]
  bytes
}

// Counts an open job's changes. It returns none if the stream has a commit, or is cut short.
pub fn count_changes(stream: [u8]) -> Size? {
  claim (result is not none) == is_unfinished(stream)
  claim if result is some(total) { total == changes_in(stream).size }

  var count = 0, reader = entries(stream)
  while not reader.rest.is_empty() {
    invariant is_unfinished(stream) == is_unfinished(reader.rest)
    invariant count + changes_in(reader.rest).size == changes_in(stream).size

    match try reader.next() {
      :change(_, _) => count += 1
      :save(_) => {}
      :commit(_) => return none
    }
  }

  count
}

// The versions of a committed job's changes are first..first + count.
pub data Commit { first: Version, count: Size }

// Returns none if the stream stops before its commit.
pub fn find_commit(stream: [u8]) -> Commit? {
  claim if result is some(commit) {
    commit_in(stream) == commit.first and commit.count == changes_in(stream).size
  } else {
    commit_in(stream) is none
  }

  var count = 0
  for entry in entries(stream) {
    invariant commit_in(stream) == commit_in(_rest.rest)
    invariant count + changes_in(_rest.rest).size == changes_in(stream).size

    match entry {
      :change(_, _) => count += 1
      :save(_) => {}
      :commit(first) => return Commit { first, count }
    }
  }

  none
}
