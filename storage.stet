// The two things that a log needs from its user: a disk to hold its rings, and a store that holds
// the records themselves. simulated.stet has a provider for each.

pub module

// Numbers the committed changes from 1, in the order that they're applied. 0 stands for no change.
pub type Version = Int where it >= 0

// In bytes. A block needs room for its header and a piece of a job, and has its size in 32 bits.
pub type BlockSize = Int where 128 <= it < 1 << 32

// A disk of equal blocks, which holds only zeros when it's new, and which one log uses at a time.
// After a power cut, a block that was written since the last sync may hold anything at all,
// except for a valid block of another log, which this log would take for its own, or bytes that an
// earlier power cut erased.
pub port Device {
  block_size() readonly -> BlockSize
  block_count() readonly -> Size
  read(block: Size, edit bytes: [u8]) readonly within forever -> done | failed(Text)
  write(block: Size, bytes: [u8]) keeps within forever -> done | failed(Text)

  // Makes every block durable, as `read` would return it now.
  sync() keeps within forever -> done | failed(Text)
}

// The database that committed changes go to. Each record keeps the version of its latest change,
// even if that change deletes it. After a power cut, each record may go back to any state that it
// has had since the last sync, as long as its version goes back with it.
//
// A store and its disk belong to one log at a time, and a log that has been replaced is never used
// again, nor are its handles. Nothing detects a second log. Its versions would be taken for this
// one's, so recovery could skip acknowledged commits without failing.
pub port Store {
  // Returns 0 for a record that has never been changed.
  version(key: [u8]) readonly within forever -> found(Version) | failed(Text)

  // Returns the highest version of any record. It's called once, when a log is opened.
  latest_version() readonly within forever -> found(Version) | failed(Text)

  apply(key: [u8], change: [u8], version: Version) keeps within forever -> done | failed(Text)

  // Makes every change that has been applied durable.
  sync_records() keeps within forever -> done | failed(Text)
}

// A provider failed or gave no answer, or the disk has lost its list of saved jobs. Each case holds
// the reason.
pub type StorageError = device(Text) | store(Text)

pub StorageError is Shown {
  fn text(self) -> Text {
    match self {
      :device(reason) => "the log's disk failed: {reason}"
      :store(reason) => "the store failed: {reason}"
    }
  }
}
