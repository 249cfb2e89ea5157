// The disk's first two blocks hold only a mark. A mark has to be durable here before the records
// that it makes garbage are overwritten. They're written in turn, so that a torn write spares one.

import ../storage { BlockSize, Device }
import ./block { Builder, Mark }
import ./calls

pub const count = 2

pub type Anchors { builder: Builder, next: Size } where next < count

// Takes the marks that the two blocks hold now. The one with the later mark is written last.
pub fn Anchors.new(block_size: BlockSize, marks: [Mark?; count]) -> Anchors {
  claim if marks[result.next] is some(lost) {
    marks[1 - result.next] is some(kept) and kept >= lost
  }

  is_first_later = match (marks[0], marks[1]) {
    (some(first), some(second)) => first > second
    (some(_), none) => true
    (none, _) => false
  }

  Anchors { builder: Builder(block_size), next: if is_first_later { 1 } else { 0 } }
}

pub fn Anchors.save(edit self, mark: Mark) {
  claim before Device.write(index, bytes) { index == old @next and block.has_mark(bytes, mark) }
  claim if succeeds { Device.write returned :done }
  claim if succeeds {
    after Device.write(_, _) returned _ { Device.sync returned :done }
  }

  // The other anchor is only overwritten once this one is durable.
  claim @next == if succeeds { 1 - old @next } else { old @next }

  @builder.finish(mark)
  calls.write_block(@next, @builder.contents())
  calls.sync_device()
  @next = 1 - @next
}
