// The reasons for which a log isn't opened.

import ../storage { Version }
import ./layout { RingSizes }

// Opening a log fails with one of these before it has changed the disk or the store.
pub type OpenError =
  | disk_too_small(Int)  // How many blocks the rings need.
  | not_a_log
  | wrong_block_size(Size)    // The size that the log was written with.
  | changes_missing(Version)  // The first one.
  | store_behind(Version)     // The version that the store had synced.
  | wrong_rings(RingSizes)    // The sizes to use, while there are jobs to resume.

pub OpenError is Shown {
  fn text(self) -> Text {
    match self {
      :disk_too_small(blocks) => "these rings need a disk of {blocks} blocks"
      :not_a_log => "the disk isn't blank, and doesn't hold a log"
      :wrong_block_size(size) => "the log was written in blocks of {size} bytes"
      :changes_missing(first) => "change {first} is missing: the log is damaged or out of date"
      :store_behind(version) => "the store has lost changes that it had synced, up to {version}"
      :wrong_rings(sizes) => "the log has jobs to resume, so its rings have to stay {sizes}"
    }
  }
}
