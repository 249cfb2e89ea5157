// The ports' operations, with each bad answer turned into a failure.

import ../storage { Device, StorageError, Store, Version }

const no_answer = "the call was interrupted"

pub fn read_block(block: Size, edit bytes: [u8]) {
  match Device.read(block, edit bytes) {
    :done => {}
    :failed(reason) => fail StorageError.device(reason)
    :timed_out | :canceled | :malformed => fail StorageError.device(no_answer)
  }
}

pub fn write_block(block: Size, bytes: [u8]) {
  match Device.write(block, bytes) {
    :done => {}
    :failed(reason) => fail StorageError.device(reason)
    :timed_out | :canceled | :malformed => fail StorageError.device(no_answer)
  }
}

pub fn sync_device() {
  match Device.sync() {
    :done => {}
    :failed(reason) => fail StorageError.device(reason)
    :timed_out | :canceled | :malformed => fail StorageError.device(no_answer)
  }
}

pub fn version(key: [u8]) -> Version {
  match Store.version(key) {
    :found(found) => found
    :failed(reason) => fail StorageError.store(reason)
    :timed_out | :canceled | :malformed => fail StorageError.store(no_answer)
  }
}

pub fn latest_version() -> Version {
  match Store.latest_version() {
    :found(found) => found
    :failed(reason) => fail StorageError.store(reason)
    :timed_out | :canceled | :malformed => fail StorageError.store(no_answer)
  }
}

pub fn apply(key: [u8], change: [u8], new_version: Version) {
  match Store.apply(key, change, new_version) {
    :done => {}
    :failed(reason) => fail StorageError.store(reason)
    :timed_out | :canceled | :malformed => fail StorageError.store(no_answer)
  }
}

pub fn sync_store() {
  match Store.sync_records() {
    :done => {}
    :failed(reason) => fail StorageError.store(reason)
    :timed_out | :canceled | :malformed => fail StorageError.store(no_answer)
  }
}
