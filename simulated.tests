// Describes a block that held 1s at the last sync and was then filled with 2s, beside one of 3s.
fn outcome(bytes: [u8]) -> Text {
  runs = bytes.chunks_by(byte => byte).map(run => run[0])
  match runs {
    [2] => "kept"
    [1] => "lost"
    [1, 2] => "old start"
    [2, 1] => "old end"
    [2, 1, 2] => "old middle"
    [0] | [0xff] => "erased"
    [3] => "another block"
    else => if bytes.count(byte => byte != 2) == 1 { "one bad byte" } else { "noise" }
  }
}

test "a power cut spares synced blocks, and leaves anything in the others" {
  var outcomes = Set<Text>()
  for seed in 0..200 {
    var disk = SimulatedDisk(128, 2)
    with Device = edit disk {
      expect Device.write(0, [u8(3); 128]) is :done
      expect Device.write(1, [u8(1); 128]) is :done
      expect Device.sync() is :done
      expect Device.write(1, [u8(2); 128]) is :done
    }

    disk.cut_power(seed)
    expect disk.blocks[0].all(byte => byte == 3)
    outcomes.add(outcome(disk.blocks[1]))
  }

  expect outcomes.keys().sorted().join(", ")
    == "another block, erased, kept, lost, noise, old end, old middle, old start, one bad byte"
}

test "a disk that has failed stays so until the power is cut" {
  var disk = SimulatedDisk(128, 1)
  disk.fail_after(1)
  with Device = edit disk {
    expect Device.sync() is :done
    expect Device.write(0, [u8(1); 128]) is :failed(_)
    expect Device.sync() is :failed(_)
  }

  disk.cut_power(0)
  with Device = edit disk { expect Device.sync() is :done }
}

test "a power cut takes a record back no further than the last sync, along with its version" {
  var outcomes = Set<Text>()
  for seed in 0..50 {
    var store = SimulatedStore()
    with Store = edit store {
      expect Store.apply("scene", "a", 1) is :done
      expect Store.sync_records() is :done
      expect Store.apply("scene", "b", 2) is :done
      expect Store.apply("scene", "c", 3) is :done
    }

    store.cut_power(seed)
    history = store.history("scene").map(change => change.utf8_lossy()).join("")
    with Store = edit store {
      expect Store.version("scene") == :found(history.size)
      expect Store.latest_version() == :found(history.size)
    }

    outcomes.add(history)
  }

  expect outcomes.keys().sorted() == ["a", "ab", "abc"]
}

test "a disk takes only whole blocks that it has" with Device = SimulatedDisk(128, 1) {
  var short = [u8(0); 127]
  expect Device.read(0, edit short) is :failed(_)
  expect Device.write(0, "") is :failed(_)
  expect Device.write(1, [u8(1); 128]) is :failed(_)
}
