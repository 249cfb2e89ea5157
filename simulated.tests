test "a power cut spares synced blocks, and keeps, loses or tears the others" {
  var outcomes = Set<(u8, u8)>()
  for seed in 0..50 {
    var disk = SimulatedDisk(128, 2)
    with Device = edit disk {
      expect Device.write(0, [u8(1); 128]) is :done
      expect Device.sync() is :done
      expect Device.write(1, [u8(2); 128]) is :done
    }

    disk.cut_power(seed)
    expect disk.blocks[0].all(byte => byte == 1)
    outcomes.add((disk.blocks[1][0], disk.blocks[1][127]))
  }

  expect outcomes.keys().sorted() == [(0, 0), (0, 2), (2, 0), (2, 2)]
}

test "a disk that has failed stays so until the power is cut" {
  var disk = SimulatedDisk(128, 1)
  disk.fail_after(1)
  with Device = edit disk {
    expect Device.sync() is :done
    expect Device.write(0, [u8(1); 128]) is :failed(_)
    expect Device.sync() is :failed(_)
  }

  disk.cut_power(0)
  with Device = edit disk { expect Device.sync() is :done }
}

test "a power cut takes a record back no further than the last sync, along with its version" {
  var outcomes = Set<Text>()
  for seed in 0..50 {
    var store = SimulatedStore()
    with Store = edit store {
      expect Store.apply("scene", "a", 1) is :done
      expect Store.sync_records() is :done
      expect Store.apply("scene", "b", 2) is :done
      expect Store.apply("scene", "c", 3) is :done
    }

    store.cut_power(seed)
    history = store.history("scene").map(change => change.utf8_lossy()).join("")
    with Store = edit store {
      expect Store.version("scene") == :found(history.size)
      expect Store.latest_version() == :found(history.size)
    }

    outcomes.add(history)
  }

  expect outcomes.keys().sorted() == ["a", "ab", "abc"]
}

test "a disk takes only whole blocks that it has" with Device = SimulatedDisk(128, 1) {
  var short = [u8(0); 127]
  expect Device.read(0, edit short) is :failed(_)
  expect Device.write(0, "") is :failed(_)
  expect Device.write(1, [u8(1); 128]) is :failed(_)
}
