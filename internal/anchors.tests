import ../simulated { SimulatedDisk }

const mark = Mark { epoch: 1, settled: 0, durable: 0 }

with Device = SimulatedDisk(128, count)

fn on_disk() -> [Anchor?; count] { [decode(Device.blocks[0]), decode(Device.blocks[1])] }

test "a new roster goes to both anchors, and stays there as the mark moves on" {
  var anchors = Anchors(128, on_disk())
  roster = List.filled(room(128), u8(7))
  anchors.replace_roster("first", mark)
  anchors.replace_roster(roster, mark)
  later = Mark { ..mark, durable: 5 }
  anchors.save(later)
  expect on_disk()[0] == Anchor { mark: later, revision: 2, roster }
  expect on_disk()[1] == Anchor { mark, revision: 2, roster }
}

test "of two rosters with one mark, the later is spared" {
  var anchors = Anchors(128, on_disk())
  for _ in 0..each(0, 1) { anchors.save(mark) }
  anchors.replace_roster("old", mark)
  Device.fail_after(2)
  expect anchors.replace_roster("new", mark) fails _
  expect on_disk()[Anchors(128, on_disk()).next]?.roster == "old".bytes
}

test "a ring's block isn't taken for an anchor, though its mark is later" {
  var anchors = Anchors(128, on_disk()), stray = Builder(128)
  anchors.replace_roster("roster", mark)
  _ = stray.add(Piece { serial: 1, offset: 0, bytes: "change" })
  stray.finish(Mark { ..mark, durable: 5 })
  spoiled = each(0..count)
  calls.write_block(spoiled, stray.contents())
  expect Anchors(128, on_disk()).next == spoiled
}
