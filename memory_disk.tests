import ./device

fn filled(byte: u8) -> List<u8> { List.filled(block_size, byte) }

fn contents(edit disk: MemoryDisk, block: Size) -> List<u8> {
  var bytes = filled(9)
  with Device = edit disk { device.load(block, edit bytes) }
  bytes
}

test "a disk starts blank, and returns what was written" {
  var disk = MemoryDisk.new(4)
  with Device = edit disk { device.store(1, filled(1) + filled(2)) }
  expect contents(edit disk, 0) == filled(0) and contents(edit disk, 2) == filled(2)
}

test "a power cut keeps what was flushed, and keeps, loses or tears the rest" {
  var outcomes = Set<(u8, u8)>()
  for seed in 0..30 {
    var disk = MemoryDisk.new(2)
    with Device = edit disk {
      device.store(0, filled(1) + filled(1))
      device.flush()
      device.store(1, filled(2))
    }

    disk.cut_power(seed)
    expect contents(edit disk, 0) == filled(1)
    unflushed = contents(edit disk, 1)
    outcomes.add((unflushed[0], unflushed[block_size - 1]))
  }

  expect outcomes.keys().sorted() == [(1, 1), (2, 1), (2, 2)]
}

test "a disk fails when it's told to" {
  var disk = MemoryDisk.new(1)
  disk.fail_after(1)
  with Device = edit disk {
    device.store(0, filled(1))
    expect device.flush() fails :device_failed
  }

  disk.recover()
  disk.damage(0, 5)
  expect contents(edit disk, 0)[4..7] == [1, 0, 1]
}
