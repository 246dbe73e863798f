// The disk that the new volume lives on.

pub module

import ./problem { Problem }

pub const block_size = 4096

// Each read or write covers one or more whole blocks in a row. Until `flush` returns, a power cut
// may keep, lose or tear any block that was written, in any order.
pub port Device {
  block_count() readonly -> Size
  read_blocks(first: Size, edit into: [u8]) within forever -> done | failed
  write_blocks(first: Size, data: [u8]) keeps within forever -> done | failed
  flush() keeps within forever -> done | failed
}

internal fn load(first: Size, edit into: [u8]) {
  if Device.read_blocks(first, edit into) is not :done { fail Problem.device_failed }
}

internal fn store(first: Size, data: [u8]) {
  if Device.write_blocks(first, data) is not :done { fail Problem.device_failed }
}

internal fn flush() {
  claim succeeds == Device.flush returned :done

  if Device.flush() is not :done { fail Problem.device_failed }
}
