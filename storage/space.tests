import ../device { Device }
import ../memory_disk { MemoryDisk }

// Two blocks are superblocks and two are the bitmap, which leaves 4 to 73.
const small = 74

type Step = allocate(u8) | free(u8) | commit | restart

test "a block is handed out only if neither the present nor the last commit uses it" (
  steps: List<Step>,
) with Device = MemoryDisk.new(small) {
  var space = Space.new(small), generation = 0, summary = space.save(0)
  var used = List<Int>(), committed = List<Int>()
  for step in steps {
    match step {
      :allocate(count) => for _ in 0..min(Int(count), space.available) {
        block = space.allocate()
        expect 4 <= block < small and not used.has(block) and not committed.has(block)
        used.push(block)
      }
      :free(pick) => if used.size > 0 { space.free(used.remove(Int(pick) % used.size)) }
      :commit => {
        generation += 1
        summary = space.save(generation)
        committed = used
      }
      :restart => {
        space = Space.load(small, generation, summary)
        used = committed
      }
    }

    expect space.available == 70 - Set.of(used + committed).size
    expect space.used_count() == used.size and used.all(block => space.is_used(block))
  }
}

test "only the groups in use are saved, and both copies catch up"
    with Device = MemoryDisk.new(1 << 32) {
  var space = Space.new(1 << 32)
  first = space.allocate()
  for _ in 0..blocks_per_group { _ = space.allocate() }
  for generation in 0..3 { _ = space.save(generation) }
  expect Device.blocks_written == 4

  space.free(first)
  expect space.allocate() == first + blocks_per_group + 1
  _ = space.save(3)
  space = Space.load(1 << 32, 4, space.save(4))
  expect space.allocate() == first and space.allocate() == first + blocks_per_group + 2
}

test "a damaged bitmap is noticed" with Device = MemoryDisk.new(small) {
  var space = Space.new(small)
  _ = space.allocate()
  summary = space.save(0)
  Device.damage(bitmap_start, 0)
  expect Space.load(small, 0, summary) fails :damaged
}
