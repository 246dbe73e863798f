// Runs random calls on a volume and on the plain model, with the walk stepping in between. The
// tests that need no model are in tests/, by subject.

import clock { FakeClock }
import random
import ./memory_disk { MemoryDisk }
import ./old_volume { Unplugged }
import ./tests/audit { audit }
import ./tests/awkward { Failing, Impostor, Watcher }
import ./tests/helpers { bytes_at, expect_rooms, unneeded_blocks, walk }
import ./tests/model { Call, FileCall, Model }
import ./tests/viewing { view, view_of }

// With these, pages are evicted and commits happen all the time.
const cramped = Options { cache_blocks: 4, sync_after_blocks: 20 }

with Clock = FakeClock { frozen: true }

// The clock jumps, forward or back, before each call.
fn next_call(expected: Model, edit rng: random.Rng) -> Call {
  Clock.ms = rng.between(-1_000_000, 1_000_000) * 1000
  expected.random_call(edit rng)
}

type Outcome = done(List<u8>) | refused(Problem)

fn Volume.apply(edit self, call: Call) -> List<u8> {
  match call {
    :create(path) => _ = @create(path)
    :make_directory(path) => @make_directory(path)
    :make_symlink(path, target) => @make_symlink(path, target)
    :link(existing, path) => @link(existing, path)
    :rename(before, after) => @rename(before, after)
    :remove(path) => @remove(path)
    :remove_tree(path) => @remove_tree(path)
    :use_file(path, use) => return @use_file(@open(path), use)
    :list(path) => return @list(path).map(entry => entry.name).join("/")
    :read_target(path) => return @read_target(path)
    :set_attributes(path, given) =>
      @set_attributes(path, given.modified, given.mode, given.owner, given.group)
  }

  []
}

fn Volume.use_file(edit self, handle: Handle, call: FileCall) -> List<u8> {
  match call {
    :write(at, data) => @write(handle, at, data)
    :resize(size) => @resize(handle, size)
    :erase(at, length) => @erase(handle, at, length)
    :read(at, count) => return bytes_at(edit self, handle, at, count)
  }

  []
}

fn Volume.outcome(edit self, call: Call) -> Outcome {
  Outcome.done(@apply(call)) catch failure { :refused(failure) }
}

fn expected_outcome(edit expected: Model, call: Call) -> Outcome {
  Outcome.done(expected.apply(call)) catch failure { :refused(failure) }
}

fn can_do_without_old_volume(disk: MemoryDisk) -> Bool {
  with OldVolume = Unplugged {} {
    _ = view_of(disk) catch :old_unreadable { return false }
  }

  true
}

test "users see a plain copy of the old volume, which is removable exactly when it isn't needed" (
  seed: u32,
) {
  var rng = random.new(seed), disk = MemoryDisk.new(4000)
  (source, start) = model.random_old_volume(edit rng)
  var expected = start
  options = if rng.chance(0.5) { cramped } else { Options {} }
  walk_rate = [0.0, 0.1, 0.5][rng.below(3)]

  with OldVolume = copy source {
    var volume = with Device = edit disk { Volume.take_over(options) }
    for _ in 0..6 {
      is_removable = with Device = edit disk {
        for _ in 0..15 {
          while rng.chance(walk_rate) { _ = volume.step() }
          call = next_call(expected, edit rng)
          expect volume.outcome(call) == expected_outcome(edit expected, call)
        }

        audit(edit volume.catalog)
        volume.sync()
        if rng.chance(0.3) { volume = Volume.mount(options) }
        volume.old_volume_is_removable()
      }

      expect view_of(disk) == expected.view()
      expect is_removable == can_do_without_old_volume(disk)
    }

    with Device = edit disk {
      walk(edit volume)
      expect volume.old_volume_is_removable()
      audit(edit volume.catalog, is_complete: true)
    }
  }

  with OldVolume = Unplugged {} { expect view_of(disk) == expected.view() }
}

// A handle that's kept open, and the model's number for its file.
type Held { handle: Handle, number: Int, is_stale: Bool = false }

fn use_held(edit volume: Volume, edit expected: Model, edit held: Held, call: FileCall) {
  has_name = expected.items.any((_, item) => item.number == held.number)
  bytes = volume.use_file(held.handle, call) catch :stale_handle {
    expect not has_name
    held.is_stale = true
    return
  }

  // The model can't tell whether a link count still promises a name, but none can turn up once
  // every directory is finished.
  expect not held.is_stale and (has_name or volume.progress().directories_left > 0)
  expect bytes == expected.use_file(held.number, call)
  expect volume.size(held.handle) == expected.nodes[held.number].contents.size
}

test "handles that are kept open follow their files, whatever happens to the names" (seed: u32) {
  var rng = random.new(seed), handles = List<Held>()
  (source, start) = model.random_old_volume(edit rng)
  var expected = start
  walk_rate = [0.0, 0.1, 0.5][rng.below(3)]
  with OldVolume = copy source, Device = MemoryDisk.new(4000) {
    var volume = Volume.take_over(cramped)
    for _ in 0..60 {
      while rng.chance(walk_rate) { _ = volume.step() }
      call = next_call(expected, edit rng)
      outcome = volume.outcome(call)
      expect outcome == expected_outcome(edit expected, call)
      if call is :use_file(path, _) and outcome is :done(_) {
        handles.push(Held { handle: volume.open(path), number: expected.file(path) })
      }

      if handles.is_empty() { continue }
      edit held = handles[rng.below(handles.size)]
      use_held(edit volume, edit expected, edit held, model.random_file_call(edit rng))
    }

    audit(edit volume.catalog)
    expect view(edit volume) == expected.view()
  }
}

// Makes calls until the disk fails, and returns each state since the last sync. The last one's call
// may have been under way.
fn work_until_failure(edit rng: random.Rng, start: Model) -> List<Model> {
  var history: List<Model> = [start]
  {
    var volume = Volume.mount(cramped)
    loop {
      if rng.chance(0.3) { _ = volume.step() }
      var expected = history[history.size - 1]
      call = next_call(expected, edit rng)

      // It isn't atomic, and has a test of its own.
      if call is :remove_tree(_) { continue }

      wanted = expected_outcome(edit expected, call)
      history.push(expected)
      outcome = volume.outcome(call)
      if outcome == :refused(:device_failed) { break }
      expect outcome == wanted
      if rng.chance(0.1) {
        volume.sync()
        history = [expected]
      }
    }
  } catch :device_failed {}

  history
}

test "each power cut leaves the volume as it was at some moment since the last sync" (seed: u32) {
  var rng = random.new(seed), disk = MemoryDisk.new(4000)
  (source, start) = model.random_old_volume(edit rng)
  var expected = start
  with OldVolume = copy source {
    with Device = edit disk { _ = Volume.take_over() }
    for _ in 0..8 {
      disk.fail_after(rng.below(200))
      history = with Device = edit disk { work_until_failure(edit rng, expected) }
      disk.cut_power(rng.below(1000))
      found = view_of(disk)
      expected = history.first_where(state => state.view() == found) else panic("no such moment")
    }

    with Device = edit disk {
      var volume = Volume.mount()
      audit(edit volume.catalog)
      walk(edit volume)
      audit(edit volume.catalog, is_complete: true)
    }
  }

  with OldVolume = Unplugged {} { expect view_of(disk) == expected.view() }
}

test "a call that's refused for want of space or of the old volume changes nothing" (seed: u32) {
  var rng = random.new(seed), disk = MemoryDisk.new(700)
  (source, start) = model.random_old_volume(edit rng)
  var expected = start
  with OldVolume = copy source, Device = edit disk {
    // Without the rooms, changes of names are refused too.
    room: Size? = if rng.chance(0.7) { 0 } else { none }
    var volume =
      Volume.take_over(Options { ..cramped, room_for_names: room, room_for_writes: room })
    ballast = volume.create("/ballast")
    volume.write(ballast, 0, List.filled(rng.between(480, 560) * 4096, u8(1)))
    for _ in 0..80 {
      call = next_call(expected, edit rng)
      if call == :list("") { continue }
      if rng.chance(0.3) {
        _ = volume.step() catch :no_space { true }
      }

      outcome = if rng.chance(0.2) {
        with OldVolume = Unplugged {} { volume.outcome(call) }
      } else {
        volume.outcome(call)
      }

      expect unneeded_blocks(volume) > 0
      if outcome is :refused(:no_space | :old_unreadable) { continue }
      expect outcome == expected_outcome(edit expected, call)
    }

    audit(edit volume.catalog)
    volume.remove("/ballast")
    for call in [Call.create("/ballast"), :remove("/ballast")] { _ = expected.apply(call) }
    expect view(edit volume) == expected.view()
  }
}

fn some_room(edit rng: random.Rng) -> Size? {
  if rng.chance(0.3) { none } else { [0, rng.below(600)][rng.below(2)] }
}

test "whatever stores a file's contents leaves the rooms free" (seed: u32) {
  var rng = random.new(seed)
  (source, start) = model.random_old_volume(edit rng)
  var expected = start
  options = Options {
    ..cramped,
    room_for_names: some_room(edit rng),
    room_for_writes: some_room(edit rng),
  }

  for_names = options.room_for_names else 100
  for_writes = options.room_for_writes else 100
  walk_rate = [0.0, 0.1, 0.5][rng.below(3)]
  with OldVolume = copy source, Device = MemoryDisk.new(1600) {
    var volume = Volume.take_over(options)
    ballast = volume.create("/ballast")
    for blocks in [256, 16, 1] {
      data = List.filled(blocks * 4096, u8(1))
      loop {
        volume.write(ballast, volume.size(ballast), data) catch :no_space { break }
        expect_rooms(volume, for_names)
      }
    }

    // The disk is now at the limit for writes, and this takes it to the limit for copying.
    if rng.chance(0.7) {
      volume.resize(ballast, volume.size(ballast) - for_writes * 4096)
    }

    for _ in 0..60 {
      if rng.chance(0.1) {
        volume.resize(ballast, volume.size(ballast) - rng.below(9) * 4096)
      }

      call = next_call(expected, edit rng)
      if call == :list("") { continue }

      // An import adds to what's left to copy, so it's done before that's noted.
      if call is :use_file(path, _) | :read_target(path) {
        _ = volume.outcome(:use_file(path, :read(0, 0)))
      }

      blocks_left = volume.progress().blocks_left
      if rng.chance(walk_rate) {
        _ = volume.step() catch :no_space { true }
        if volume.progress().blocks_left < blocks_left {
          expect_rooms(volume, for_names, for_writes)
        }

        continue
      }

      outcome = volume.outcome(call)
      if outcome is :refused(:no_space) { continue }
      expect outcome == expected_outcome(edit expected, call)
      if call is :use_file(_, :write(_, _)) | :make_symlink(_, _) and outcome is :done(_) {
        expect_rooms(volume, for_names)
      }

      if call is :use_file(_, :read(_, _)) | :read_target(_)
          and volume.progress().blocks_left < blocks_left {
        expect_rooms(volume, for_names, for_writes)
      }
    }

    audit(edit volume.catalog)
  }
}

// Takes a step of the walk or makes a call. Returns false if the old volume held it up.
fn try_something(edit volume: Volume, edit expected: Model, edit rng: random.Rng) -> Bool {
  call = next_call(expected, edit rng)
  is_step = rng.chance(0.2)
  outcome = if is_step {
    Outcome.done([u8(volume.step())]) catch failure { :refused(failure) }
  } else {
    volume.outcome(call)
  }

  if outcome is :refused(:old_unreadable | :wrong_old_volume) { return false }
  expect if is_step {
    outcome is :done(_)
  } else {
    outcome == expected_outcome(edit expected, call)
  }

  true
}

test "an old volume that fails partway through a call, and may be swapped, spoils nothing" (
  seed: u32,
) {
  var rng = random.new(seed)
  (source, start) = model.random_old_volume(edit rng)
  var expected = start
  with OldVolume = copy source, Device = MemoryDisk.new(4000) {
    var volume = Volume.take_over(cramped)
    for _ in 0..100 {
      var failing = Failing { calls_left: rng.below(12) }
      has_worked = with OldVolume = edit failing {
        try_something(edit volume, edit expected, edit rng)
      }

      expect has_worked == (failing.calls_left >= 0)
      if rng.chance(0.5) {
        with OldVolume = Impostor {} {
          for _ in 0..3 { _ = try_something(edit volume, edit expected, edit rng) }
        }
      }
    }

    audit(edit volume.catalog)
    expect view(edit volume) == expected.view()
  }
}

test "an open lists only its own path, however that was renamed, and nothing is listed twice" (
  seed: u32,
) {
  var rng = random.new(seed), watcher = Watcher {}
  (source, start) = model.random_old_volume(edit rng)
  var expected = start
  with OldVolume = copy source, Device = MemoryDisk.new(4000) {
    var volume = Volume.take_over()
    for _ in 0..30 {
      path = expected.old_path(edit rng)
      var opening = Watcher {}
      with OldVolume = edit watcher, OldVolume = edit opening {
        _ = volume.open(path) catch :is_directory | :is_symlink | :not_directory | :not_found {
          none
        }
      }

      above = expected.old_directories_above(path)
      expect opening.pages.all(page => above.has(source.number_of(page.0)))
      expect opening.bytes_read == 0

      with OldVolume = edit watcher { expect try_something(edit volume, edit expected, edit rng) }
    }

    with OldVolume = edit watcher { walk(edit volume) }
    expect Set.of(watcher.pages).size == watcher.pages.size
  }
}
