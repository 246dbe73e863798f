// Runs random calls on a volume and on the plain model, with the walk stepping in between.

import random
import ./memory_disk { MemoryDisk }
import ./old_volume { Unplugged }
import ./tests/model { Call, Model, Seen, View }

// With these, pages are evicted and commits happen all the time.
const cramped = Options { cache_blocks: 4, sync_after_blocks: 20 }

type Outcome = done(List<u8>) | refused(Problem)

fn Volume.apply(edit self, call: Call) -> List<u8> {
  match call {
    :create(path) => _ = @create(path)
    :make_directory(path) => @make_directory(path)
    :link(existing, path) => @link(existing, path)
    :rename(before, after) => @rename(before, after)
    :remove(path) => @remove(path)
    :remove_tree(path) => @remove_tree(path)
    :write(path, at, data) => @write(@open(path), at, data)
    :resize(path, size) => @resize(@open(path), size)
    :read(path, at, count) => {
      var bytes = List.filled(count, u8(0xee))
      bytes.truncate(@read(@open(path), at, edit bytes))
      return bytes
    }
    :list(path) => return @list(path).map(entry => entry.name).join("/")
  }

  []
}

fn Volume.outcome(edit self, call: Call) -> Outcome {
  Outcome.done(@apply(call)) catch failure { :refused(failure) }
}

fn expected_outcome(edit expected: Model, call: Call) -> Outcome {
  Outcome.done(expected.apply(call)) catch failure { :refused(failure) }
}

// Reads everything that's reachable.
fn Volume.view(edit self) -> View {
  var infos = Map<Text, Info>(), pending: List<Text> = [""]
  while pending.pop() is some(path) {
    info = @info(path)
    infos[path] = info
    if info.kind is :directory {
      pending.append(@list(path).map(entry => "{path}/{entry.name.utf8_lossy()}"))
    }
  }

  var view = View(), first_paths = Map<Int, Text>()
  for path in infos.keys().sorted() {
    first = first_paths.get_or_insert(infos[path].id, path)
    view[path] = if infos[path].kind is :file { :file(first, @read_all(path)) } else { :directory }
  }

  view
}

// Looks at a copy of the disk, since looking at the real one would finish the move.
fn view_of(disk: MemoryDisk) -> View {
  with Device = copy disk {
    var volume = Volume.mount()
    volume.view()
  }
}

fn can_do_without_old_volume(disk: MemoryDisk) -> Bool {
  with OldVolume = Unplugged {} {
    _ = view_of(disk) catch :old_unreadable { return false }
  }

  true
}

test "users see a plain copy of the old volume, which is removable exactly when it isn't needed" (
  seed: u32,
) {
  var rng = random.new(seed), disk = MemoryDisk.new(4000)
  (source, start) = model.random_old_volume(edit rng)
  var expected = start
  options = if rng.chance(0.5) { cramped } else { Options {} }
  walk_rate = [0.0, 0.1, 0.5][rng.below(3)]

  with OldVolume = copy source {
    var volume = with Device = edit disk { Volume.take_over(options) }
    for _ in 0..6 {
      is_removable = with Device = edit disk {
        for _ in 0..15 {
          while rng.chance(walk_rate) { _ = volume.step() }
          call = expected.random_call(edit rng)
          expect volume.outcome(call) == expected_outcome(edit expected, call)
        }

        volume.sync()
        if rng.chance(0.3) { volume = Volume.mount(options) }
        volume.old_volume_is_removable()
      }

      expect view_of(disk) == expected.view()
      expect is_removable == can_do_without_old_volume(disk)
    }

    with Device = edit disk {
      while volume.step() {}
      expect volume.old_volume_is_removable()
    }
  }

  with OldVolume = Unplugged {} { expect view_of(disk) == expected.view() }
}
