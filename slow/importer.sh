#!/bin/sh
# Releases a program that has added this package, as a user would. Its release proves some of our
# claims again, without proofs/ and with only its own calls, so `stet prove` here can't show that.
set -eu

package=$PWD
program=$(mktemp -d)
trap 'rm -rf "$program"' EXIT
cd "$program"
stet new . tool empty
stet add "$package" local/movein
echo '  may use Clock' >> package.stet

# Releases the program on standard input, and compares what it prints with the arguments.
release_and_expect() {
  cat > src/main.stet
  stet check --fix
  stet release
  out/main > printed
  printf '%s\n' "$@" | diff - printed
}

sed -n '/^```stet$/,/^```$/p' "$package/README.md" | grep -v '^```' |
  release_and_expect true 'clear, comet seen'

# This one makes every call, through providers of its own.
release_and_expect 'clear true' 'latest 1' <<'END'
import local/movein { Options, Volume }
import local/movein/attributes { Time }
import local/movein/device { Device }
import local/movein/memory_disk { MemoryDisk }
import local/movein/memory_old_volume { MemoryOldVolume }
import local/movein/old_volume { OldVolume }

data Partition { start: Size }

Partition is Device {
  forward flush

  fn block_count(self) -> Size { Device.block_count() - @start }

  fn read_blocks(self, first: Size, edit into: [u8]) -> Device.read_blocks {
    Device.read_blocks(@start + first, edit into)
  }

  fn write_blocks(self, first: Size, data: [u8]) -> Device.write_blocks {
    Device.write_blocks(@start + first, data)
  }
}

data Counter { listings: Int = 0 }

Counter is OldVolume {
  forward identify, read_file

  fn list(edit self, directory: u64, cursor: u64) -> OldVolume.list {
    @listings += 1
    OldVolume.list(directory, cursor)
  }
}

fn make_every_call() {
  _ = Volume.take_over(Options { room_for_names: 10 })
  var volume = Volume.mount(Options { room_for_writes: 0 }), bytes = [u8(0); 5]
  volume.make_directory("/nights")
  log = volume.create("/nights/log")
  volume.write(log, 0, "clear skies")
  volume.erase(log, 5, 3)
  volume.resize(log, 5)
  volume.link("/nights/log", "/log")
  volume.rename("/log", "/latest")
  volume.make_symlink("/newest", "latest")
  volume.set_attributes("/newest", modified: Time { seconds: -1 }, owner: 1)
  volume.remove("/nights/log")
  volume.remove_tree("/nights")
  _ = volume.read(volume.open("/latest"), 0, edit bytes)
  _ = (volume.size(log), volume.info("/latest"), volume.list("/"))
  _ = (volume.progress(), volume.dependents())
  while volume.step() {}
  volume.sync()
  Console.print("{volume.read_all("/latest").utf8_lossy()} {volume.old_volume_is_removable()}")
  target = volume.read_target("/newest").utf8_lossy()
  Console.print("{target} {volume.info("/newest").attributes.owner}")
}

fn main() {
  with Device = MemoryDisk.new(1000), OldVolume = MemoryOldVolume.new() {
    with Device = Partition { start: 8 }, OldVolume = Counter {} { make_every_call() }
  }
}
END
