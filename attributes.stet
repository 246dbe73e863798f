// What every file, directory and symbolic link has beside its contents.

pub module

pub type Nanoseconds = Int where 0 <= it < 1_000_000_000

// The time since the start of 1970, as in POSIX: half a second before it is -1 and 500,000,000.
// Neither of std's times holds all that a file system can.
pub data Time { seconds: Int, nanoseconds: Nanoseconds = 0 }

pub fn Time.of(moment: Moment) -> Time {
  micros = moment.micros()
  Time { seconds: micros.floor_div(1_000_000), nanoseconds: micros.floor_mod(1_000_000) * 1000 }
}

// It's kept, but not enforced.
pub type Mode = Int where 0 <= it <= 0o7777

pub data Attributes { modified: Time, mode: Mode, owner: u32, group: u32 }
