// Every way that a call on a volume can fail.

pub type Problem = device_failed | damaged

pub Problem is Shown {
  fn text(self) -> LogLine {
    match self {
      :device_failed => "the new disk didn't complete a read, a write or a flush"
      :damaged => "a block of the new disk doesn't match its checksum"
    }
  }
}
