// Every way that a call on a volume can fail.

pub type Problem = no_space | no_volume | disk_in_use | device_failed | damaged | stopped

pub Problem is Shown {
  fn text(self) -> LogLine {
    match self {
      :no_space => "the new disk is full"
      :no_volume => "the new disk doesn't hold a volume"
      :disk_in_use => "the new disk already holds a volume"
      :device_failed => "the new disk didn't complete a read, a write or a flush"
      :damaged => "a block of the new disk doesn't match its checksum"
      :stopped =>
        "the new disk failed partway through a change, so the volume has to be mounted again"
    }
  }
}
