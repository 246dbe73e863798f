// Every way that a call on a volume can fail.

pub type Problem =
  | not_found
  | already_exists
  | not_empty
  | inside_itself
  | not_directory
  | is_directory
  | not_symlink
  | is_symlink
  | invalid_name
  | invalid_target
  | stale_handle
  | too_large
  | no_space
  | old_unreadable
  | old_invalid
  | wrong_old_volume
  | no_volume
  | disk_in_use
  | other_version
  | device_failed
  | damaged
  | stopped

pub Problem is Shown {
  fn text(self) -> LogLine {
    match self {
      :not_found => "there's no such file or directory"
      :already_exists => "that name already exists"
      :not_empty => "the directory isn't empty"
      :inside_itself => "a directory can't be moved inside itself"
      :not_directory => "that isn't a directory"
      :is_directory => "that's a directory"
      :not_symlink => "that isn't a symbolic link"
      :is_symlink => "that's a symbolic link, or goes through one, and they're never followed"
      :invalid_name => "a name has to have 1 to 255 bytes, and can't be . or .."
      :invalid_target => "a new symbolic link's target has to have 1 to 4,095 bytes"
      :stale_handle => "the file has been deleted, or was opened on another volume or mount"
      :too_large => "a file can't be larger than 2^56 bytes"
      :no_space => "the new disk is full"
      :old_unreadable => "the old volume couldn't be read"
      :old_invalid => "the old volume has one name for two files, or a directory with two names"
      :wrong_old_volume => "this isn't the old volume that the move began with"
      :no_volume => "the new disk doesn't hold a volume"
      :disk_in_use => "the new disk already holds a volume"
      :other_version => "the new disk holds a volume in another version of the format"
      :device_failed => "the new disk didn't complete a read, a write or a flush"
      :damaged => "a block of the new disk doesn't match its checksum"
      :stopped => "a change failed partway, so the volume has to be mounted again"
    }
  }
}
