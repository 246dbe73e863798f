# Notes

## Open questions
- **Does the old volume hold more than files and directories?** SPEC.md mentions nothing else, so symbolic links, owners, modes and times aren't moved.
- **Can its link counts be trusted?** They may be too high, as when a file also has a name outside the tree that's moving. They're taken never to be too low. If one is, the names beyond the count may get a file of their own.
- **How much is "its own path"?** An open imports the whole of each directory on its path, since SPEC.md imports a directory when it's first touched. So a huge directory on the path makes the first open slower.

## Rules that always hold
1. What I write stays written. Migration never puts old bytes over it.
2. A name that I delete or rename never comes back.
3. Names that shared a file still share one, whenever each is discovered, even if I've changed the file and deleted every name that I'd seen.
4. The old volume is declared removable exactly when nothing reachable depends on it, and a power cut doesn't take that back.
5. An open reads only the directories on its own path from the old volume, and no contents.
6. After a power cut I get the volume as it was at some moment since my last sync, and the walk goes on from there.
7. The old volume is never changed.

## Other rules that a user would notice
- A name is 1 to 255 bytes of anything but `/`, and isn't `.` or `..`. Repeated and trailing slashes are ignored. A file holds up to 2^56 bytes.
- An unfinished directory depends on the old volume even if it turns out to be empty. An empty file doesn't, nor does one whose old blocks have all been read, replaced or cut off.
- If the old volume has an invalid name, one name for two files, or a directory with two names, the directory that lists it fails with `:old_invalid`. It holds up the move until it's given up with `remove_tree`, which can't be done to the root.
- The old volume's identity is checked before every listing and read, and another volume fails with `:wrong_old_volume`.
- A deleted file whose link count promises more names keeps its space, and its handles, until those names have been found and deleted or every directory is finished. In the second case, the walk frees it.
- Renaming a name onto another name of the same file does nothing, as in POSIX.
- A write needs free space for all of its data and some to spare, even if it replaces as much. No space is set aside for what's still to move, so the walk can fail with `:no_space`, and goes on once there's room.
- On a full disk you can still read, resize and delete in directories that have been imported.
- Blocks of zeros take no space.
- `take_over` refuses a disk that holds a volume, even in another version of the format, and overwrites any other. Mounting writes to the disk.
