# Notes

## Rules that always hold
1. What I write stays written. Migration never puts old bytes over it. Erased bytes read as zeros until I write there again, and an erase changes no other byte.
2. A name that I delete or rename never comes back.
3. Names that shared a file still share one, whenever each is discovered, even if I've changed the file and deleted every name that I'd seen.
4. The old volume is declared removable exactly when nothing reachable depends on it, and a power cut doesn't take that back.
5. An open reads only the directories on its own path from the old volume, the whole of each, and no contents.
6. After a power cut I get the volume as it was at some moment since my last sync, and the walk goes on from there. I lose no more than about `sync_after_blocks` blocks of writing, plus the last call, however I reuse the space.
7. The old volume is never changed.
8. Copying from the old volume never takes the room for writes, and no file's contents take the room for names while a directory is unfinished.
9. Every file and symbolic link of the old volume arrives under its own name or its substitute, or else the old volume isn't declared removable, unless I deleted it. The exception is a symbolic link in a directory that version 1 finished.
10. A write or an erase that's refused changes nothing, and refused or not, it leaves me able to delete, resize and set attributes. So an erase that needs one more record may be refused for space. One that only repeats, lengthens or joins recorded stretches needs none, and succeeds on a full disk.
11. Each attribute and target is the old volume's until one of my calls changes it. No import, read or step of the walk changes one, or undoes my change. Names that share a file share its attributes.
12. After a power cut, a change and the times that it set are both wholly there or both missing, and a new symbolic link has its whole target or doesn't exist.
13. Once the old volume is declared removable, every attribute and target reads the same without it.
14. A symbolic link is never followed, and its target is never rewritten. A target counts as contents in all of these rules.
15. A disk from version 1 mounts, its move goes on, and I can delete and resize however full it is, and erase as on any other disk. It has two exceptions to these rules: what it already holds has time 0, owner and group 0 and the usual modes, and if it's too full to record attributes, setting them may be refused and a time may be left unset.
16. A long run of zeros takes next to no space, and no order of adding or removing names makes them take more than a few times the space that another order does.

## Other rules that a user would notice
- A name is 1 to 255 bytes of anything but `/`, and isn't `.` or `..`. Repeated and trailing slashes are ignored. A file holds up to 2^56 bytes.
- An unfinished directory depends on the old volume even if it turns out to be empty. An empty file doesn't, nor does one whose old blocks have all been read, replaced, erased or cut off.
- If the old volume has one name for two files, a directory with two names, or one id for things of two kinds, the directory that lists it fails with `:old_invalid`. That, or an unreadable page of its listing, keeps every name there from being opened, and holds up the move. `remove_tree` gives up any directory but the root, or a provider in front of the old volume can rename or hide the entry.
- A substitute is only cut short for a whole, valid UTF-8 character. If it's the same as another name of the same file in that directory, the two become one name.
- The old volume's identity is checked before every listing and read, and another volume fails with `:wrong_old_volume`.
- A deleted file whose link count promises more names keeps its space, and its handles, until those names have been found and deleted or every directory is finished. In the second case, the walk frees it.
- Renaming a name onto another name of the same file does nothing, as in POSIX.
- A write needs free space for all of its data and some to spare, even if it replaces as much. No space is set aside for what's still to move, so the walk can fail with `:no_space`, and goes on once there's room.
- A directory that version 1 had listed only part of is listed again from its start, so that its symbolic links arrive. The names that were imported stay as they are.
- A default room is a sixteenth of the disk as it was at `take_over`, since a volume doesn't grow with its disk.
- On a full disk you can still read, resize, erase, delete and set attributes in directories that have been imported.
- Toward `sync_after_blocks`, a block counts each time that any of it is written or copied, even if it's all zeros. So does each changed block of records, once.
- A call reads the clock once, as it starts, so every time that it sets is the same.
- If the power fails in `remove_tree`, a directory that's left has the new time if it lost a name, or if the rest of its listing was given up.
- A new target may hold any bytes, and is stored like a write, so it needs a block and may use the room for writes. An old target may be empty, and then doesn't depend on the old volume.
- A symbolic link can be renamed over a file, and a file over a link. A trailing slash doesn't make a call follow one.
- `dependents` also names what has been imported of an unfinished directory, after that directory.
- An erase never reads the old volume, even for a block that it clears in part. That block still depends on the old volume, until the rest of it is erased too or it's moved.
- A superblock that's damaged or can't be read is harmless while the other is whole. If one can't be read and the other isn't whole, `mount` and `take_over` fail with `:device_failed`. A damaged block of the bitmap that's in use makes `mount` fail with `:damaged`, and there's no repair.
- `take_over` refuses a disk that holds a volume, even in another version of the format, and overwrites any other. Mounting writes to the disk.
