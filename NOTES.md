# Notes
README.md explains the words that are used here.

## Rules that always hold
1. What I write stays written. Migration never puts old bytes over it. Erased bytes read as zeros until I write there again, and an erase changes no other byte.
2. A name that I delete or rename never comes back.
3. Names that shared a file still share one, with its attributes, whenever each is discovered, even if I've changed the file and deleted every name that I'd seen.
4. The old volume is declared removable exactly when nothing reachable depends on it. By then each of its files and symbolic links that I haven't deleted has arrived, under its own name or its substitute, and every byte, attribute and target reads the same without it. A power cut doesn't take that back.
5. An open reads only the directories on its own path from the old volume, the whole of each, and no contents.
6. After a power cut I get the volume as it was at some moment since my last sync, and the walk goes on from there. A change is wholly there or wholly missing, together with the times that it set and a new link's target. I lose no more than about `sync_after_blocks` blocks of writing, plus the last call, however I reuse the space.
7. The old volume is never changed.
8. Copying from the old volume never takes the room for writes, and no file's contents take the room for names while a directory is unfinished.
9. However full the disk is, I can read, delete, resize and set attributes in the directories that have been imported. I can erase too, unless that needs one more erasure and there's no space for it. A write or an erase that's refused changes nothing.
10. Each attribute is the old volume's until one of my calls changes it. No import, read or step of the walk changes one, or undoes my change.
11. A symbolic link is never followed, and its target is never rewritten. A target counts as contents in all of these rules.
12. A long run of zeros takes next to no space, and no order of adding or removing names makes them take more than a few times the space that another order does.
13. A disk from an earlier version of the format mounts, and its move goes on. These rules hold on it, but for the three exceptions that README.md lists for version 1.

## Other rules that a user would notice
Names:
- A name is 1 to 255 bytes of anything but `/`, and isn't `.` or `..`. Repeated and trailing slashes are ignored, so one doesn't make a call follow a symbolic link.
- A symbolic link can be renamed over a file, and a file over a link.
- A substitute is only cut short for a whole, valid UTF-8 character. If it's the same as another name of the same file in that directory, the two become one name.
- A deleted file whose link count promises more names keeps its space, and its handles, until those names have been found and deleted or every directory is finished.

The old volume:
- An unfinished directory depends on the old volume even if it turns out to be empty. An empty file or target doesn't, nor does one whose old blocks have all been read, replaced, erased or cut off. A block that's erased in part does, until the rest of it is erased too or it's moved.
- `dependents` also names what has been imported of an unfinished directory, after that directory.
- If the old volume has one name for two files, or a directory with two names, the directory that lists it fails with `:old_invalid`.
- One old id for things of two kinds only fails in that way if the one that's imported first is a directory, or has a link count that still promises another name. Otherwise both arrive, each as its own kind.
- A directory that fails with `:old_invalid`, or has an unreadable page in its listing, keeps every name there from being opened, and holds up the move. `remove_tree` gives up any directory but the root, or a provider in front of the old volume can rename or hide the entry.
- A listing or a read from a volume with another identity fails with `:wrong_old_volume`.
- A directory that version 1 had listed only part of is listed again from its start, so that its symbolic links arrive.

Space:
- A file holds up to 2^56 bytes.
- A write needs free space for all of its data and some more, even if it replaces as much. No space is set aside for what's still to move.
- A new target may hold any bytes, and is stored like a write, so it needs a block and may use the room for writes.
- A volume doesn't grow with its disk, so the default rooms go by the disk's size at `take_over`.

Times and power cuts:
- A call reads the clock once, as it starts, so every time that it sets is the same.
- Toward `sync_after_blocks`, a block counts each time that any of it is written or copied, even if it's all zeros. So does each changed block of the volume's tables, once.
- If the power fails in `remove_tree`, a directory that's left has the new time if it lost a name, or if the rest of its listing was given up.

Mounting:
- A superblock that's damaged or can't be read is harmless while the other is whole. If one can't be read and the other isn't whole, `mount` and `take_over` fail with `:device_failed`.
- A damaged block of the bitmap that's in use makes `mount` fail with `:damaged`, and there's no repair.
- `take_over` refuses a disk that holds a volume, even in another version of the format, and overwrites any other. Mounting writes to the disk.
