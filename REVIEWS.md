# Reviews

## 2027-01-09, second review, at 214e571
Four more bugs. The two in the first review, below, are still open. I found no wrong byte, panic or slow call, and nothing that was synced was lost.

### What I tried
I looked where the first review didn't, by callers that aren't committed.
- 900 disks that the earlier code really wrote, at 1866959 and 675a75f (version 1) and 0886fc5 (version 2). Most were full and half moved, and 600 had substitute names. Each had power cuts in its first mounts and 400 random calls, and then matched a volume that was never upgraded.
- 1,000 random runs against the tests' model, on harsher disks of up to 2^56 blocks: any sectors torn or scrambled, failed writes partly done, single calls that fail, and restarts with no power cut.
- A volume whose disk is a file of another volume that's still being moved, with a power cut.
- Each block of a half-moved disk damaged in turn, and blocks that can't be read or written at all.
- The order of names, the options, a provider in front of the old volume, clashing ids and substitutes, and the time for 100,000 hard links or directories.

### Bugs
All use the default options.

**1. A volume that reuses its space never syncs by itself, so a power cut loses all of its work.**
- Input: the disk has 100,000 blocks, the old volume is empty, and the walk is complete. Write `comet seen` to a new /log, and create /stream. For n from 0 to 4,095, write 1 MiB of nonzero bytes at n MiB, and from n = 10 on, erase the MiB at n − 10. Never call `sync`. Cut the power, and mount.
- Right answer: /log is there. The option `sync_after_blocks` says "The volume syncs by itself once it has written this many blocks since the last time", which is 16,384, and over a million were written after /log. With no erases, 70 MiB is enough to keep it.
- What it did: the root is empty. The same happens if each MiB is written at offset 0, or to a file of its own that's removed ten files later.

**2. Names in descending order can take a whole block each, so a move that fits fails.**
- Input: the disk has 16,000 blocks. The old volume is a `MemoryOldVolume` of one-byte files, added in this order: 274 in /a, from `frame-000000.fits` up; 10,000 in /b, from `frame-009999.fits` down, as in a listing that's newest first; and then the empty directories /night-000 to /night-009. Run the walk.
- Right answer: it completes, as it does with 273 or 275 files in /a, or with /b in ascending order. It's 10,274 blocks of contents.
- What it did: it fails with `:no_space`, with 5,895 files left. After a mount with no rooms, it still fails, with 4,902 left.
- New names do it too. On 1,000 blocks, with an empty old volume and the walk complete, make /a and /b, and create 116 empty files in /a and then 10,000 in /b, named and ordered as above. The 884th in /b fails with `:no_space`. With 115 or 117 in /a, they all fit in under 450 blocks. It also happens with 223, 330 and every 107th count that I tried after that.

**3. One unreadable superblock keeps the whole volume from mounting.**
- Input: on 1,000 blocks, write `comet seen` to a new /log, and sync. Mount through a `Device` that answers `:failed` to any read that includes block 0, as for a bad sector, and passes on every other call.
- Right answer: it mounts, and /log reads `comet seen`, as it does if a bit of that block is flipped. NOTES.md says "A damaged superblock is harmless while the other is whole".
- What it did: every mount fails with `:device_failed`. It's the same for block 1.

**4. One old id for things of two kinds isn't reported if the file is listed first.**
- Input: the old root lists `a`, a one-byte file with id 7 and one link, and then `b`, a directory with id 7. Run the walk.
- Right answer: `:old_invalid`, which NOTES.md promises for "one id for things of two kinds", and which it gives if `b` is listed first.
- What it did: both arrive, and the old volume is declared removable. A file and a symbolic link with one id and one link each do the same, in either order.

### Gaps for the owner to decide
- **Should a file with damaged records be deletable?** For a file of 8,192,000 bytes, there are six blocks that, if one is damaged, make `remove` fail with `:damaged` and stop the volume. A mount gets the other files back, but there's no repair.
- **Should the volume get past a block that can't be written?** With only block 8 of 1,000 refusing writes, writing 40,000 bytes failed with `:device_failed` after each of three mounts.
- **Should a directory that failed once wait for every file?** After one failed listing, the walk copied all of a 200 MB file before it tried again. Until then, the room for names is kept, and so is any deleted file that may have another name.
- **These limits are as NOTES.md says, and can still hurt:**
  - A caller that stops stepping once the old volume is removable doesn't get back the space of a deleted file whose link count promised more names. With 3 MB held like that on 1,000 blocks, a write of 1 MB was refused until the walk was finished.
  - Among 200,000 overlong names that shared their first 246 bytes, substitutes clashed, and an ordinary file in that directory couldn't be opened. The error doesn't say which names.
  - The spare that a write needs grows with it. An empty disk of 1,024 MiB takes at most 949 MiB in one write.

## 2027-01-09, at c52e3ce
Two bugs, both about space and `erase`. Apart from the limits below, I found no lost data, wrong byte, panic or slow call.

### What I tried
All of it was by callers that aren't committed.
- About 1,600 random runs of 18,000 or 84,000 calls, checked against a plain record of what was written and erased. They had disks of 120 to 6,000 blocks that were mostly full, unmoved files of up to 2^55 bytes, 255-byte names, caches from 0 blocks up, and power cuts in erases. Deleting always worked, and gave the space back.
- A move of 390 MB with 19 power cuts, read back without the old volume.
- Timing: 200,000 stretches erased forward, backward and as a growing prefix, and then joined into one; a tree 3,000 deep; and the benchmark.
- Streams that are erased as they're written, sparse old files, a bad sector, a damaged block, and the limits in README.md. For version 1 disks and substitute names, I only read the code and ran their tests.

### Bugs
Both use a disk of 1,000 blocks and the default options.

**1. A stream that's erased as it's written fills the disk, with nothing in it but zeros.**
- Input: the old volume is empty, and the walk is complete. Create /stream. For n from 0 up, write 10,000 nonzero bytes at 10,000 × n, and then erase those same bytes.
- Right answer: it goes on without end, as it does with records of 8,192 bytes. The file never holds more than one record, and NOTES.md says "Blocks of zeros take no space". It's the use that `erase` was asked for.
- What it did: the write for n = 69,992 fails with `:no_space`, and so does a write to another file. Every byte of /stream is zero, and a sync and a mount don't help. Records of 100,000 bytes fail at n = 11,896, and of 1,000,000 at n = 3,562. Erasing it all a second time, in one call, gets the space back.
- The walk breaks the same rule. With one old file of 2^30 zero bytes, it fails with `:no_space`, with 8,064 blocks left.

**2. A full disk refuses the 28th erase, where README.md promises over a thousand.**
- Input: the old volume has one file of 5,000,000,000 nonzero bytes, and none of it is moved. For n from 0 to 4,999, erase 100,000 bytes at 1,000,000 × n. Fill the disk with a new file, as TICKET.md defines that. Then for n from 0 to 33, erase 100,000 bytes at 150,000,000 × n + 200,000.
- Right answer: all 34 succeed. README.md says of their records, "A full disk has room for over a thousand of those", and TICKET.md says that an erase needs no free space.
- What it did: n = 27 fails with `:no_space`. So then do erasing the first 100,000 bytes again, which are already erased, and erasing the 100,000 that adjoin them, though neither adds a stretch. Deleting still works.

### Gaps for the owner to decide
- **May an erase be refused for space at all?** This is NOTES.md's open question. With no earlier erases, and stretches in order, a full disk took 3,574 and refused the next.
- **Should one bad sector hold up the rest of its file?** With byte 5,000 of a 1,000-block old file unreadable, 1,000 steps moved none of its blocks, though 999 can be read. Erasing the 512-byte sector didn't help. Erasing its whole block did. Nothing says where in the file the walk is stuck.
- **Should an erase get past a damaged last block?** If the last block of a 10,000-byte file is damaged on the new disk, erasing all 10,000 bytes fails with `:damaged`. Writing 10,000 zeros succeeds.
- **These limits in README.md are as it says, and can still hurt:**
  - A link count that's too low splits a file in two, with no error.
  - A handle from another volume that took over the same old one erased a different file.
  - Of two mounts of one disk, the second's sync lost a file that the first had synced.
  - With cursors that go in a circle, the walk was still going after 100,000 steps.
  - When names have outgrown their room, and the file that fills the disk was deleted with a name still promised, a mount with no rooms frees nothing, and that file can't be reached to cut it short.
  - A million names in a directory on the path made the first open take 3 s.

### What's called proved
Every proof still passed in a scratch copy with two slips. One imported each file with a valid name as empty, with one link and other attributes. The other had `mount` finish a half-listed directory of version 1 without listing the rest. The committed code does neither, but README.md has to call those jobs only tested.
