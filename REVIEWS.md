# Reviews

## 2027-01-09, at c52e3ce
Two bugs, both about space and `erase`. Apart from the limits below, I found no lost data, wrong byte, panic or slow call.

### What I tried
All of it was by callers that aren't committed.
- About 1,600 random runs of 18,000 or 84,000 calls, checked against a plain record of what was written and erased. They had disks of 120 to 6,000 blocks that were mostly full, unmoved files of up to 2^55 bytes, 255-byte names, caches from 0 blocks up, and power cuts in erases. Deleting always worked, and gave the space back.
- A move of 390 MB with 19 power cuts, read back without the old volume.
- Timing: 200,000 stretches erased forward, backward and as a growing prefix, and then joined into one; a tree 3,000 deep; and the benchmark.
- Streams that are erased as they're written, sparse old files, a bad sector, a damaged block, and the limits in README.md. For version 1 disks and substitute names, I only read the code and ran their tests.

### Bugs
Both use a disk of 1,000 blocks and the default options.

**1. A stream that's erased as it's written fills the disk, with nothing in it but zeros.**
- Input: the old volume is empty, and the walk is complete. Create /stream. For n from 0 up, write 10,000 nonzero bytes at 10,000 × n, and then erase those same bytes.
- Right answer: it goes on without end, as it does with records of 8,192 bytes. The file never holds more than one record, and NOTES.md says "Blocks of zeros take no space". It's the use that `erase` was asked for.
- What it did: the write for n = 69,992 fails with `:no_space`, and so does a write to another file. Every byte of /stream is zero, and a sync and a mount don't help. Records of 100,000 bytes fail at n = 11,896, and of 1,000,000 at n = 3,562. Erasing it all a second time, in one call, gets the space back.
- The walk breaks the same rule. With one old file of 2^30 zero bytes, it fails with `:no_space`, with 8,064 blocks left.

**2. A full disk refuses the 28th erase, where README.md promises over a thousand.**
- Input: the old volume has one file of 5,000,000,000 nonzero bytes, and none of it is moved. For n from 0 to 4,999, erase 100,000 bytes at 1,000,000 × n. Fill the disk with a new file, as TICKET.md defines that. Then for n from 0 to 33, erase 100,000 bytes at 150,000,000 × n + 200,000.
- Right answer: all 34 succeed. README.md says of their records, "A full disk has room for over a thousand of those", and TICKET.md says that an erase needs no free space.
- What it did: n = 27 fails with `:no_space`. So then do erasing the first 100,000 bytes again, which are already erased, and erasing the 100,000 that adjoin them, though neither adds a stretch. Deleting still works.

### Gaps for the owner to decide
- **May an erase be refused for space at all?** This is NOTES.md's open question. With no earlier erases, and stretches in order, a full disk took 3,574 and refused the next.
- **Should one bad sector hold up the rest of its file?** With byte 5,000 of a 1,000-block old file unreadable, 1,000 steps moved none of its blocks, though 999 can be read. Erasing the 512-byte sector didn't help. Erasing its whole block did. Nothing says where in the file the walk is stuck.
- **Should an erase get past a damaged last block?** If the last block of a 10,000-byte file is damaged on the new disk, erasing all 10,000 bytes fails with `:damaged`. Writing 10,000 zeros succeeds.
- **These limits in README.md are as it says, and can still hurt:**
  - A link count that's too low splits a file in two, with no error.
  - A handle from another volume that took over the same old one erased a different file.
  - Of two mounts of one disk, the second's sync lost a file that the first had synced.
  - With cursors that go in a circle, the walk was still going after 100,000 steps.
  - When names have outgrown their room, and the file that fills the disk was deleted with a name still promised, a mount with no rooms frees nothing, and that file can't be reached to cut it short.
  - A million names in a directory on the path made the first open take 3 s.

### What's called proved
Every proof still passed in a scratch copy with two slips. One imported each file with a valid name as empty, with one link and other attributes. The other had `mount` finish a half-listed directory of version 1 without listing the rest. The committed code does neither, but README.md has to call those jobs only tested.
