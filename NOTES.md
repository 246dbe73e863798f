# Notes

## Open questions
- **Does the old volume hold more than files and directories?** SPEC.md mentions nothing else, so symbolic links, owners, modes and times aren't moved.
- **Can its link counts be trusted?** They may be too high, as when a file also has a name outside the tree that's moving. They're taken never to be too low. If one is, the names beyond the count may get a file of their own.
- **How much is "its own path"?** An open imports the whole of each directory on its path, since SPEC.md imports a directory when it's first touched. So a huge directory on the path makes the first open slower.

## Rules that always hold
1. What I write stays written. Migration never puts old bytes over it.
2. A name that I delete or rename never comes back.
3. Names that shared a file still share one, whenever each is discovered, even if I've changed the file and deleted every name that I'd seen.
4. The old volume is declared removable exactly when nothing reachable depends on it, and a power cut doesn't take that back.
5. An open reads only the directories on its own path from the old volume, and no contents.
6. After a power cut I get the volume as it was at some moment since my last sync, and the walk goes on from there.
7. The old volume is never changed.
