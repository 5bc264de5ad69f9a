# Notes

## Open questions
- **Must the two backup roots be on different disks?** SPEC.md asks only for different roots, so two
  roots on one file system do clear a card. The board warns about it.
- **What is a clip?** SPEC.md doesn't say, so every file on a card is one, including sound, sidecars
  and hidden files. Wiping the card destroys those too.
- **Does "clears a card" mean erasing it?** It's taken to mean giving permission. A person wipes it.

## Rules that must always hold
1. A card is called safe only while every clip on it has a copy under each of two different backup
   roots.
2. A copy counts only once every byte of it has been compared with the clip, and found the same.
3. A hard link or a symbolic link never counts as an extra copy.
4. Once a copy or a clip is seen to have changed or gone, no earlier comparison of it counts.
5. A card that can't be read in full is never called safe.
6. The board names exactly the clips that hold a card up, and a card that none holds up is cleared.
7. The watcher never changes a card or a backup.
