# Reviews

## 2027-01-07, at 15557e0
Four bugs were found. None of them calls a card safe or a record KEPT when it isn't.

**Tried,** on the built program and real files: 560 random batches of writes, renames, links and
removals under the live watcher, with each verdict and record checked against a separate model; odd
names for cards, clips and `--only`; odd times; folders 1,500 deep; odd paths for `--records`; roots
that are missing, linked or swapped; a pipe named like a record; a record cut short; a write through a
memory mapping or an outside hard link; six runs racing for one record; copying and renaming during a
check; and the screen at 80 by 24. Real mounts, FAT cards and other users' files weren't tried.

### Bugs
Each run has `--cards cards --backup raid --backup ssd`.

1. **`--once` waits for copying to finish, even for a card that `--only` skips.**
   - Input: cards/A001 has one 4,096-byte frame, which is copied to raid alone. cards/B002 has 1,000
     different frames of that size. Copy those into ssd/B002, one every 40 ms, and after a second run
     `--once --only A001`.
   - Right: exit code 1 in a few seconds. It takes 2.2 s when nothing is being copied. NOTES.md says
     "`--once` doesn't wait for copying to finish", and `--only` was added so that another card's
     copying wouldn't get in a script's way.
   - Seen: it printed nothing for 42 s, until the whole of B002 was copied, and then exited with 1.
     Plain `--once` also waited 42 s, on a card whose own 1,000 frames were arriving in ssd. A real
     card of frames takes many minutes to copy.

2. **Renaming a backup's folder during `--once` fails a card that has two good copies.**
   - Input: A001/C1.MP4, of 3 GB, is the same in cards, raid and ssd. Run `--once`, and while it's
     reading ssd's copy, `mv ssd/A001 "ssd/Song 3"`.
   - Right: SAFE TO WIPE, and exit code 0. No file changed, and both copies were there throughout.
     SPEC.md expects renaming, and NOTES.md says that renaming a folder within a root costs no credit.
   - Seen, three times in three: DO NOT WIPE, and exit code 1. The reason was `ssd: Song 3/C1.MP4 has
     changed or moved`, which is the very path where the good copy was. A second run said SAFE TO WIPE.
     With the card recorded and wiped, the same rename under `--records` ended with `A001.1  CHECKING`
     and exit code 3.

3. **Renaming folders in a large root withdraws their credit, and raises a false AT RISK.**
   - Input: ssd/2026 holds 200 folders of 1,000 empty files. Cards A000 to A009 each have one clip,
     copied to a folder of the card's name in both roots. Watch with `--records records` until all are
     safe. Then rename ssd/A000 to ssd/A009 as "ssd/Song 00" to "ssd/Song 09", half a second apart.
   - Right: the board doesn't change. NOTES.md says that renaming a folder within a root doesn't
     withdraw credit, and by README.md a record is AT RISK only if a clip lacks two copies.
   - Seen: `Record A002.1: AT RISK`, with `ssd: no copy`. A002 and A003 went to DO NOT WIPE, and their
     copies were looked for afresh. It depends on timing and on names: there was a false AT RISK in two
     of four rounds of renaming. With the archive named `arch` or `day…`, only a folder `z001` showed it.

4. **One long name in the cards folder hides every card's verdict on the screen.**
   - Input: A001 is safe, B002 has no copies, and the cards folder also has a loose file named
     `Call sheet - Day 12 - Film City Goregaon - Song 3 rehearsal (revised final).pdf`. Run the live
     board in a terminal of 80 columns.
   - Right: A001 says SAFE TO WIPE, and the other two DO NOT WIPE. SPEC.md says "A board shows which
     cards can be wiped".
   - Seen: the cards' lines are just `A001` and `B002`, then blanks and `…`. No verdict is on the
     screen, and the list doesn't scroll sideways.

### For the owner to decide
These follow README.md and NOTES.md, but could hurt. Each was seen.
- **A deleted copy can clear a card.** With ssd's only copy in `$Recycle.Bin` (in that case),
  `@Recycle`, `.recycle` or `DISK1/.Trash-1000`, the card is SAFE TO WIPE. The last is a drive's own
  trash, when the root is the folder above the drive.
- **A record that's cut at the end of a line passes for whole.** With the card wiped, a record of two
  clips was cut to its first line, and both copies of the second clip were removed. It went from AT
  RISK to `KEPT, 1 of 1 clip verified twice`, with no warning.
- **An empty folder at the records path ends all guarding,** with no warning. That's what an unplugged
  drive leaves, if `--records` is its mount point.
- **A folder that holds a backup root has no line.** With `--backup cards/B/backup`, and a clip in
  cards/B that was never copied, `--once` exits with 0. A script that then wipes everything in the
  cards folder loses that clip and that root.
- **Renamed files that agree in size, start, middle and end are slow.** 400 files of 120 KB took 86 s.
- **A Mac's `._A001.1.record`** in the records folder is taken for a record that can't be read, so it's
  AT RISK, and `--once` exits with 3.

Not counted as a bug, since no crew would have one: a sparse file of 2^60 bytes under a root makes the
program panic.
