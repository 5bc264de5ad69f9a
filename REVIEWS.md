# Reviews

## 2027-01-07, at 15557e0
Four bugs were found. None of them calls a card safe or a record KEPT when it isn't.

**Tried,** on the built program and real files: 560 random batches of writes, renames, links and
removals under the live watcher, with each verdict and record checked against a separate model; odd
names for cards, clips and `--only`; odd times; folders 1,500 deep; odd paths for `--records`; roots
that are missing, linked or swapped; a pipe named like a record; a record cut short; a write through a
memory mapping or an outside hard link; six runs racing for one record; copying and renaming during a
check; and the screen at 80 by 24. Real mounts, FAT cards and other users' files weren't tried.

### Bugs
Each run has `--cards cards --backup raid --backup ssd`.

1. **`--once` waits for copying to finish, even for a card that `--only` skips.**
   - Input: cards/A001 has one 4,096-byte frame, which is copied to raid alone. cards/B002 has 1,000
     different frames of that size. Copy those into ssd/B002, one every 40 ms, and after a second run
     `--once --only A001`.
   - Right: exit code 1 in a few seconds. It takes 2.2 s when nothing is being copied. NOTES.md says
     "`--once` doesn't wait for copying to finish", and `--only` was added so that another card's
     copying wouldn't get in a script's way.
   - Seen: it printed nothing for 42 s, until the whole of B002 was copied, and then exited with 1.
     Plain `--once` also waited 42 s, on a card whose own 1,000 frames were arriving in ssd. A real
     card of frames takes many minutes to copy.

2. **Renaming a backup's folder during `--once` fails a card that has two good copies.**
   - Input: A001/C1.MP4, of 3 GB, is the same in cards, raid and ssd. Run `--once`, and while it's
     reading ssd's copy, `mv ssd/A001 "ssd/Song 3"`.
   - Right: SAFE TO WIPE, and exit code 0. No file changed, and both copies were there throughout.
     SPEC.md expects renaming, and NOTES.md says that renaming a folder within a root costs no credit.
   - Seen, three times in three: DO NOT WIPE, and exit code 1. The reason was `ssd: Song 3/C1.MP4 has
     changed or moved`, which is the very path where the good copy was. A second run said SAFE TO WIPE.
     With the card recorded and wiped, the same rename under `--records` ended with `A001.1  CHECKING`
     and exit code 3.

3. **Renaming folders in a large root withdraws their credit, and raises a false AT RISK.**
   - Input: ssd/2026 holds 200 folders of 1,000 empty files. Cards A000 to A009 each have one clip,
     copied to a folder of the card's name in both roots. Watch with `--records records` until all are
     safe. Then rename ssd/A000 to ssd/A009 as "ssd/Song 00" to "ssd/Song 09", half a second apart.
   - Right: the board doesn't change. NOTES.md says that renaming a folder within a root doesn't
     withdraw credit, and by README.md a record is AT RISK only if a clip lacks two copies.
   - Seen: `Record A002.1: AT RISK`, with `ssd: no copy`. A002 and A003 went to DO NOT WIPE, and their
     copies were looked for afresh. It depends on timing and on names: there was a false AT RISK in two
     of four rounds of renaming. With the archive named `arch` or `day…`, only a folder `z001` showed it.

4. **One long name in the cards folder hides every card's verdict on the screen.**
   - Input: A001 is safe, B002 has no copies, and the cards folder also has a loose file named
     `Call sheet - Day 12 - Film City Goregaon - Song 3 rehearsal (revised final).pdf`. Run the live
     board in a terminal of 80 columns.
   - Right: A001 says SAFE TO WIPE, and the other two DO NOT WIPE. SPEC.md says "A board shows which
     cards can be wiped".
   - Seen: the cards' lines are just `A001` and `B002`, then blanks and `…`. No verdict is on the
     screen, and the list doesn't scroll sideways.

### For the owner to decide
These follow README.md and NOTES.md, but could hurt. Each was seen.
- **A deleted copy can clear a card.** With ssd's only copy in `$Recycle.Bin` (in that case),
  `@Recycle`, `.recycle` or `DISK1/.Trash-1000`, the card is SAFE TO WIPE. The last is a drive's own
  trash, when the root is the folder above the drive.
- **A record that's cut at the end of a line passes for whole.** With the card wiped, a record of two
  clips was cut to its first line, and both copies of the second clip were removed. It went from AT
  RISK to `KEPT, 1 of 1 clip verified twice`, with no warning.
- **An empty folder at the records path ends all guarding,** with no warning. That's what an unplugged
  drive leaves, if `--records` is its mount point.
- **A folder that holds a backup root has no line.** With `--backup cards/B/backup`, and a clip in
  cards/B that was never copied, `--once` exits with 0. A script that then wipes everything in the
  cards folder loses that clip and that root.
- **Renamed files that agree in size, start, middle and end are slow.** 400 files of 120 KB took 86 s.
- **A Mac's `._A001.1.record`** in the records folder is taken for a record that can't be read, so it's
  AT RISK, and `--once` exits with 3.

Not counted as a bug, since no crew would have one: a sparse file of 2^60 bytes under a root makes the
program panic.

## 2027-01-07, at 22d9506
A second review of the same code, mostly of drives that fail. Three more bugs were found, and the first
calls a card safe when it isn't. Each was seen with failures that `strace` injected into the built
program, not on a real failing drive.

**Tried:** slow and failing reads and saves; failing lookups, listings, flushes and inotify calls; a
kill in mid-save, and a restart; files and folders without read permission; signals, lost output and
odd command lines under `--once`; the records folder replaced or relinked, and the working folder
renamed; the journal written into a card and a root; 240,000 frames that share 200 names; 1,000 renamed
frames among 200,000 of their size; a large copy beside a safe card; and scrolling, resizing and
suspending the screen. Real mounts, FAT cards and other users' files are still untried.

### Bugs
Each run has `--cards cards --backup raid --backup ssd`.

1. **A clip that's listed but can't be looked up is left out, and its card is SAFE TO WIPE.**
   - Input: cards/A001 has C1.MP4, which is in both roots, and C2.MP4, which is in neither. The folder
     lists C2.MP4 every time, but every lookup of it answers "no such file", as can happen on a damaged
     card: `strace -f -P C2.MP4 -e inject=newfstatat:error=ENOENT tmp/main … --once`.
   - Right: DO NOT WIPE, held up by C2.MP4, and exit code 1, as with `error=EIO`. NOTES.md's rule 5 is
     "A card that can't be read in full is never called safe". It can be told from a clip that was just
     removed, since each later scan lists the name again.
   - Seen: `A001  SAFE TO WIPE  1 of 1 clip verified twice`, and exit code 0, with no word of C2.MP4.
     With `--records`, it saved a record of the one clip, and called that KEPT. The live watcher still
     said SAFE TO WIPE after 20 s and six failed lookups.

2. **Two files that are slow to fail stop the live watcher from clearing a good card.**
   - Input: A001 has two clips of 100 KB, and B002 has one of 10 MB. All are in both roots. Each try at
     reading one of A001's clips fails after 8 s, as at a bad sector: give `strace -f` a `-P` for each
     one's whole path, and `-e inject=preadv2:error=EIO:delay_enter=4s` (a try makes two calls).
   - Right: A001 is held up, and B002 is cleared. `--once` does so in 18 s. So does the live watcher
     with just one bad clip (10 s), or if the reads fail at once (2.4 s). NOTES.md puts first the cards
     that can be finished.
   - Seen: B002 still said `raid: being checked; ssd: being checked` when the run was stopped at 120 s.
     The two bad clips were being tried by turns. It's the same if the bad files are ssd's copies, and,
     in a run of 30 s, if a try takes 4 s.

3. **`--once` never answers while a record's save takes over 5 s to fail.**
   - Input: A001 and Z009 each have a clip that's in both roots, and Z009 has its record already. Each
     write of a record fails after 6 s, as on a dying drive: `strace -f -e
     inject=pwrite64:error=EIO:delay_enter=6s tmp/main … --records records --once`.
   - Right: Z009 is safe, A001 says `its record can't be saved`, as README.md has it, and the exit code
     is 1. That's what happens with a delay of 1 s. NOTES.md lets `--once` wait for a drive, but this one
     has answered.
   - Seen: it tried the save 14 times, and had printed nothing when it was stopped at 90 s. The live
     watcher didn't clear Z009 in 25 s. With no failure at all, `--once` also printed nothing in 30 s
     while another watcher was paused in the middle of saving that record.

### For the owner to decide
Each was seen, and none goes against README.md or NOTES.md.
- **A second `--cards` silently replaces the first,** though `--backup` and `--only` add up. With an
  uncopied card in `other`, `--cards other --cards cards --once` exits with 0.
- **Ordinary copying can withdraw every card's credit under a root.** With 100,000 archived files in
  each root, `cp -a` of another card's 20,000 frames of 50 KB into ssd, which took about 1.2 s, sent a
  safe card back to DO NOT WIPE and its record to CHECKING, three times in four. They stay so until
  they're read again. README.md warns of this only for removing a huge folder.
- **Frames that are alike needn't be copied.** A card had five identical black frames and an empty
  C1.MP4. Each root had one frame, and an unrelated empty file. It was `6 of 6 clips verified twice`.
  Without `--records`, nothing says after the wipe which frames are missing from the sequence.
- **An unrelated open file puts off a record's alarm.** With a file of the clip's size held open for
  writing in ssd, removing ssd's copy gave only CHECKING, with no list. AT RISK came once that file was
  closed, 20 s later.
- **Asking twice gets past a failed flush.** After ssd's copy failed its flush with "the disk is full",
  `--once` exited with 1. The next run, whose flush reported nothing, said SAFE TO WIPE. A wipe script
  that retries would wipe the card.
