# Notes

## Rules that must always hold
1. A card is called safe only while every clip on it has a copy under each of two different backup
   roots.
2. A copy counts for a card only once every byte of it has been compared with the clip, and found the
   same.
3. A hard link or a symbolic link never counts as an extra copy.
4. Once a copy or a clip is seen to have changed or gone, no earlier comparison of it counts.
5. A card that can't be read in full is never called safe.
6. The board names exactly the clips that hold a card up, and a card that none holds up is cleared
   once it has stopped changing, unless `--only` skips it.
7. The watcher never changes a card or a backup. It writes nothing outside the records folder, and
   never overwrites a record.
8. A file in a root's trash never counts as a copy: the board is what it would be with nothing there.
   So moving a copy there withdraws it as promptly as removing it, it can count again once it's moved
   out, and it keeps its credit beside a hard link there.
9. Everything in the cards folder is on the board, except a folder that holds a backup root.
10. With `--records`, a card is called safe only once all its clips are in one saved, flushed record.
11. A record is KEPT only while each of its clips has two independent, verified copies.
12. With `--only`, exit code 0 means that every named card is there and SAFE TO WIPE, and a skipped
    card is never called safe or recorded.
13. Renaming a folder within a root costs its copies no credit, unless renaming never lets up. Then any
    clip may have a copy under that root, so a record's list says `being checked` for it.
14. Neither further copying nor a failing file puts off another card's answer for good, apart from the
    wait for a root whose scan takes over 5 s, in [README.md's limits](README.md#limits).

## Other rules
These are the ones that neither SPEC.md nor README.md gives.

### Cards
- Any change on a card makes it DO NOT WIPE until it has been quiet for 0.2 s, since a clip that's
  being renamed can be missed.
- A symbolic link, pipe or device on a card holds it up, as something that can't be checked. So does
  a name that its folder goes on listing, though looking it up or listing it answers "no such file".
- A name in the cards folder that can't be looked up, as when it's just being renamed, is shown as a
  card that can't be checked.
- A link in the cards folder is never followed, and has its line even if it leads to a backup root.

### Copies and changes
- Renaming a file, linking it, or changing its mode or times withdraws its credit until it has been
  compared again, since that can't be told from an edit.
- A withdrawal usually takes 0.2 s. The owner accepts that it may wait up to 5 s for a scan of a root.
- There's a sweep every 5 s, or after ten times as long as the last one took. Nothing else is noticed
  during a sweep, so a change that's made then waits for it to end.
- Nothing but the records is remembered between runs, or about a card or a drive that's been away.
  If Linux drops its reports of changes for a card or a root, all of that one is read again.
- A missing root or cards folder is a warning, and is picked up when it appears.
- A root that turns out to be within another while the watcher runs gives no credit, and a file in its
  trash gives none to any root, under any name.

### Reading
- "Nearly finished" means the fewest bytes left to compare. Cards that have a likely copy for all
  that they need go before those that are still waiting for one.
- Among the records, those at risk are read for first, and files with a clip's name before others.
- A file that can't be read, or is open for writing, is tried again after 3 s. Such files take turns,
  and after a try fails, any other reading first gets three times as long as that try took. Meanwhile
  other copies are looked for, and its card goes with those that are still waiting for a copy.
- A copy that couldn't be flushed isn't tried again, under any name, until it's written or touched.
- With `--once`, a file that arrives or changes after the first look counts as still settling, so it can
  hold a card up, or leave a record CHECKING. Only a file that wasn't where it had been listed gets a
  second try.

### The board
- A line for a name that isn't checked has no list under it. Such lines come after the cards that are
  held up and before the empty ones, in order of name.
- While a drive keeps the watcher waiting for over 5 s, every line says `can't be confirmed just now`,
  with no list. Every card is DO NOT WIPE, a record that was AT RISK stays so, and the others are
  CHECKING. `--once` waits for the drive, and then looks again before it prints.
- A control character or an invalid byte in a name is shown like `\x0a`, and a backslash as `\\`.
- Where the only copies of a recorded clip are hard links to one file, the first root that has it
  says `verified as`. A hard link to a file on a card is `only a hard link` too. But a link to a skipped
  card's file isn't read, so it's `no copy`.
- The journal gives a clip that's short of copies as `Record A001.1/PATH`.

### With `--records`
- Records are saved as part of a sweep. A save that failed is tried again at each one, and the time that
  it takes puts off the next. A safe card whose record is removed or damaged gets a new one.
- A record that's already there is flushed before it serves. If that fails, another is saved.
- A records folder that can't be listed or flushed, or turns out to be within the cards folder or a
  root, is treated as one that has vanished, and nothing is saved there.
- A record's number has no leading zero, so `A001.0.record` and `A001.01.record` are ignored. A folder
  or a link with a record's name is a record that can't be read, and its number is taken.
- A record is saved in order of path, as the path is shown, but its lines are read in any order. It's
  malformed if it has a path twice, or a control character, as with CR LF line ends.
- A file that's open for writing counts as settling. One that couldn't be read or flushed isn't
  waiting to be read, so it can leave a record AT RISK.

### With `--only`
- A NAME is never taken for a path, so `A001/` is `no such card`. So is a folder that holds a backup
  root, and so is every NAME if the cards folder can't be read.
