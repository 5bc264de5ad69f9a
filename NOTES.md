# Notes

## Open questions
None.

## Rules that must always hold
1. A card is called safe only while every clip on it has a copy under each of two different backup
   roots.
2. A copy counts only once every byte of it has been compared with the clip, and found the same.
3. A hard link or a symbolic link never counts as an extra copy.
4. Once a copy or a clip is seen to have changed or gone, no earlier comparison of it counts.
5. A card that can't be read in full is never called safe.
6. The board names exactly the clips that hold a card up, and a card that none holds up is cleared
   once it has stopped changing, unless `--only` skips it.
7. The watcher never changes a card or a backup.
8. A file in a root's trash never counts as a copy.
9. Everything in the cards folder is on the board, except a folder that holds a backup root.
10. With `--records`, a card is called safe only once all its clips are in one saved, flushed record.
11. A record is KEPT only while each of its clips has two independent, verified copies.
12. Nothing is written outside the records folder, and no record is ever overwritten.
13. A record never replaces a card's byte-for-byte comparison, and one at risk holds up no card.
14. With `--only`, exit code 0 means that every named card is there and SAFE TO WIPE.
15. A skipped card is never called safe or recorded.
16. Renaming a folder within a root costs its copies no credit, unless renaming never lets up.
17. Neither further copying nor a failing file puts off another card's answer for good.

## Other rules
The owner has decided these five:
- Two roots on one disk clear a card, and the board warns about it.
- Every file on a card is a clip, including sound, sidecars and hidden files.
- The program never wipes a card. Clearing one gives a person permission to.
- A withdrawal may wait up to 5 s for a scan of a root. It's usually 0.2 s.
- A comparison may be served from memory, and needn't read the drive itself.

The rest:
- A card with no files is EMPTY and not safe, since a card that isn't mounted looks the same.
- Any change on a card makes it DO NOT WIPE until it has been quiet for 0.2 s, since a clip that's
  being renamed can be missed.
- A symbolic link, pipe or device on a card holds it up, as something that can't be checked. So does
  a name that its folder goes on listing, though looking it up or listing it answers "no such file".
- A line for something in the cards folder that isn't a folder has no list under it, and changes no
  card's verdict. Such lines come after the cards that are held up and before the empty ones, in order
  of name. A link there is never followed, and has its line even if it leads to a backup root.
- A name in the cards folder that can't be looked up, as when it's just being renamed, is shown as a
  card that can't be checked.
- Names don't matter, so one copy serves any number of clips that have the same bytes.
- A file that's a hard link to anything on any card isn't a copy. Hard links under the roots count as
  one copy between them.
- The board is what it would be with nothing in a root's trash, so a copy keeps its credit beside a
  hard link there. Moving a copy there withdraws it as promptly as removing it, and it can count
  again once it's moved out. A folder of a trash's name is ordinary on a card, or deeper in a root.
- Renaming a file, linking it, or changing its mode or times withdraws its credit until it has been
  compared again, since that can't be told from an edit.
- While a root's folders are renamed too fast for a scan to trace them, any clip may have a copy there.
  So a record that needs just that copy is CHECKING, and a record's list says `being checked` for it.
- Nothing but the records is remembered between runs, or about a card or a drive that's been away.
  If Linux drops its reports of changes for a card or a root, all of that one is read again.
- Changes that Linux doesn't report are found by a sweep of every folder. There's one every 5 s, or
  after ten times as long as the last one took, and one just before any card is cleared. Nothing
  else is noticed during a sweep, so a change that's made then waits for it to end.
- While a drive keeps the watcher waiting for over 5 s, every card shows DO NOT WIPE. `--once`
  waits for the drive, and then looks again before it prints.
- "Nearly finished" means the fewest bytes left to compare. Cards that have a likely copy for all
  that they need go before those that are still waiting for one.
- A file that can't be read, or is open for writing, is tried again after 3 s. Such files take turns,
  and after a try fails, any other reading first gets three times as long as that try took. Meanwhile
  other copies are looked for, and its card goes with those that are still waiting for a copy.
  `--once` gives a second try only to a file that wasn't where it had been listed.
  A copy that couldn't be flushed isn't tried again, under any name, until it's written or touched.
- A missing root or cards folder is a warning, and is picked up when it appears. A root that turns
  out to be within another while the watcher runs gives no credit, and a file in its trash gives
  none to any root, under any name.
- `--once` reads only the files that its first look found, once they've settled. One that arrives or
  changes later counts as still settling, so it can hold a card up, or leave a record CHECKING.
- A control character or an invalid byte in a name is shown like `\x0a`, and a backslash as `\\`.

With `--records`:
- Records are read, and saved, as part of a sweep. A save that failed is tried again at each one, and
  the time that it takes puts off the next. A safe card whose record is removed or damaged gets a
  new one.
- A record that's already there is flushed before it serves. If that fails, another is saved.
- A missing records folder is made only at the start. While it's gone, can't be listed or flushed, or
  turns out to be within the cards folder or a root, there's a warning, nothing is saved, and no card
  is safe. The records that were last read are still guarded. Any folder at its path counts as its
  being back, even an empty one, such as a bare mount point.
- A record's number has no leading zero, so `A001.0.record` and `A001.01.record` are ignored. A folder
  or a link with a record's name is a record that can't be read, and its number is taken.
- A record is malformed if it has a path twice, or a control character, as with CR LF line ends. Its
  lines may be in any order. "In order of path" goes by the path as it's shown.
- A file that's open for writing counts as settling. One that couldn't be read or flushed isn't
  waiting to be read, so it can leave a record AT RISK.
- Where the only copies of a recorded clip are hard links to one file, the first root that has it
  says `verified as`. A hard link to a file on a card is `only a hard link` too.
- Among the records, those at risk are read for first, and files with a clip's name before others.
- While a drive keeps the watcher waiting, every record says `can't be confirmed just now`, with no
  list. One that was AT RISK stays so, and the others are CHECKING.
- The journal gives a clip that's short of copies as `Record A001.1/PATH`.

With `--only`:
- None of a skipped card's clips is read. Its files are still listed, since a hard link to one isn't a
  copy. Such a link isn't read either, so a record's list says `no copy` for it.
- A NAME is never taken for a path, so `A001/` is `no such card`. So is a folder that holds a backup
  root, and so is every NAME if the cards folder can't be read.
- A record whose card name wasn't given isn't opened, so even a malformed one changes nothing.
