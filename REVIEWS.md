# Reviews

## 2027-01-07, at f80cc56
Two bugs, both after trouble with the journal's files, and one that's very small. No search or report gave a wrong answer.

### 1. A load says `saved` when the journal is gone, and a restart has none of it
With a daemon serving from graves/:

    reindex load sample/graves.csv   # saved: position 6, records 6
    rm -r graves                     # by accident, so the volunteer loads the spreadsheet again
    reindex load sample/graves.csv

**The right answer** is an error and exit code 1, as a put that differs gets at this point, or else graves that survive a restart. NOTES.md says that a correction of only unchanged puts is "refused like any other while a restart might not bring back the graves as they are now", and its rule 2 says that an acknowledged correction is never lost. Before the last ticket, every load wrote to the journal, so it couldn't be saved without one.

**The program** prints `saved: position 6, records 6, unchanged 6`, exits with 0 and logs nothing. After a restart, `status` prints `position 0, records 0`. So the very step that's meant to make the graves safe says that they are.

It's the same for a single unchanged `put`, and after an older backup is copied over the journal's files, or they're emptied. In those cases, reloads are refused once any real edit has been tried. After `mv graves elsewhere` they aren't: a real put gets "the journal can't be written", the daemon logs "nothing is being saved", and the next reload still says `saved`.

### 2. After a start on a full disk, corrections are still refused once there's room
1. Load the sample, and kill the daemon in the middle of a put. (I had strace send SIGKILL at its `fdatasync`.)
2. Start it on a full disk. (I had strace fail its writes with ENOSPC.) It logs that nothing can be written until its copy is made, and says to free 1 MB.
3. Try `put E-2 Lis ""` 32 times. Each is rightly refused.
4. Make room (I detached strace), wait a few seconds, and go on trying that put.

**The right answer** is `saved`, at once or within seconds. NOTES.md has edits refused only "while the journal can't be written", and now it can. That's what happens if the disk fills up while the daemon is running.

**The program** refuses 31 more puts with "the journal can't be written", logs "full" as the cause, and saves the 32nd. It goes by the number of tries, and waiting doesn't help. With no put in step 3, four were refused. With ten, three were refused, although there had been room for 70 s. Nothing is lost, but someone who frees space and tries again is told that it didn't work.

### 3. Some private-use characters are changed on the command line
`put P P` with the details `a`, U+10FE80, `b` is valid UTF-8, so it should be stored as typed, or refused. It says `saved`, and stores U+10FEF4 U+10FE8F U+10FEBA U+10FE80 in that character's place. It only happened to 128 characters from there up, which a volunteer is most unlikely to type.

### For the owner to decide
I saw each of these. They're named in README.md or NOTES.md, or neither rules them out, but they could hurt a user.
- **A journal that's cut short between runs opens as if it were whole.** Cut at the end of a record, as a partial copy might be, it came up at position 6 in place of 8, with no warning. Cut inside one, the log mentions only the broken record's bytes. Damage in the middle is refused.
- **A file with two rows for one id loses the first without a word.** `X-1,Lis,first` and `X-1,Wilk,second` load as `saved`, and Lis isn't found. In a spreadsheet that's likelier a mistyped id than a correction. Two files joined with `cat` also load the second header, as a grave called `id`.
- **A rules file whose lines end in CR alone, and whose first is a comment, counts as having no rules.** `rebuild` switches to it, unless a required search objects. `load` refuses such line endings.
- **512 idle connections shut everyone else out** for as long as they stay open. A put waited until I closed them.
- **Slow audits put off a switch for as long as corrections keep coming,** and hold each for a second. That took 20,000 saved searches of 1,000 bytes, under slow rules. With 7,000 it switched.
- **A required search whose grave was removed blocks every rebuild, and can't be made optional.** `save-search --optional` says "there's no grave". Only `forget-search` clears it.
- **Names that look alike may not match.** "Kowalski" doesn't find one with a pasted soft hyphen, and "Işık" doesn't find "IŞIK".

### What else I tried, and found right
- Six writers, two searchers and a stream of trials and rebuilds at once, with helpers killed at random, and then a kill and a restart. About 150,000 edits, 19,000 searches and 600 reports agreed with a separate model, under drawn rules with accents, ß and several words.
- A million graves: loads, a dozen rebuilds, rules under which every name matches, 100,000 rules, one surname on every grave, 150,000 removals at once and 20,000 saved searches. No request took over 4 s.
- A serving helper that was stopped, a rebuild that waited 330 s, clients that leave at once, half-close or read slowly, a second daemon, and a daemon whose program file and working folder were removed.
- Failing writes and syncs while running. Journal files that were missing, damaged or behind a link.
- Requests at 4 MiB and a byte either side, malformed JSON, every character as an argument, odd CSV and rules files, and `rules` piped into `rebuild`.

I didn't try a real power cut, or corrupting a helper's memory, for which NOTES.md says that no check is wanted.
