# Reviews

## 2027-01-07, at f80cc56
Two bugs, both after trouble with the journal's files, and one that's very small. No search or report gave a wrong answer.

### 1. A load says `saved` when the journal is gone, and a restart has none of it
With a daemon serving from graves/:

    reindex load sample/graves.csv   # saved: position 6, records 6
    rm -r graves                     # by accident, so the volunteer loads the spreadsheet again
    reindex load sample/graves.csv

**The right answer** is an error and exit code 1, as a put that differs gets at this point, or else graves that survive a restart. NOTES.md says that a correction of only unchanged puts is "refused like any other while a restart might not bring back the graves as they are now", and its rule 2 says that an acknowledged correction is never lost. Before the last ticket, every load wrote to the journal, so it couldn't be saved without one.

**The program** prints `saved: position 6, records 6, unchanged 6`, exits with 0 and logs nothing. After a restart, `status` prints `position 0, records 0`. So the very step that's meant to make the graves safe says that they are.

It's the same for a single unchanged `put`, and after an older backup is copied over the journal's files, or they're emptied. In those cases, reloads are refused once any real edit has been tried. After `mv graves elsewhere` they aren't: a real put gets "the journal can't be written", the daemon logs "nothing is being saved", and the next reload still says `saved`.

### 2. After a start on a full disk, corrections are still refused once there's room
1. Load the sample, and kill the daemon in the middle of a put. (I had strace send SIGKILL at its `fdatasync`.)
2. Start it on a full disk. (I had strace fail its writes with ENOSPC.) It logs that nothing can be written until its copy is made, and says to free 1 MB.
3. Try `put E-2 Lis ""` 32 times. Each is rightly refused.
4. Make room (I detached strace), wait a few seconds, and go on trying that put.

**The right answer** is `saved`, at once or within seconds. NOTES.md has edits refused only "while the journal can't be written", and now it can. That's what happens if the disk fills up while the daemon is running.

**The program** refuses 31 more puts with "the journal can't be written", logs "full" as the cause, and saves the 32nd. It goes by the number of tries, and waiting doesn't help. With no put in step 3, four were refused. With ten, three were refused, although there had been room for 70 s. Nothing is lost, but someone who frees space and tries again is told that it didn't work.

### 3. Some private-use characters are changed on the command line
`put P P` with the details `a`, U+10FE80, `b` is valid UTF-8, so it should be stored as typed, or refused. It says `saved`, and stores U+10FEF4 U+10FE8F U+10FEBA U+10FE80 in that character's place. It only happened to 128 characters from there up, which a volunteer is most unlikely to type.

### For the owner to decide
I saw each of these. They're named in README.md or NOTES.md, or neither rules them out, but they could hurt a user.
- **A journal that's cut short between runs opens as if it were whole.** Cut at the end of a record, as a partial copy might be, it came up at position 6 in place of 8, with no warning. Cut inside one, the log mentions only the broken record's bytes. Damage in the middle is refused.
- **A file with two rows for one id loses the first without a word.** `X-1,Lis,first` and `X-1,Wilk,second` load as `saved`, and Lis isn't found. In a spreadsheet that's likelier a mistyped id than a correction. Two files joined with `cat` also load the second header, as a grave called `id`.
- **A rules file whose lines end in CR alone, and whose first is a comment, counts as having no rules.** `rebuild` switches to it, unless a required search objects. `load` refuses such line endings.
- **512 idle connections shut everyone else out** for as long as they stay open. A put waited until I closed them.
- **Slow audits put off a switch for as long as corrections keep coming,** and hold each for a second. That took 20,000 saved searches of 1,000 bytes, under slow rules. With 7,000 it switched.
- **A required search whose grave was removed blocks every rebuild, and can't be made optional.** `save-search --optional` says "there's no grave". Only `forget-search` clears it.
- **Names that look alike may not match.** "Kowalski" doesn't find one with a pasted soft hyphen, and "Işık" doesn't find "IŞIK".

### What else I tried, and found right
- Six writers, two searchers and a stream of trials and rebuilds at once, with helpers killed at random, and then a kill and a restart. About 150,000 edits, 19,000 searches and 600 reports agreed with a separate model, under drawn rules with accents, ß and several words.
- A million graves: loads, a dozen rebuilds, rules under which every name matches, 100,000 rules, one surname on every grave, 150,000 removals at once and 20,000 saved searches. No request took over 4 s.
- A serving helper that was stopped, a rebuild that waited 330 s, clients that leave at once, half-close or read slowly, a second daemon, and a daemon whose program file and working folder were removed.
- Failing writes and syncs while running. Journal files that were missing, damaged or behind a link.
- Requests at 4 MiB and a byte either side, malformed JSON, every character as an argument, odd CSV and rules files, and `rules` piped into `rebuild`.

I didn't try a real power cut, or corrupting a helper's memory, for which NOTES.md says that no check is wanted.

## 2027-01-07, a second review, at dcc2ca6
One small bug, which loses no data. The code hasn't changed since the review above, so I looked where that didn't, and its three bugs still stand.

### 1. Suspending a busy daemon can get its healthy helpers killed, which ends a trial
With a daemon that has the default patience, and a big.csv of 100,000 new graves:

    reindex load sample/graves.csv
    reindex try sample/polish.rules
    reindex load big.csv &
    kill -STOP $daemon; sleep 62; kill -CONT $daemon   # once the load has moved the position
    wait $!
    reindex search --trial Kowalski

**The right answer** is three graves. Only the daemon was suspended, and both helpers sat idle, waiting for it. NOTES.md says that time that the daemon loses "isn't held against a helper that's waiting for it", and README.md lists that as tested.

**The program** usually gets it right. But sometimes, on waking, it logs "helper 1 didn't reply for 60s" and the same of helper 2, and kills both. The search then prints "no trial is under way", and exits with 1. The load is saved whole, and a new serving helper answers ordinary searches rightly.

It depends on the instant of the signal. One or both helpers were killed in 4 of 70 such runs, in 3 of 70 with a client that made single puts without a pause, and in none of 10 with an idle daemon. To see it sooner, serve with `--patience 1s`, keep such a client going, and suspend the daemon for 1.2 s at random moments. That killed the helper 3 times in 80. Slow syncs didn't do it, in 98 that each outlasted the patience.

### For the owner to decide
I saw each of these, and neither README.md nor NOTES.md rules them out.
- **Loading the spreadsheet again undoes other people's corrections, and doesn't say which.** Load the sample, correct D-9 and remove B-7. A reload prints `saved: position 10, records 6, unchanged 4`, and both are as they first were. README.md shows this for D-9. Among rows that were meant to change, nobody would notice, and no command shows what a grave used to be.
- **Empty input replaces all the rules.** If the trial has ended, `reindex rules --trial | reindex rebuild /dev/stdin` prints the first command's error, switches to no rules, and exits with 0. Only a required search would stop it, and no command prints the earlier rules.
- **An id with a space after it is another grave.** A row for `A-1 ` is added beside A-1, which stays uncorrected.
- **Names that the rules drop entirely all match each other.** Under `^von$, ^de$ ->`, a search for Von also finds the surnames De and `-`.
- **`show` prints a line break in the details as U+FFFD, even into a pipe.** So an inscription of several lines is damaged if its text is taken from there for a `put`, which needs the whole record.
- **Many broad searches at once take a lot of memory.** With 100,000 of a million graves called "N.N.", 448 searches for that took the daemon to 2.9 GB, and held up the next search for 15 s. With 5,000 matches each, it was 0.35 GB and 0.4 s.

### What else I tried, and found right
- Kills and I/O errors at the reads, writes, syncs and opens of a start that follows a crash, in 224 runs. The next start always had every acknowledged edit.
- Sixty stops by SIGTERM, SIGINT, SIGHUP and SIGQUIT, while clients put, rebuilt, and saved and forgot searches. Each restart had the acknowledged position, rules and saved searches, and no helper was left running.
- A flipped bit in each byte of a small journal, and zeros over each length of its start. It was refused, or opened with everything. A correction of 136,000 edits, and graves of 4 MB, were replayed too.
- A live journal that was backed up by copies or hard links, touched, given another mode, moved and put back, or whose parent folder was renamed.
- A report on 29,860 names, made from the characters that have a case or a decomposition, with stacked accents. Every count agreed with real searches under both sets of rules.
- Starting under `nohup`, with SIGCHLD ignored, with the standard streams closed, with a log that can't be written, with too few file descriptors, and with extreme values of `--patience`. A socket path that's a file, is too long, or belongs to a running or suspended daemon.
- 2,800 rebuilds, as many canceled trials, and 56,000 abandoned searches, with no growth in the daemon's memory.
- A request at the end of a line of up to 100 MiB, repeated and unknown JSON members, and details and names that look like options.

I didn't try a real power cut, or clients that run as other users.
