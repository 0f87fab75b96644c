# Notes

## What must always hold
1. A search that gets graves reflects every correction that was acknowledged before it began. So does a trial search.
2. A correction that was acknowledged is never lost, whether to a switch, a dead helper, a kill or a power cut.
3. A new helper takes over only when its record count and edit position match the journal exactly.
4. If a required saved search loses its grave, the old helper stays, and so do the old rules after a restart.
5. Ordinary searches and corrections go on being answered during a rebuild or a trial, however slow or broken the new helper is.
6. A report lists exactly the names that gained or lost matches, at the position that it gives, whichever helper made it.
7. However many searches wait for a stuck helper, my correction is still answered.
8. Until a rebuild switches to it, a trial changes nothing that's saved, and no ordinary search's answer.
9. A put that differs from its grave in any way is an edit.
10. A saved correction moves the position by the number of its puts and removals, less `unchanged`.
11. When a correction is answered `saved`, even one that changes nothing, a restart at that moment would bring back the graves as they are.
12. After a load that's saved, every row of its file is a grave just as written, unless someone else has edited it.
13. A helper is never killed for time that it spent waiting for the daemon.

## Other rules that a user would notice
- The edit position counts each removal, and each put that isn't unchanged. Saved searches and new rules don't move it. Unchanged puts that an earlier version journaled still count.
- An unchanged put waits for an audit like any other write, and is compared with its grave when its turn comes.
- Edits that undo each other all count. So a correction on the socket that puts one id in two ways makes edits each time that it's sent.
- Writes are made in the order that the daemon took them, even if they had to wait. So if two people put the same grave, the later one wins.
- Removing a grave that isn't there, or saving a search for one, is refused.
- Case is ignored by Unicode's default rules, which don't pair Turkish İ with i, or I with ı.
- A search lists graves in the order of their ids.
- A name's words are split at any kind of space or dash, and all of them have to match: "Curie" doesn't find "Skłodowska-Curie". A pattern never matches across such a gap. Characters that can't be seen, such as a soft hyphen, count as letters unless a rule drops them.
- A saved search is required unless it's `--optional`. Saving it again changes which it is. To do that or to forget it, type its name just as it was saved, in the same case.
- A required search blocks a switch even if the old helper misses its grave too, so that it can be saved as a goal.
- There's one trial or rebuild at a time. It goes on if its client leaves, and is dropped if the daemon stops before the switch.
- `tried` is true of the graves and saved searches as they were when the daemon took the `try`, down to a missed grave's surname. It doesn't wait for the serving helper, and holds up no correction.
- A trial is under way from the `try`, so `rules --trial` works while it's being built. It's open once `tried` has been sent.
- A rebuild with exactly an open trial's text uses its helper, and is judged and reported afresh. Until that switches, it's both a trial and a rebuild: trial searches are answered, `status` prints the trial's line and then the rebuild's, and `busy` names the rebuild.
- A trial ends at its switch, at `cancel`, or when its helper fails, and is never restarted. It stays open if it's unused, if the serving helper is replaced, or if its rebuild is refused or can't be journaled.
- `report` passes over a `try` or a rebuild that got `busy` or `invalid`. It still repeats the last reply after an open trial has ended.
- If corrections keep arriving, they wait for the new helper's last audit, for up to a second at a time. Searches don't.
- If audits take over a second, the switch gives way to corrections: the rebuild goes on until there's a pause in them.
- Corrections aren't slowed for a helper that's behind, so searches wait while it's stuck, or while several large loads run at once.
- At most 448 ordinary searches and 16 trial searches may wait at once, whether or not their clients are still there, which leaves 48 connections for other work. Another gets `busy` at once, and those that are waiting keep their turns. A client that stays connected after `busy` still has one of the 48.
- A trial search that's waiting when its trial goes live is from then on handled like any other search. But it still counts among the 16, even during a later trial, and not among the 448.
- A search that's waiting at the moment of a switch is answered under the new rules.
- The report covers the surnames on graves and the names of saved searches.
- If the helper that owes the report fails, the switch stands, and another is started a second later. It compares the same two sets of rules, on the graves and saved searches as they were at that failure. The rebuild is under way until there's a report, or until three helpers, counting the old one, have failed at it.
- The report counts every grave gained or lost, and gives up to five of their surnames, in lower case and with ss for ß. It's kept until the next `try` or rebuild is answered, or the daemon stops.
- A helper that owes a reply and is silent for a minute (`--patience`) is killed, and so is one whose reply doesn't fit what it was asked. The serving one is replaced a second after it dies, and searches wait for that. A search gets an error once three helpers have died while it waited.
- There's no checksum of a helper's records, and none is wanted.
- While the journal can't be written, edits and switches are refused, and searches go on. A disk that's slow to sync delays both.
- Five seconds after a full disk has room, writes and switches are no longer refused for lack of it, however many were tried before.
- A correction that has only unchanged puts, or is empty, writes nothing, so it's saved even on a full disk. But it's refused like any other while a restart might not bring back the graves as they are now: after an `outcome_unknown` that the journal can't yet take back, after a start with no room for the journal's copy, or while the journal's files are missing or don't hold what was saved.
- Writes and switches are also refused while the daemon can't look at those files, as when it has run out of file descriptors.
- Taking a backup causes no refusal, and once a moved folder is back, corrections are saved again. If a copy takes the folder's place, as after a move to another disk and back, edits are refused until a restart.
- A request that the daemon stopped before answering may or may not have taken effect. The command says so and exits with 1, however its connection ended.
- `load` checks its whole file first, and then sends it in pieces. If it stops partway, it says how many rows were loaded, and it can be run again.
- `load` refuses a file in which two rows have the same id, and differ in any cell, even in a column that isn't loaded. How a cell is quoted makes no difference.
- The journal keeps every edit for good, and is replayed at each start.
- `rules` adds no line ending of its own. On a terminal it keeps tabs, LF and CR LF, and replaces a CR that stands alone.
- Text has to be in UTF-8, on the command line too.
- An id or a name has up to 1,000 bytes, a rule's spelling 100, and a request 4 MiB. There can be 512 connections at once, and more wait. A client that accepts none of its response for a minute is dropped.
