# Notes

## What must always hold
1. A search that gets graves reflects every correction that was acknowledged before it began. So does a trial search.
2. A correction that was acknowledged is never lost, whether to a switch, a dead helper, a kill or a power cut. When it's answered `saved`, even if it changes nothing, a restart at that moment would bring back the graves as they are.
3. A new helper takes over only when its record count and edit position match the journal exactly.
4. If a required saved search loses its grave, the old helper stays, and so do the old rules after a restart.
5. Ordinary searches and corrections go on being answered during a rebuild or a trial, however slow or broken the new helper is. Corrections do so however many searches wait for a stuck helper.
6. A report lists exactly the names that gained or lost matches, at the position that it gives, whichever helper made it.
7. Until a rebuild switches to it, a trial changes nothing that's saved, and no ordinary search's answer.
8. Every removal is an edit, and so is every put that differs from its grave in any way. A saved correction moves the position by the number of its puts and removals, less `unchanged`.
9. After a load that's saved, every row of its file is a grave just as written, unless someone else has edited it.
10. A helper is never killed for time that it spent waiting for the daemon.

## Other rules that a user would notice

### Writes
- Writes are made in the order that the daemon took them, even if they had to wait. So if two people put the same grave, the later one wins. An unchanged put waits like any other write, and is compared with its grave when its turn comes.
- Saved searches and new rules don't move the position. Edits that undo each other all do, so a correction on the socket that puts one id in two ways makes edits each time that it's sent.
- Removing a grave that isn't there, or saving a search for one, is refused.
- A saved search is required unless it's `--optional`. Saving it again changes which it is. To do that or to forget it, type its name just as it was saved, in the same case.
- `load` checks its whole file first, and then sends it in pieces. If it stops partway, it says how many rows were loaded, and it can be run again.
- Two rows for one id clash even if they differ only in a column that isn't loaded. How a cell is quoted makes no difference.

### Searches
- A search lists graves in the order of their ids.
- Case is ignored by Unicode's default rules, which don't pair Turkish İ with i, or I with ı.
- A name's words are split at any kind of space or dash, and all of them have to match: "Curie" doesn't find "Skłodowska-Curie". A pattern never matches across such a gap. Characters that can't be seen, such as a soft hyphen, count as letters unless a rule drops them.
- Searches wait while their helper is stuck or behind, as when several large loads run at once. Corrections aren't slowed to let it catch up.
- A waiting search counts toward the limit of 448, or of 16 for a trial search, whether or not its client is still there, and keeps its turn when another gets `busy`. That leaves 48 connections for other work. A client that stays connected after `busy` still has one of the 48.
- A search that's waiting at the moment of a switch is answered under the new rules. A trial search that's waiting then is from then on handled like any other. But it still counts among the 16, even during a later trial, and not among the 448.

### Trials and rebuilds
- A trial or a rebuild goes on if its client leaves, and is dropped if the daemon stops before the switch.
- A trial is under way from the `try`, so `rules --trial` works while it's being built. It's open once `tried` has been sent, which doesn't wait for the serving helper, and holds up no correction.
- A trial ends only at its switch, at `cancel`, or when its helper fails, and is never restarted. So it stays open if it's unused, if the serving helper is replaced, or if its rebuild can't be journaled.
- A trial that's going live is both a trial and a rebuild until it switches: trial searches are answered, `status` prints the trial's line and then the rebuild's, and `busy` names the rebuild. Its report is made afresh.
- A required search blocks a switch even if the old helper misses its grave too, so that it can be saved as a goal.
- If corrections keep arriving, they wait for the new helper's last audit, for up to a second at a time. Searches don't. If audits take longer than that, the rebuild goes on until there's a pause in the corrections.

### Reports
- A report covers the surnames on graves and the names of saved searches. It counts every grave gained or lost, and gives up to five of their surnames, in lower case and with ss for ß.
- `report` repeats a reply until the next `try` or rebuild is answered, or the daemon stops, even if the trial has since ended. It passes over a `try` or a rebuild that got `busy` or `invalid`.
- If the helper that owes a switch's report fails, the switch stands, and another is started a second later. It compares the same two sets of rules, on the graves and saved searches as they were at that failure. The rebuild is under way until there's a report, or until three helpers, counting the old one, have failed at it.

### Failures
- A helper that owes a reply and is silent for a minute (`--patience`) is killed. The serving one is replaced a second after it dies, and searches wait for that. A search gets an error once three helpers have died while it waited.
- Writes and switches are refused, and searches go on, while the journal can't be written or a restart might not bring back the graves as they are. The latter is so after an `outcome_unknown` that the journal can't yet take back, after a start with no room for the journal's copy, and while its files are missing, don't hold what was saved or can't be looked at, as when the daemon has run out of file descriptors. A correction that's empty or has only unchanged puts writes nothing, so a full disk alone doesn't stop it.
- Those refusals end within five seconds of a full disk having room, however many writes were tried, and as soon as a moved folder is back. If a copy takes the folder's place, as after a move to another disk and back, edits are refused until a restart. Taking a backup causes no refusal.
- A disk that's slow to sync delays both writes and searches.
- A request that the daemon stopped before answering may or may not have taken effect. The command says so and exits with 1, however its connection ended.

### Text and sizes
- Text has to be in UTF-8, on the command line too.
- `rules` adds no line ending of its own. On a terminal it keeps tabs, LF and CR LF, and replaces a CR that stands alone.
- An id or a name has up to 1,000 bytes, a rule's spelling 100, and a request 4 MiB. There can be 512 connections at once, and more wait. A client that accepts none of its response for a minute is dropped.
- The journal keeps every edit for good, and is replayed at each start.
