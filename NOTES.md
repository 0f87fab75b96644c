# Notes

## Open questions
- **Has a required search "lost" a grave that the old helper doesn't find either?** That happens if the grave was removed or respelled, or if the search was saved as a goal for the next rules. The safer reading is used: the new helper has to find the grave of every required search, whatever the old one finds. The refusal names the search, so that someone can forget it or make it optional.
- **Which names does the report cover?** Any text can be searched for, so it covers the surnames that are on a grave at the switch, and the names of the saved searches.

## What must always hold
1. My search reflects every correction that was acknowledged before I began it.
2. A correction that was acknowledged is never lost, whether to a switch, a dead helper, a kill or a power cut.
3. A new helper takes over only when its record count and edit position match the journal exactly.
4. If a required saved search loses its grave, the old helper stays, and so do the old rules after a restart.
5. Searches and corrections go on being answered during a rebuild, however slow or broken the new helper is.
6. The report lists exactly the names that gained or lost matches.
