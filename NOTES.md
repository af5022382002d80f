# Notes

## Open questions
- Should a planner be able to take back a constraint or a movement? The spec only speaks of adding them, so nothing can be removed.
- Should refusals be kept as a history? They aren't. Since nothing is removed, the loop behind a refusal stays in the store, and can be asked for at any time.
- Should one refused constraint stop a whole file of them? It doesn't: it's reported, and the rest are saved.
- Should a store notice that it has been put back to an earlier state as a whole? It can't from its own files. So an older manifest, together with the pages that it lists, counts as a restored backup, and not as damage under rule 7. So does an older journal, if a crash has spoiled both the manifest and the first page.
- Should a question make a killed command's change durable before it shows it? It doesn't, since questions never write. So it can show a change that was never confirmed, and that a power cut then undoes.
- Does a very large `load` have to be fast? It places one constraint at a time, exactly as `link` would, while everyone else waits. A chain of 20,000 movements that's entered backward takes 25 s. Sorting once would be far quicker, but would give other positions.
- Should the journal take the permissions of `pages`? It gets those of any new file, so to keep a store private, protect its folder.

## Rules that must always hold
1. Every movement has one position, which no other movement has, and it comes before all that it's constrained to come before.
2. A constraint is refused exactly when it would close a loop. A refusal changes nothing, and the loop that's shown is made of that constraint and ones that we entered.
3. Adding a constraint never moves a movement that's outside the stretch between its two movements, and never searches from one.
4. One movement is said to force another exactly when a chain of constraints leads from the one to the other.
5. After a kill, a power cut or a failing disk, all of a command's change is there or none of it is. What a command has confirmed is never lost.
6. Planners who work at the same time never lose each other's changes, or see half of one.
7. If bytes in the files get damaged, a command that needs them says so, and never answers from them. That includes an older copy of a page or of the journal, and a file that's cut short.

## Other rules
- Positions run from 1 with no gaps. `scan` includes both of its bounds, and lists nothing for a stretch that has no movements.
- A name is UTF-8 of any length, and is compared exactly. It can't be empty, have a space at either end, or contain `->` or a control character. On the command line, one that begins with a dash goes after `--`.
- A constraint can only name movements that have been added, so a typing mistake doesn't create one.
- Adding a store, a movement or a constraint that's already there succeeds, and changes nothing. A constraint that others already imply is still stored.
- A movement doesn't force itself, and linking it to itself is refused as a loop.
- `why` exits as `link` would: with 1 if it shows a loop.
- `load` skips blank lines and those that begin with `#`. If a line is malformed or names an unknown movement, nothing is saved.
- A command that fails or is killed while it commits may still have made its change. Running it again settles that.
- A command that writes waits for those that are running, with no time limit, and new commands wait behind it. Only the next in line keeps its place, and those behind it are served in no set order.
- Questions run side by side, and never write, even after a crash.
- A `journal` that's left after a crash is part of the store, so copy the whole folder and never delete it. The next command that writes clears it away.
- To restore a backup, replace the whole folder. If its `pages` is put beside a later journal, commands exit with 3 and leave it alone, unless that journal has every page that differs. Then the later state stands.
- A command stays with the folder that it opened, and never touches one that's put in its place. A writer whose `pages` has been replaced or changed by hand before it commits exits with 3, and saves nothing. It isn't safe to replace just that file during the commit itself.
- STORE may be a symbolic link, but `pages` and `journal` may not.
- A store in format 1, which has no manifest, is read as it is, and the first command that writes upgrades it, even `init`. The build that made it can't open it after that. A page that went stale before the upgrade is only found by `check`, and only if the records disagree.
- A `pages` file that's empty is damage, and `init` leaves it alone. A folder with no such file, or whose `init` didn't commit, isn't a store.
