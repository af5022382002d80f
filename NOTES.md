# Notes

## Rules that must always hold
1. Every movement has one position, which no other movement has, and it comes before all that it's constrained to come before.
2. A constraint is refused exactly when it would close a loop. A refusal changes nothing, and the loop that's shown is made of that constraint and ones that are stored.
3. Adding a constraint never moves a movement that's outside the stretch between its two movements, and never searches from one.
4. One movement is said to force another exactly when a chain of constraints leads from the one to the other.
5. After a kill, a power cut or a failing disk, all of a command's change is there or none of it is. What a command has confirmed is never lost.
6. Planners who work at the same time never lose each other's changes, or see half of one.
7. If bytes in the files get damaged, a command that needs them says so, and never answers from them. That includes an older copy of a page or of the journal, and a file that's cut short.
8. A removal takes away exactly what was named, with a movement's own constraints, and never changes another movement's position. Nothing is bridged.
9. What was removed never again causes a refusal or a move, or appears in an answer, unless it's entered again.
10. Loading an export into an empty store gives the same movements in the same sequence, with the same constraints.
11. `prefer` never moves any movement but the two that it names, and never adds or removes a constraint.
12. A journal is never written over pages that it doesn't fit.
13. Repeating a command on the program's advice gives the same store as running it once.
14. No reply tells a planner that a change is in the store when it isn't.

## Other rules
- Positions run from 1. A new movement goes one past the highest ever given, even if its name was used before.
- `scan`'s bounds are positions. It includes both, and lists nothing for a stretch that has no movements.
- A name is UTF-8 of any length, and is compared exactly. It can't be empty, have a space at either end, or contain `->` or a control character. On the command line, one that begins with a dash goes after `--`.
- A constraint can only name movements that have been added, so a typing mistake doesn't create one.
- A constraint that others already imply is still stored.
- A movement doesn't force itself, and linking it to itself is refused as a loop.
- `why` exits as `link` would: with 1 if it shows a loop.
- `prefer` is refused if the trade would break a constraint, even if FIRST could get ahead by moving others too. It shows the first such constraint in listing order. Naming one movement twice is a mistake in the request.
- A `load --strict` that has a refusal writes nothing at all, so it doesn't clear a leftover journal or upgrade the store either.
- A command that fails or is killed while it commits may still have made its change, and a failed one says to run it again. A `load` that mixes removals with additions says to look first, since its lines would apply in order to the store as it then is. That goes by the kinds of its lines, and not by what they changed.
- If a reply can't be written, the command exits with 3, and says whether it was done, was refused with nothing saved, or was a plain `load` that saved all but its refused links. A question counts as done, whatever its answer.
- A command that writes waits for those that are running, with no time limit, and new commands wait behind it. Only the next in line keeps its place, and those behind it are served in no set order.
- Questions run side by side, and never write, even after a crash. So one may show a change that was never confirmed, and that a power cut then undoes.
- A leftover journal is only finished if every page that it lacks is the copy that it was saved for. So if a backup's `pages` is put beside a later journal, commands exit with 3 and leave both files alone, unless that journal has every page that differs, and then the later state stands. A damaged page that it lacks stops writers in the same way, though questions may still be answered from the other pages. A journal in format 1 doesn't list those pages, so beside one, every command first checks the store as `check` does.
- A store that's put back whole is a restored backup, and not damage under rule 7. That covers an older manifest together with every page that a command reads, and an older journal if a crash has spoiled both the manifest and page 0.
- A restore takes no lock, so a command stays with the files that it opened, and never touches a folder that's put in their place. A question answers from those files. A writer exits with 3, prints no answer and saves nothing in the new store if the folder or `pages` is replaced while it waits or works, even if it had nothing to change or was refused. Copying over `pages` in place stops a writer only once it has its turn: one that's still waiting goes on from the restored contents. It isn't safe to replace or overwrite just `pages` during the commit itself.
- STORE may be a symbolic link, but `pages` and `journal` may not.
- A store in format 1, which has no manifest, is read as it is, and the first command that writes upgrades it, even `init`. The build that made it can't open it after that. A page that went stale before the upgrade is only found by `check`, and only if the records disagree.
- A store stays in format 2 until its first removal is saved, and is then in format 3 for good. The format 2 build says that such a folder isn't a store, and the format 1 build calls it damaged.
- A `pages` file that's empty is damage, and `init` leaves it alone. A folder with no such file, or whose `init` didn't commit, isn't a store.
