# Notes

## Open questions
- Should a planner be able to take back a constraint or a movement? The spec only speaks of adding them, so nothing can be removed.
- Should refusals be kept as a history? They aren't. Since nothing is removed, the loop behind a refusal stays in the store, and can be asked for at any time.
- Should one refused constraint stop a whole file of them? It doesn't: it's reported, and the rest are saved.

## Rules that must always hold
1. Every movement has one position, which no other movement has, and it comes before all that it's constrained to come before.
2. A constraint is refused exactly when it would close a loop. A refusal changes nothing, and the loop that's shown is made of that constraint and ones that we entered.
3. Adding a constraint never moves a movement that's outside the stretch between its two movements, and never searches from one.
4. One movement is said to force another exactly when a chain of constraints leads from the one to the other.
5. After a kill, a power cut or a failing disk, all of a command's change is there or none of it is. What a command has confirmed is never lost.
6. Planners who work at the same time never lose each other's changes, or see half of one.
7. A damaged file is reported, and never gives a wrong answer.
