# Reviews

## 2027-01-08, at 7cfa307

### What was tried
All of this was on the built program, and only what's listed below went wrong.
- 4,800 random steps against a separate model, with odd names, gaps, `prefer` and strict loads. About 660 commands were killed or got a disk error at a system call, often on top of a leftover journal.
- 900 damaged files (a flipped bit, a cut, an older page), and backups beside journals from other times.
- Eight planners at once, stores reached through links or inside one another, `export` piped into `load` on the same store, and closed or full output.
- A million movements in one chain, a chain entered backward, and busy junctions.

Power cuts weren't tried.

### Bugs
In the first two, `no_room` makes a small commit fail once its journal is saved:

    no_room() { (trap '' XFSZ; ulimit -f 20; "$@" 2>&1) | cat; }   # bash

**1. A backup in format 1 is overwritten by a later journal that doesn't fit it.**

    mkdir plan; cp src/format_1/pages plan/   # the backup; check says ok
    order plan add f
    no_room order plan link a c               # leaves a journal
    cp src/format_1/pages plan/               # put the backup back
    order plan init

- Right: exit 3, with `pages` untouched. NOTES.md says so of a backup's `pages` beside a later journal that lacks a page that differs, and README.md says that it's reported as damage. The same steps with a backup in format 2 do that.
- Seen: `init` exits with 0, rewrites `pages` and removes the journal. From then on `scan`, `export` and `check` exit with 3 (`page 4 isn't the copy that the manifest lists`, or page 1). If the backup was moved in and not copied, the only good copy is gone.
- `init` also exits with 0 and leaves a damaged store if the `pages` is in format 2, from a backup that was taken after a kill in mid-commit.

**2. A mixed `load` whose commit fails tells the planner to run it again, which changes the outcome.**

    order plan init; order plan add express freight; order plan link express freight
    printf 'link freight -> express\nunlink express -> freight\n' > change
    no_room order plan load < change
    order plan load < change                  # as the message says

- Right: the message mustn't advise a repeat here. NOTES.md says that running a failed command again settles it "except for a `load` that mixes removals with additions", and to look first. One run refuses the link, and leaves no constraint.
- Seen: exit 3 and `the change may not have been saved, so run it again`, though it was saved. The repeat exits with 0, stores `freight -> express` and moves both.
- It needs no refusal. On a store of `relief` and `local`, `remove relief`, `add relief`, `add shunt` puts relief before shunt. With the last sync of `pages` failing, the same advice is given, and the repeat puts shunt first.

**3. A `load` around a busy junction takes minutes, though each link moves at most two movements.**

    order plan init
    { echo 'add junction'
      seq -f 'add in%.0f' 100000; seq -f 'add out%.0f' 100000
      seq -f 'link junction -> out%.0f' 100000; seq -f 'link in%.0f -> junction' 100000
    } | order plan load

- Right: seconds at most. README.md says that "a load's time follows how much has to move". With the two groups of links swapped, the same moves take 0.3 s.
- Seen: 156 s, during which the store is locked. With 50,000 on each side it's 37 s, with 20,000 it's 6 s, and with 5,000 it's 0.4 s.

### For the owner to decide
These aren't counted as bugs, and README.md or NOTES.md names most of them. Each was seen, and could hurt.
- **A restore can be undone without a word.** If only `pages` is put back, beside the journal of an interrupted `remove a`, then `a` stays removed and `check` says ok.
- **An older journal can drop confirmed changes,** if the manifest and the first page are both spoiled. A confirmed `c -> d` was gone, `forces c d` said no, and `check` said ok.
- **A stale page in a format 1 store gives wrong answers.** With `a -> b` confirmed, `forces a b` said no and `link b a` was accepted. Only `check` noticed.
- **One suspended command can hold up everyone, with no message.** With a `check` stopped and an `add` waiting for it, `position` waited too.
- **Input that's cut in mid-line is loaded as it stands.** `link a -> IC 12` without its last two bytes stored `a -> IC 1`, with exit 0. An export has no end mark to show that it's whole.
- **A comment after a line is part of the name.** `remove c # cancelled` prints `not there` and exits with 0, even under `--strict`, and `c` stays.
- **A leftover journal ignores the permissions of `pages`.** With `pages` at 600, the journal was at 644, with names in it.

## 2027-01-08, second review, at c5d145f
The code hasn't changed since the review above, so its findings stand. This one looked elsewhere.

### What was tried
All of this was on the built program, and only what's listed below went wrong.
- 67,000 simulated power cuts, made by replaying a command's system calls and losing or tearing what wasn't synced. Three quarters came on top of a leftover journal, and 6,000 interrupted the format 1 build. Each change was all there or not at all.
- Three earlier builds, on stores that this one had changed or was killed in.
- Every Unicode character in a name, through `load` and `export`. Names and folders that look like options, odd paths, 100,000 arguments, and non-blocking pipes.
- 48 planners at once, backups taken as planners write, and a signal or a restore while a command waits for its turn.
- Recovery from a journal of 4.3 GB, and from one with 8 million movements. Timetables of 2,500 trains with 40 stops each, and densely linked groups.

Several user accounts and real power cuts weren't tried.

### Bugs
None of these damages a store, and each needs an unusual situation.

**1. A densely linked `load` takes minutes, though nothing moves.** Here every arrival comes before every departure:

    order plan init
    { seq -f 'add in%.0f' 2000; seq -f 'add out%.0f' 2000
      for i in $(seq 2000); do seq -f "link in$i -> out%.0f" 2000; done
    } | order plan load

- Right: a few seconds. README.md says that "a load's time follows how much has to move", and that a million already in order take 1.3 s. The same number of constraints (4 million), spread over a million movements, takes 2.8 s.
- Seen: 185 s, during which the store is locked. With 1,500 on each side it's 76 s, and with 1,000 it's 7 s. Loading the store's own `export` into a new one is as slow, though `check` takes 0.8 s. Unlike in bug 3 above, every link already points forward.

**2. A refused command says that it "was done" if its output can't be written,** as when a log's disk is full.

    order plan init; order plan add a b; order plan link a b
    printf 'add c\nlink b -> a\n' | order plan load --strict > /dev/full

- Right: a message that says that nothing was saved, or at least doesn't say "done", which README.md sets against "refused". With the output and exit 1 both lost, it's all that the planner has to go on.
- Seen: exit 3 and `the command was done, but its output is incomplete`, the very words that follow a saved change. Nothing was saved, and `c` isn't there. A refused `link` or `prefer` says the same.

**3. A writer that waited through a restore can confirm a constraint that the store doesn't have.** Here `flock` stands for a slow question:

    order plan init; order plan add a b; cp plan/pages backup; order plan link a b
    flock -s plan/pages sleep 3 &
    sleep 1; order plan link a b &
    sleep 1; mv backup plan/pages; wait

- Right: exit 3. NOTES.md says so of "a writer whose `pages` has been replaced or changed by hand before it commits", and an `add` of a new name does that.
- Seen: `already there: a -> b` and exit 0, a second after the restore. Then `forces a b` says no, and `link b a` is accepted. Likewise `remove c` says `not there` and exits with 0, though the restored store has `c`. Replacing the whole folder gives the same.

### For the owner to decide
These aren't counted as bugs, but could hurt.
- **A backup that's taken while planners write can be useless, with no warning.** NOTES.md says to copy the whole folder, but not to stop work first. With two planners linking among 100,000 movements, 35 of 416 copies by `cp -r` seemed to succeed, yet `check` and `export` found them damaged.
- **A backup made of hard links changes with the store.** After `cp -al plan snap`, `order plan remove a` took `a` from `snap` too.
- **One flipped bit in the manifest puts every record out of reach.** It's rightly reported, but `export` then refuses, though all the pages are sound, and nothing can salvage them.
- **One planner's leftover journal may stop the others from writing.** Finishing it needs permission to write the journal itself, which a colleague lacks at 644. With that denial injected by `strace`, `add` and `init` exited with 3 and said to run it again. Try this with two real accounts.
- **A file whose lines end in a bare CR, and that begins with a comment, loads nothing.** It says `added 0 movements` and exits with 0, even under `--strict`.
- **Names that look the same can differ.** `remove Zürich`, with the dots as a separate character, prints `not there: Zürich` and exits with 0, and the movement stays.
- **The format 1 build calls a sound, newer store damaged,** which invites a needless restore. After a removal, 4a7e63e exits with 3 and says `the last page is cut short`. NOTES.md has earlier builds say that it isn't a store, as the format 2 build does.
