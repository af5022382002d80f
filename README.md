# Stored Order of Events
`order` is a command for railway timetable planners. They enter train movements, and constraints which say that one movement has to come before another. It keeps the movements on disk, in an order that respects every constraint, and several planners can use it at once.

When a new constraint points backward, it reorders only the affected movements between the two. A constraint that would close a loop is refused, and the loop is shown.

## Using it
Build it with `stet build -o tmp/order`, and put it on your PATH with `export PATH="$PWD/tmp:$PATH"`. A store is a folder. This example makes one called `plan` in the current folder.

    $ order plan init
    $ order plan add freight local express
    1 freight
    2 local
    3 express
    $ order plan link express freight
    added: express -> freight
    moved from 3 to 1: express
    moved from 1 to 3: freight
    $ printf 'add night mail\nlink freight -> night mail\n' | order plan load
    added 1 movement, 1 constraint; refused 0
    $ order plan link "night mail" express
    refused: night mail -> express would close the loop night mail -> express -> freight -> night mail
    $ order plan forces express "night mail"
    yes: express -> freight -> night mail
    $ order plan scan
    1 express
    2 local
    3 freight
    4 night mail
    $ order plan prefer "night mail" local
    refused: trading night mail and local would break freight -> night mail
    $ order plan prefer local express
    moved from 2 to 1: local
    moved from 1 to 2: express
    $ order plan remove freight
    removed: express -> freight
    removed: freight -> night mail
    removed from 3: freight

| `order STORE …` | What it does |
|-|-|
| `init` | Creates an empty store, unless there's one already |
| `add NAME...` | Adds movements at the end of the order |
| `link FIRST SECOND` | Requires FIRST to come before SECOND, and lists what moved |
| `prefer FIRST SECOND` | Has the two trade positions, unless FIRST is already ahead. It's refused if that would break a constraint. It isn't remembered, so a later `link` may undo it |
| `unlink FIRST SECOND` | Removes that constraint, and shows a chain if FIRST still forces SECOND |
| `remove NAME...` | Removes movements with their constraints, and leaves their positions empty for good |
| `load [--strict]` | Applies the `add NAME`, `link FIRST -> SECOND`, `unlink FIRST -> SECOND` and `remove NAME` lines on standard input, in order and as one change. With `--strict`, it saves nothing if a link is refused |
| `scan [--from N] [--to N]` | Lists the order, or a stretch of it |
| `position NAME` | Shows where a movement is |
| `forces FIRST SECOND` | Says whether FIRST has to come before SECOND, and by what chain |
| `why FIRST SECOND` | Shows the loop for which today's constraints refuse that link, or says that it's allowed |
| `links NAME` | Lists the constraints that name a movement, by FIRST's position and then SECOND's |
| `export` | Lists every movement and constraint, as input for `load` |
| `check` | Verifies every page, position and constraint |

It exits with 0 for done or yes, 1 for refused or no, 2 for a mistake in the request, and 3 for damage or a failing disk. Adding what's already there, or removing what isn't, counts as done. There's nothing to repair after a kill, and any command is safe to repeat, except a `load` that mixes removals with additions. Look at the store before you repeat one of those. NOTES.md has the finer rules.

### Input for `load`
Lines end in LF or CRLF. Blank lines are skipped, and so are comments, which begin with `#`. A comment needs its own line, since a `#` after a name is part of that name. Input that's cut short is loaded as it stands, even if it ends in the middle of a name.

A plain `load` goes on past a refused link, and gives the positions that single commands would. If a line is malformed, or links a movement that's unknown at that line, nothing is saved.

### Backups
Back up a store with `order plan export > backup.txt`, or copy the whole folder while nothing writes to it. A copy that's made during a write may be damaged, and one that's made of hard links changes with the store. To restore, load the export into a new store, or replace the whole folder with the copy.

A file named `journal` that's left after a crash is part of the store, so never delete it. The next command that saves clears it away. It gets the permissions of any new file, so keep a store private by its folder's permissions.

## Speed
A `link` that moves little takes a few milliseconds, even among a million movements. So does a `prefer`, however far apart its two are, or removing a movement that has a few constraints. A command holds the pages that it touches in memory, and needs about four times their size to commit them. While a journal is left over, every command takes about 30 ms among a million movements.

A load's time mostly follows how much has to move. Loading 15,000 constraints on 5,000 shuffled movements takes 0.3 s, and nine times as many of both take 44 s, while a million that are already in order take 1.3 s. Moving 100,000 arrivals past a junction with 100,000 departures takes half a second. These loads can be slow, though little or nothing moves:
- **Links whose two movements are both busy.** Looking for a repeat, or for a link to remove, walks the shorter of their lists. Linking each of 2,000 arrivals to each of 2,000 departures takes three minutes, and so does loading that store's export.
- **Searches that come to a busy junction in a stretch that's long, or has many links of its own.** Each can cost as much as all of the junction's links. Moving 10,000 arrivals past two linked junctions, with 10,000 departures each, takes 2 s, and twice as many of both take 12 s.
- **Refusals.** Each searches its stretch until it finds the loop. Refusing a link back to a junction from each of its 10,000 departures takes 2.5 s.
- **Many removed links.** Searches still step over them, so linking and unlinking one pair 20,000 times takes 5 s. Loading an `export` into a new store gives a compact copy, without them or any empty positions.

## How it's stored
The file `pages` has checksummed pages of 4 KB, which are read as they're needed. Page 0 is a header, and the others hold the order, the names, and a record for each movement and constraint. The file ends with a manifest, which lists every page's checksum. A change is first saved in the file `journal`, and then written in place. A removed record is marked where it lies, and its space isn't reused.

There are three formats, all of which can be opened. Format 1 has no manifest, format 2 is that of a new store, and format 3 may have removed records.

## Finding your way in the code
From the top down, these are the parts of src/:

| Modules | What they do |
|-|-|
| main, batch, commands | Read a request, run it as one transaction, and word the reply |
| recovery, audit | Open a store, decide whether a leftover journal belongs in it, and check its records |
| constraints | Adds, removes and explains constraints, and has movements trade positions |
| ordering, search, renumber, graph | Decide what a new constraint moves, without using any file |
| shortcut | Spares a search from following all of a busy junction's links |
| records, names, areas | Keep linked records and names in arrays that grow across pages |
| pager, commit, locks | Cache the pages, commit the changed ones, and have commands take turns |
| format/, damage | Say what the files hold, and how their checksums are made |
| model, proofs/ | Say what a sound store is, only for the proofs |

A module's tests are beside it. Those in src/scenes/ run whole commands on a simulated machine, and the scripts in test/ run the built program. To check everything, run `stet prove --thorough` and `stet test --thorough --scripts`.

## What's proved
A store is *sound* if every movement has its own position, and the order respects every stored constraint. Also, no constraint is stored twice or names a removed movement, and each movement's record lists exactly its own constraints (src/model.stet). A constraint that was removed doesn't count as stored.

These are proved of the operations on a sound store's records:
- A new store is sound, and every change keeps it sound. Only adding, trading and removing write a record, and if one of them fails halfway, nothing is committed.
- Adding a movement moves no other, and loses no constraint.
- A constraint is refused exactly when it would close a loop, and the rest of the loop that's found is made of stored constraints. A refused or repeated constraint changes no record.
- An accepted constraint is stored the right way round, and no other is lost. Movements outside the stretch between its two keep their positions, and aren't searched from.
- Apart from a new constraint's own two, a movement that has no constraints keeps its position. That's proved of the moves that are planned. That those are the moves made is only tested.
- `prefer` has its two movements trade positions exactly when the first is behind, and the trade would break no stored constraint. Otherwise it changes no record. It moves no other movement, and adds or removes no constraint. The constraint that's found for a refusal is stored, and the trade would break it.
- Removing a constraint takes away just that one, and finds it exactly when it's stored. Removing a movement takes away just that movement and the constraints that name it. Neither adds a constraint or moves anything.
- An empty position is never filled.
- One movement is found to force another exactly when a chain of stored constraints leads to it, and the chain that's found is real.
- The constraints that are found for one movement, to list or to export, are exactly its stored ones.

Those proofs start once a request has been read and its names looked up, and stop before the reply is worded. They assume that records read back as they were written. They say what an operation does if it succeeds, and not that it will succeed.

These are proved of how a change is committed:
- The journal that's saved holds exactly the changed pages and a manifest with their checksums, and decodes to the same. The pages in a journal that a crash left behind count as changed.
- A writer only takes over a leftover journal once it has read every page that the journal lists but lacks, and found the listed checksum. A journal in format 1 lists none.
- A commit only writes what's in its journal, and only after that has been saved.
- A commit only succeeds, or removes its journal, once every changed page and then the manifest have been written and synced. With no changed pages, it may just succeed.
- A command that can change the store only succeeds if its commit did. A question never commits, and nor does a strict `load` that reports a refusal.
- A command that can change the store only answers after a check that the store hasn't been replaced, even if it changed nothing or was refused. That the check notices a replacement is only tested.

Those proofs are about which calls are made to the disk, and in what order. That a store survives a crash is only tested.

## What's only tested
**Requests and replies.** Tests check that arguments and `load`'s lines lead to the right operations on the right movements, and that a mistaken request is rejected. They check that a new movement goes last, and that a removed name is unknown until it's added again. They also cover all that a planner sees: the exit codes, names, counts and moves, that listings are whole and in order, that a chain is a shortest one, and that a refused `prefer` shows the first constraint in its way. A trade leaves the chains that are shown as they were, and loading an export gives the same store.

**Records on the disk.** That records read back as they were written, across pages and from one command to the next, is what joins the two groups of proofs. The store is compared with a plain list of constraints after each change, on up to 600 movements for links, and on 8 for removals and trades. The built program is compared with another model on 10,000 movements, and runs removals and trades on 100,000.

**Crashes and failures.** A kill, a power cut and a disk failure are simulated at each file operation, also on top of a leftover journal, and the built program is killed as it commits. A change has to be all there or not at all, and a confirmed one has to be kept. On generated commands, following the advice after a failed commit has to give the store of a single run, and the message about lost output has to say what was saved.

**Several planners.** Tests check that commands which run at the same time act as if they took turns, and that a stream of questions doesn't keep a change out.

**Damage and restores.** Tests check that a file which is altered, cut short or out of date is reported, and that a backup's `pages` and a later journal that doesn't fit them are both left as they were. A folder that's put in a store's place mustn't be harmed by a command that's still running. A writer has to exit with 3 and give no answer if its `pages` or folder is replaced as it waits, or its folder as it commits.

**Formats.** Tests check that a store in format 1 is read and upgraded, and that the first removal puts a store in format 3. Older builds were only tried by hand: the last one without `remove` refuses format 3, and the last one without `prefer` opens a store after a trade, and keeps its count of trades.

**Busy junctions.** Loads around one are timed and their positions checked, in twelve shapes. Another test checks that the shortcut finds a junction's neighbors in the usual order.

## What's checked as it runs
Whenever a page, the manifest or the journal is read from the disk, its checksum is checked. A page also has to be the copy that the manifest lists. A leftover journal mustn't be older than the manifest or the header, and has to fit the pages that it lacks, though for a journal in format 1 a misfit is only noticed if the records then disagree. Anything that fails these checks is reported as damage. NOTES.md says when older files pass for a restored backup instead.
