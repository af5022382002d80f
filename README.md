# Stored Order of Events
`order` keeps train movements on disk, in an order that respects every "this comes before that" constraint. When a new constraint points backward, it searches only between the two positions, and the affected movements trade places. A constraint that would close a loop is refused, and the loop is shown. Constraints and movements can be taken back, which moves nothing else. Two movements can also trade places by hand, if that breaks no constraint.

Build it with `stet build -o tmp/order`, and put that on your PATH. A store is a folder, here `plan`.

    $ order plan init
    $ order plan add freight local express
    1 freight
    2 local
    3 express
    $ order plan link express freight
    added: express -> freight
    moved from 3 to 1: express
    moved from 1 to 3: freight
    $ printf 'add night mail\nlink freight -> night mail\n' | order plan load
    added 1 movement, 1 constraint; refused 0
    $ order plan link "night mail" express
    refused: night mail -> express would close the loop night mail -> express -> freight -> night mail
    $ order plan forces express "night mail"
    yes: express -> freight -> night mail
    $ order plan scan
    1 express
    2 local
    3 freight
    4 night mail
    $ order plan prefer "night mail" local
    refused: trading night mail and local would break freight -> night mail
    $ order plan prefer local express
    moved from 2 to 1: local
    moved from 1 to 2: express
    $ order plan remove freight
    removed: express -> freight
    removed: freight -> night mail
    removed from 3: freight

| `order STORE …` | What it does |
|-|-|
| `init` | Creates an empty store |
| `add NAME...` | Adds movements at the end of the order |
| `link FIRST SECOND` | Requires FIRST to come before SECOND, and lists what moved |
| `prefer FIRST SECOND` | Has the two trade positions, unless FIRST is already ahead. It's refused if that would break a constraint. It isn't remembered, so a later `link` may undo it |
| `unlink FIRST SECOND` | Removes that constraint, and shows a chain if FIRST still forces SECOND |
| `remove NAME...` | Removes movements with their constraints, and leaves their positions empty for good |
| `load [--strict]` | Applies the `add NAME`, `link FIRST -> SECOND`, `unlink FIRST -> SECOND` and `remove NAME` lines on standard input, in order and as one change. With `--strict`, it saves nothing if a link is refused |
| `scan [--from N] [--to N]` | Lists the order, or a stretch of it |
| `position NAME` | Shows where a movement is |
| `forces FIRST SECOND` | Says whether FIRST has to come before SECOND, and by what chain |
| `why FIRST SECOND` | Shows the loop for which that link is refused, or says that it's allowed |
| `links NAME` | Lists the constraints that name a movement, by FIRST's position and then SECOND's |
| `export` | Lists every movement and constraint, as input for `load` |
| `check` | Verifies every page, position and constraint |

It exits with 0 for done or yes, 1 for refused or no, 2 for a mistake in the request, and 3 for damage or a failing disk. Removing what isn't there counts as done. There's nothing to repair after a kill, and any command is safe to repeat, except a `load` that mixes removals with additions (see NOTES.md).

## How it's stored
The file `pages` has checksummed pages of 4 KB, which are read as they're needed. It ends with a manifest, which lists every page's checksum. A change is first saved in the file `journal`, and then written in place. From the bottom up, the layers in src/ are journal, manifest and pager, areas, names and records, constraints, and commands. The algorithm is in ordering, search and renumber, which use no files. The model and src/proofs/ are only for proofs.

A removed record is marked where it lies. So removing a movement with a few constraints is as quick as a `link`, even if it's linked to a busy junction. The space isn't reused, and searches still step over removed links: a `load` that links and unlinks one pair 20,000 times takes 5 s. Loading an `export` into a new store gives a compact copy, with no gaps. Earlier builds refuse a store once something has been removed from it.

Page 0 counts `prefer`'s trades, so that a journal from before one is known to be older. That needs no new format: earlier builds still open the store and keep the count, but don't look at it.

A `link` that moves little takes a few milliseconds, even among a million movements, and so does a `prefer`, however far apart its two are. There, about half of that goes on the manifest, which has 8 bytes for each page, and is read and written whole. Loading 15,000 constraints on 5,000 shuffled movements takes 0.3 s. A load's time mostly follows how much has to move, so nine times as many of both take 44 s, while a million that are already in order take 1.3 s. A command holds the pages that it touches in memory, and needs about four times their size to commit them.

A search that comes to a busy junction tries the positions in its stretch, if that's much quicker than following all of the junction's links. So 100,000 arrivals that each move past a junction with 100,000 departures load in half a second. These loads can still be slow, though little or nothing moves:
- **Links whose two movements are both busy.** Looking for a repeat, or for a link to remove, walks the shorter of their lists. Linking each of 2,000 arrivals to each of 2,000 departures takes three minutes, and so does loading that store's export.
- **Searches that come to a busy junction in a stretch that's long, or has many links of its own.** Each can cost as much as all of the junction's links. Moving 10,000 arrivals past two linked junctions, with 10,000 departures each, takes 2 s, and twice as many of both take 12 s.
- **Refusals.** Each searches its stretch until it finds the loop. Refusing a link back to a junction from each of its 10,000 departures takes 2.5 s.
- **Many removed links** in the lists that are walked, as above.

Until a writer clears a leftover journal away, every command compares it with each page's checksum. That takes 30 ms among a million movements.

## What's proved
A store is *sound* if every movement has its own position, and the order respects every stored constraint. Also, no constraint is stored twice or names a removed movement, and each movement's record lists exactly its own constraints (src/model.stet). A constraint that was removed doesn't count as stored.

These are proved of the operations on a sound store's records:
- A new store is sound, and every change keeps it sound. Only adding, trading and removing write a record, and if one of them fails halfway, nothing is committed.
- Adding a movement moves no other, and loses no constraint.
- A constraint is refused exactly when it would close a loop, and the rest of the loop that's found is made of stored constraints. A refused or repeated constraint changes no record.
- An accepted constraint is stored the right way round, and no other is lost. Movements outside the stretch between its two keep their positions, and aren't searched from.
- Apart from a new constraint's own two, a movement that has no constraints keeps its position. That's proved of the moves that are planned. That those are the moves made is only tested.
- `prefer` has its two movements trade positions exactly when the first is behind, and the trade would break no stored constraint. Otherwise it changes no record. It moves no other movement, and adds or removes no constraint. The constraint that's found for a refusal is stored, and the trade would break it.
- Removing a constraint takes away just that one, and finds it exactly when it's stored. Removing a movement takes away just that movement and the constraints that name it. Neither adds a constraint or moves anything.
- An empty position is never filled.
- One movement is found to force another exactly when a chain of stored constraints leads to it, and the chain that's found is real.
- The constraints that are found for one movement, to list or to export, are exactly its stored ones.

Those proofs start once a request has been read and its names looked up, and stop before the reply is worded. They assume that records read back as they were written. They say what an operation does if it succeeds, and not that it will succeed.

These are proved of how a change is committed:
- The journal that's saved holds exactly the changed pages and a manifest with their checksums, and decodes to the same. The pages in a journal that a crash left behind count as changed.
- A writer only takes over a leftover journal once it has read every page that the journal lists but lacks, and found the listed checksum. A journal in format 1 lists none.
- A commit only writes what's in its journal, and only after that has been saved.
- A commit only succeeds, or removes its journal, once every changed page and then the manifest have been written and synced. With no changed pages, it may just succeed.
- A command that can change the store only succeeds if its commit did. A question never commits, and nor does a strict `load` that reports a refusal.
- A command that can change the store only answers after a check that the store hasn't been replaced, even if it changed nothing or was refused. That the check notices a replacement is only tested.

Those proofs are about which calls are made to the disk, and in what order. That a store survives a crash is only tested.

## What's only tested
- That records read back as they were written, across pages and from one command to the next. This is what joins the two groups of proofs.
- That arguments and `load`'s lines are read correctly, that each leads to the right operation and no other, and that the exit code is right.
- That names lead to the right movements, that a new movement is added and goes last, and that the replies name the right movements and a shortest chain. The store is compared with a plain list of constraints after each change, on up to 600 movements, and the built program with another model, on 10,000.
- The order of listings, the counts in replies, that `scan` and `export` cover every remaining movement, that a removed name is unknown until it's added again, and that loading an export gives the same store. Removals are compared with the plain list on 8 names, and in the built program on 100,000 movements.
- That `prefer` rejects a name that's unknown or given twice, lists the right moves, shows the first constraint that's in the way, and leaves the very chains that `forces` and `why` show as they were. It's compared with the plain list on 8 names, and run in the built program on 100,000 movements.
- That a journal from before a trade is reported as older. That the previous build opens a store after a trade, and keeps the count, was tried by hand.
- That the first removal puts a store in format 3. That the previous build then refuses it was tried by hand.
- That a change is all there or not at all after a kill, a power cut or a disk failure, and that a confirmed one is kept. These are simulated at each file operation, also for a writer that's finishing a leftover journal as it makes its own change. The built program is killed as it commits, too.
- That commands which run at the same time act as if they took turns, and that a stream of questions doesn't keep a change out.
- That a folder which is put in a store's place isn't harmed by a command that's still running. That a writer whose `pages` or folder is replaced as it waits, or whose folder is replaced as it commits, exits with 3 and gives no answer.
- That a backup's `pages` and a later journal that doesn't fit them are left as they were, also if the backup was copied in mid-commit or either is in format 1.
- That following the advice after a failed commit gives the store of a single run, and that the message about lost output says what was saved. Both are tried on drawn commands.
- That loads around a busy junction are quick and give the right positions, in twelve shapes, and that the quicker search finds the junction's neighbors in the same order.
- That a leftover journal is found, that the manifest reads back, that a file which is cut short or emptied is reported as damage, and that a store from before the manifest is read and upgraded.

## What's checked as it runs
Whenever a page, the manifest or the journal is read from the disk, its checksum is checked. A page also has to be the copy that the manifest lists, and a journal mustn't be older than the manifest or the first page, so an older copy of either is reported as damage. So is a backup's `pages` beside a later journal that doesn't fit it, though for a journal in format 1 that's only noticed if the records then disagree. If the manifest is put back too, along with every page that a command reads, that's a restored backup, and the command answers from it. An older journal can pass for one too, if a crash has spoiled both the manifest and the first page.
