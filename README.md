# Stored Order of Events
`order` keeps train movements on disk, in an order that respects every "this comes before that" constraint. When a new constraint points backward, it searches only between the two positions, and the affected movements trade places. A constraint that would close a loop is refused, and the loop is shown.

Build it with `stet build -o tmp/order`, and put that on your PATH. A store is a folder, here `plan`.

    $ order plan init
    $ order plan add freight local express
    1 freight
    2 local
    3 express
    $ order plan link express freight
    added: express -> freight
    moved from 3 to 1: express
    moved from 1 to 3: freight
    $ printf 'add night mail\nlink freight -> night mail\n' | order plan load
    added 1 movement, 1 constraint; refused 0
    $ order plan link "night mail" express
    refused: night mail -> express would close the loop night mail -> express -> freight -> night mail
    $ order plan forces express "night mail"
    yes: express -> freight -> night mail
    $ order plan scan
    1 express
    2 local
    3 freight
    4 night mail

| `order STORE …` | What it does |
|-|-|
| `init` | Creates an empty store |
| `add NAME...` | Adds movements at the end of the order |
| `link FIRST SECOND` | Requires FIRST to come before SECOND, and lists what moved |
| `load` | Applies the `add NAME` and `link FIRST -> SECOND` lines on standard input, as one change |
| `scan [--from N] [--to N]` | Lists the order, or a stretch of it |
| `position NAME` | Shows where a movement is |
| `forces FIRST SECOND` | Says whether FIRST has to come before SECOND, and by what chain |
| `why FIRST SECOND` | Shows the loop for which that link is refused, or says that it's allowed |
| `check` | Verifies every page, position and constraint |

It exits with 0 for done or yes, 1 for refused or no, 2 for a mistake in the request, and 3 for damage or a failing disk. Any command is safe to repeat, and there's nothing to repair after a kill.

## How it's stored
The file `pages` has checksummed pages of 4 KB, which are read as they're needed. It ends with a manifest, which lists every page's checksum. A change is first saved in the file `journal`, and then written in place. From the bottom up, the layers in src/ are journal, manifest and pager, areas, names and records, constraints, and commands. The algorithm is in ordering, search and renumber, which use no files.

A `link` that moves little takes a few milliseconds, even among a million movements. Loading 15,000 constraints on 5,000 shuffled movements takes 0.3 s. A load's time follows how much has to move, so nine times as many of both take 44 s, while a million that are already in order take 1.3 s. A command holds the pages that it touches in memory, and needs about four times their size to commit them.

## What's proved
These are proved of the algorithm, for any valid order, provided that the pages report each movement's links correctly:
- The moves for an accepted constraint leave every movement its own position, and respect that constraint and all the others.
- Movements outside the stretch keep their positions, and the search never asks for their links.
- A constraint is refused exactly when it would close a loop, and the rest of that loop is made of existing constraints.
- One movement is found to force another exactly when a chain of constraints leads to it, and the chain that's found is real.

Of the files, it's proved that a page is only written after a journal has been saved, that the journal is only removed after the pages are synced, that a command which can change the store only succeeds if its commit did, and that a question never commits.

## What's only tested
- That the pages hold the right records, that the moves are written to them, and that the replies name the right movements and a shortest chain. The store is compared with a plain list of constraints.
- That a change is all there or not at all after a kill, a power cut or a disk failure, and that a confirmed one is kept. These are simulated at each file operation, and the built program is also killed as it commits.
- That commands which run at the same time act as if they took turns.

## What's checked as it runs
Whenever a page, the manifest or the journal is read from the disk, its checksum is checked. A page also has to be the copy that the manifest lists, and a journal mustn't be older than the manifest, so an older copy of either is reported as damage. If the manifest is put back too, along with every page that a command reads, that's a restored backup, and the command answers from it.
