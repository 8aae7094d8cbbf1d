# Linked edge records

`edges` is a command that stores relationships, such as who knows whom, and lets you follow them
without searching an index. It keeps them in a folder of files, and a change that it has answered
survives a kill or a power cut.

## A first example

Build the command with `stet build -o tmp/edges`, and put that file on your PATH. Then make a store
in the folder `db`, and load three edges. `--create` adds a node for each name that's new.

    $ edges db init
    $ edges db batch <<EOF
    > add-edge ann knows bob --create
    > add-edge ann likes cy --create
    > add-edge bob knows cy --create
    > EOF
    1
    2
    3

Those are the new edges' numbers. Now ask whom Ann knows, and then follow that edge on to Bob.

    $ edges db neighbors ann --type knows
    out knows node bob edge 1
    visited 3 records: node 1, edge 2, edge 1
    $ edges db neighbors bob
    in knows node ann edge 1
    out knows node cy edge 3
    visited 3 records: node 2, edge 3, edge 1

Each line gives an edge's direction, its type, the node at its far end and its number. The last line
lists the records that were read to find them.

## The words that this page uses

- A *store* is a folder that holds one graph.
- A *node* is one thing in the graph. It has a number, and may have a name.
- An *edge* leads from a source node to a target node. It has a number and a *type*, such as `knows`.
  A *loop* is an edge from a node to itself.
- An *edge end* is where an edge meets a node. Each edge has an outgoing end at its source and an
  incoming end at its target, so a loop gives its node two.
- A *record* is 32 bytes of a *record file*, and holds a node, an edge or some other part of the graph.
- A *chain* is a linked list of edge ends at one node. A new node is *mixed*, which means that all of
  its ends are on one chain.
- A node is *crowded* once it has 50 edge ends, unless you choose another number. It's then
  *regrouped*: it gets a *group* for each type, with one chain for each direction.
- A *batch* is one run of `edges` that takes many commands, one from each line of its input.
- A *turn* is the time for which a command has the store. *Readers*, which only ask questions, can
  share a turn. A *writer* has its turn alone.
- The *journal* is the file that each change is saved in first. A *commit* is one entry in it, which
  holds a change or one step of a regrouping.
- The *receipt* is a small file that says how much of the journal has been *synced*, or made safe on
  the disk.

## Commands

| `edges STORE …` | What it does |
|-|-|
| `init [--crowded-at N] [--step-size N]` | Makes a store in the folder STORE. By default a node is regrouped at 50 edge ends, 16 in each step. |
| `add-node [NAME]` | Adds a node, and prints its number. |
| `name-node NODE NAME` | Names or renames a node. Its old name becomes free. |
| `delete-node NODE` | Deletes a node and its edges, and frees its name. |
| `add-edge SOURCE TYPE TARGET [--create]` | Adds an edge, and prints its number. A type is any one word. `--create` first adds a node for each name that no node has, in the same change. |
| `retype-edge EDGE TYPE` | Gives an edge another type, in one change, and prints the edge as it now is. It keeps its number, its source and its target. |
| `delete-edge EDGE` | Deletes an edge. |
| `nodes` | Lists each node's number, and its name if it has one. |
| `neighbors NODE [--type TYPE] [--direction out\|in]` | Lists the node's edges and their far nodes, and then the records visited. |
| `counts NODE` | Prints the node's stored counts, and whether it's `mixed`, `regrouping` or `regrouped`. |
| `check` | Checks every record, link, count and name. |
| `batch` | Runs a command from each line of standard input. Use this for bulk loads. |

A change is on disk before its answer is printed. The number of a deleted node or edge is used again,
so don't keep a number after deleting what it stood for.

Wherever a command takes a node, it takes a name or a number. A name is one word of printable text,
of at most 255 bytes. It can't start with `-` or `+`, or be all digits. Names are compared byte for
byte, and no two nodes share one. An answer shows a node by its name if it has one. The `visited`
line has only numbers, and leaves out what was read for a name.

    $ edges db name-node bob rob
    node 2 is rob
    $ edges db retype-edge 1 likes
    edge 1 is ann likes rob
    $ edges db delete-node cy
    deleted node cy and 2 edges

| Exit code | Meaning |
|-|-|
| 1 | Refused, as for a node that doesn't exist or a name that's taken. That command changed nothing. |
| 2 | A mistake in the command, or a batch's last line has no newline. |
| 3 | A file couldn't be read or written, or was replaced while in use. A change that wasn't answered is made whole or not at all. |
| 4 | The store is damaged. |
| 5 | All the work was done, but its answer couldn't be printed. |

## Crowded nodes

In the first example, asking whom Ann knows also read edge 2, which has another type. That would be
slow at a node with many edges, so a crowded node is regrouped. This store does that at just four
edge ends, and the same question then reads no edge of the other type.

    $ edges small init --crowded-at 4
    $ edges small add-edge ann knows bob --create
    1
    $ edges small add-edge bob likes ann
    2
    $ edges small add-edge ann likes ann
    3
    $ edges small counts ann
    node ann: 2 out, 2 in, regrouped
    $ edges small neighbors ann --type knows
    out knows node bob edge 1
    visited 3 records: node 1, group 2, edge 1

## Batches, and sharing a store

Each line of a batch has to end with a newline. A last line without one may have been cut off, so it
isn't run: the batch saves and answers the lines before it, and exits with 2. If that line has only
blanks, it's skipped.

Several commands can use a store at once. They take turns in the order that they came. A batch lets
go of the store whenever it waits, for input or for its answers to be read. So commands on the same
store can feed it, as in this pipeline, or read from it:

    for n in 1 2 3; do
      edges db neighbors $n --direction out | awk '/^out/ {print "delete-edge", $6}'
    done | edges db batch

Another command's change may come between two lines, but never within one, and the later line sees
all of it. If that command was killed, the batch recovers the store first. If a backup is restored
while a batch waits, the batch goes on with the restored store. If the store is damaged meanwhile,
the batch's next line finds it just as a new command would.

A bulk load keeps others waiting for half a second at a time, and then waits for those who have
queued. It loses its place sooner if it stays away for a few milliseconds.

## Backups

To make a backup, copy the folder whole. Hold the store's lock for that, and to restore one, so that
no command is at work meanwhile. The first command below makes a backup, which replaces the last one
only once it's complete. The second restores it. Run `check` after that.

    flock db sh -c 'rm -rf backup.new && cp -r db/. backup.new && rm -rf backup && mv backup.new backup'
    flock db cp backup/* db
    edges db check

A store from before nodes had names still opens, and its nodes can be named. Restoring a backup brings
back just the names that it had. The older program can't open a store that this one has made or given
a name, and calls it damaged.

## Limits

These limits are about damage and restores.

- A disk that garbles the block it's writing when the power fails can spoil older records that share
  a page with a changed one. They're reported as damaged, but can't be restored.
- A whole record that's stale, or from another file, passes its checksum. A command can then give a
  wrong answer and exit with 0, or miss a name. That's the reason to run `check` after a restore.
- After a restore that stopped partway, `delete-node` can crash with exit 101, and `check` can pass a
  stale `edges` file. Run the restore again.
- A batch tells that a file was overwritten by its change time. So it misses a bit that rots on the
  disk, and, where those times are coarse, a write within the same tick as the one before it. It then
  goes on from its cache, but its `check` reads the files again and reports the damage.
- If `receipt` is lost and the journal is damaged as well, answered changes are dropped without a word.

These are about waiting and speed.

- Commands queue for the store on the file `nodes`, and `flock` doesn't queue. So overlapping readers
  can keep `flock` out, and commands lose their order if that file is replaced while they wait. A
  command that's suspended while it waits holds up those behind it.
- `check` took about 25 s on 10 million edges, and writers wait for it.
- Beside a loop of slow commands, such as `check` on a large store, a bulk load gets just half a
  second after each one.
- A command that has waited 10 s may advise ending the run that has the lock, though nothing is wrong.
- A node with thousands of types is slow, since finding a type there walks its groups.
- The hash of a name isn't secret, so names that were crafted to collide would be slow to find.

These are about what you type.

- The last of a repeated option wins. `-h` as a type prints the help and exits with 0.
- Two names that look alike may differ by an invisible character.
- The path `db/.`, and a record file that links outside the folder, exit with 3.

## Timings

These were measured on a 4-core Linux machine.

| Job | What it took |
|-|-|
| Loading 10 million edges among a million nodes | 25 s and 300 MB |
| `check` on 10 million edges | About 25 s |
| Changing the types of 2 million edges among 100,000 nodes | 9 s |
| Deleting a node with 2 million edges | 4 s and 1.2 GB |
| `counts NAME` among a million named nodes | 2 ms |
| A million `--create` lines among 100,000 names | 1.5 times as long as by number, or 2.8 times with names of about 255 bytes |
| Loading 10,000 types at one node | 5 s, and 81 s for 40,000 |
| Giving a batch one change at a time | Twice as long as it would with no receipt to sync. A bulk load hardly notices. |
| The pipeline above, over 2,000 nodes and 200,000 edges | 10 s, or 4 s with a file in between |
| Loading 2 million edges beside a loop of `counts` | 8 s in place of 7 s, and each question took under a second |
| Any command after a kill, or while a batch waits | Up to 0.3 s more, to replay the journal |
| Any command while a batch has stopped in the middle of a load | 5 ms more |

## How it works

The record files `nodes`, `edges`, `groups` and `types` hold 32-byte records, each with a checksum
(src/records.stet). Each edge's record is linked into a doubly linked chain at both of its ends. A
mixed node points to its one chain, and a regrouped node to its list of groups.

The files `names` and `buckets` are a hash table of the same records, which grows a few buckets at a
time (src/node_names.stet). A name takes a record for each 16 bytes, and any freed record will do. A
node stores its name's hash, so finding a name or showing one reads just one bucket.

Each change is one commit in `journal`, and so is each step of a regrouping. The record files are
brought up to date later, in a *checkpoint*, and only from a synced journal (src/store.stet). After a
crash, a reader replays the journal in memory, even into a half-regrouped node, and the next writer
repairs the files and finishes the steps. Before a change is answered, `receipt` is written and synced
too. So damage to what it vouches for is reported, and can't pass for an end that a crash tore.

A command's turn lasts while it holds the folder's lock. To wait for that it takes a ticket, which is
a lock on one byte of `nodes`, and goes after those with lower ones (src/turns.stet). A bulk load
takes a streak of turns without queueing again. It lets go between them, and the others go ahead if
it doesn't come straight back.

A batch that waits leaves its changes in the journal, where other commands replay them as they would
after a crash. To keep that short, it makes a checkpoint whenever it has waited ten times as long as
the last one took (src/pacing.stet). At its next turn it keeps its cache if every file has the size
and the change time that it left it with, and otherwise opens the store again (src/watch.stet). Its
first `check` after a wait reads the store and its journal afresh, as a new `check` does.

## What's proved, and what's tested

The proofs are about the real code, and mostly about the part that links the records. It's only tested
that a command reads your words rightly, does just what they ask, and prints the true answer.

### Proved

The proofs about the graph take the storage under it for granted (src/tables.stet). They assume that
each record and name reads back as it was last written, that looking up a name finds the node that
it's stored for, and that a new record never gets a number that's in use. They say nothing more about
a run once a read or a write has failed. Given that, these rules are proved:

- A new store is sound, and a sound one stays so at every commit, including each step of a
  regrouping. Sound means that every edge is on exactly one chain at each of its ends, that each
  chain can be reached from its node, that a group's chain has only its type and direction, and that
  every node's and group's counts are exact (src/soundness.stet).
- Adding a node or an edge adds just that one, and deleting an edge removes just that one. Deleting a
  node removes it and just the edges that touch it, in one commit, and says how many there were.
- Changing an edge's type is at most one commit. The edge gets that type and keeps its number, its
  source and its target. No other edge changes. Every node keeps its name and its counts, and stays
  mixed or regrouped as it was. If the edge has that type already, no record is written.
- Adding an edge regroups each node that it crowds, and no other. Regrouping loses, repeats and changes
  no edge. Once a writer has opened the store or finished a change, no node is left half regrouped.
- `neighbors` finds each edge end that's asked for once, with its type and far node, and no other,
  even at a half-regrouped node. At a regrouped node it reads only the edges that it lists, and so
  never one of another type.
- At every commit, each stored name belongs to a node that exists, and no two nodes share one. So a
  name leads to exactly the node that has it, if the lookup works as assumed. Naming a node changes no
  other name and no edge, and deleting one frees just its name. A new node has only the name that it's
  given.
- `--create` adds one edge between the nodes that were given. It adds no node but those, and renames
  none.
- A change, `neighbors` or `counts` is refused only if its node or edge doesn't exist, or another node
  has the name that it gives. None of them reports a sound store's links or counts as damaged.

These rules are proved without those assumptions:

- Every node, edge, group and piece of a name decodes from its 32 bytes to what was encoded, and so
  does what a journal entry holds.
- A change that's refused for a missing node or edge, or for a name, writes no record.
- `--create` commits nothing until it has added both its nodes and its edge.
- A change is answered only after all its writes have been committed, and the journal synced. A commit
  hands the journal its writes as one entry.
- A batch runs a line only if it ends with a newline. Splitting the input into lines is only tested.
- A writer saves a receipt each time it syncs new changes. A journal that has lost part of what its
  receipt vouches for isn't opened. That the receipt holds the right amount, and is read rightly, is
  only tested.
- Changes are written to the record files only after the journal has been synced, and the journal is
  emptied only after those files have been synced too. That no change is left out is only tested.

### Only tested

- The storage that the graph's proofs take for granted is only tested. That's the page cache, the free
  lists, and the hash table of names with its cache. The tests compare these with plain maps, and the
  whole graph with a plain list of edges. They also check that a freed name's room is used again.
- A whole command does the same by name as by number. It's proved only that a name is turned into its
  node's number.
- This page's examples print what they show, and its backup commands restore the latest backup.
- An old store opens and can be named, and a restore brings back just the backup's names.
- After a crash, the store opens as some commit left it, with every change that was answered. So
  surviving a kill rests on these tests, together with the proof that every commit is sound. They
  simulate kills, power cuts and failing disks, cut the journal short throughout a regrouping, and
  kill the real program.
- Damage is noticed, in a record or in the journal, and so is a file that's missing, the wrong length
  or replaced while in use. The kinds that aren't noticed are under Limits.
- Each entry that's handed to the journal is written there, and is read back.
- A node counts as crowded at the number that `init` was given, a regrouping's steps come to an end,
  no deletion or naming undoes a regrouping, and an empty group is freed.
- One type is never taken for another, or shown by another's name. The proofs know a type only by the
  number that's stored for it.
- Neighbors are listed in order, `nodes` lists every node, and `check` gives the right verdict.
- A batch that stops says truly how far it got.
- Commands and batches that run at the same time take turns, a line at a time and in the order that
  they came. Neither readers nor a waiting batch can keep a command out.
- Sharing a store doesn't cost too much. The tests time the pipeline above, and a load beside
  questions.
- A batch notices whatever was done to the store while it waited, and recovers it if need be. The
  tests harm each file in turn, and compare the batch's next line with a new command.

### Checked as it runs

The program checks each record's checksum when it reads it. When it walks a chain, it checks each
end's node and back link, and in a group its type and direction too. It checks that a name and its
node have the same hash when it reads either from the other, and that only a writer makes a change.
