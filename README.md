# Linked edge records

A graph store that keeps its data in files, and `edges`, the command that drives it. Each edge is a
32-byte record that's linked into a list at both of its ends, so following a node's edges needs no
index. When a node becomes crowded, its list is regrouped into a chain for each type and direction.

## Using it

Build it with `stet build -o tmp/edges`, and put that file on your PATH.

    $ edges db init --crowded-at 4
    $ edges db add-node
    1
    $ edges db add-node
    2
    $ edges db add-edge 1 knows 2
    1
    $ edges db add-edge 2 likes 1
    2
    $ edges db neighbors 1 --type knows
    out knows node 2 edge 1
    visited 3 records: node 1, edge 2, edge 1

A loop gives node 1 two more edge ends, which crowds it. The same question then skips the other type.

    $ edges db add-edge 1 likes 1
    3
    $ edges db counts 1
    node 1: 2 out, 2 in, regrouped
    $ edges db neighbors 1 --type knows
    out knows node 2 edge 1
    visited 3 records: node 1, group 2, edge 1
    $ printf 'delete-edge 3\ndelete-node 2\ncheck\n' | edges db batch
    deleted edge 3
    deleted node 2 and 2 edges
    ok: 1 node, 0 edges, 0 groups

A node can have a name, and wherever a command takes a node, it takes a name or a number.

    $ edges db add-edge ann knows bob --create
    1
    $ edges db name-node bob rob
    node 3 is rob
    $ edges db neighbors ann
    out knows node rob edge 1
    visited 2 records: node 2, edge 1
    $ edges db retype-edge 1 likes
    edge 1 is ann likes rob

| `edges STORE …` | What it does |
|-|-|
| `init [--crowded-at N] [--step-size N]` | Makes a store in the folder STORE. By default a node is regrouped at 50 edge ends, 16 in each step. |
| `add-node [NAME]` | Adds a node, and prints its number. |
| `name-node NODE NAME` | Names or renames a node. Its old name becomes free. |
| `delete-node NODE` | Deletes a node and its edges, and frees its name. |
| `add-edge SOURCE TYPE TARGET [--create]` | Adds an edge, and prints its number. A type is any one word. `--create` first adds a node for each name that no node has, in the same change. |
| `retype-edge EDGE TYPE` | Gives an edge another type, in one change, and prints the edge as it now is. It keeps its number, its source and its target. |
| `delete-edge EDGE` | Deletes an edge. |
| `nodes` | Lists each node's number, and its name if it has one. |
| `neighbors NODE [--type TYPE] [--direction out\|in]` | Lists the node's edges and their far nodes, and then the records visited. |
| `counts NODE` | Prints the node's stored counts, and whether it's `mixed`, `regrouping` or `regrouped`. |
| `check` | Checks every record, link, count and name. |
| `batch` | Runs a command from each line of standard input. Use this for bulk loads. |

A change is on disk before its answer is printed. The number of a deleted node or edge is used again.

A name is one word of printable text, of at most 255 bytes. It can't start with `-` or `+`, or be all
digits. Names are compared byte for byte, and no two nodes share one. An answer shows a node by its
name if it has one. The `visited` line has only numbers, and leaves out what was read for a name.

Each line of a batch has to end with a newline. A last line without one may have been cut off, so it
isn't run: the batch saves and answers the lines before it, and exits with 2. If that line has only
blanks, it's skipped.

A batch lets go of the store whenever it waits, for input or for its answers to be read. So commands
on the same store can feed it, or read from it:

    for n in 1 2 3; do
      edges db neighbors $n --direction out | awk '/^out/ {print "delete-edge", $6}'
    done | edges db batch

Another command's change may come between two lines, but never within one, and the later line sees
all of it. If that command was killed, the batch recovers the store first. If a backup is restored
while a batch waits, the batch goes on with the restored store. If the store is damaged meanwhile,
the batch's next line finds it just as a new command would.

| Exit code | Meaning |
|-|-|
| 1 | Refused, as for a node that doesn't exist or a name that's taken. That command changed nothing. |
| 2 | A mistake in the command, or a batch's last line has no newline. |
| 3 | A file couldn't be read or written, or was replaced while in use. A change that wasn't answered is made whole or not at all. |
| 4 | The store is damaged. |
| 5 | All the work was done, but its answer couldn't be printed. |

To make a backup, copy the folder whole. Hold the store's lock for that, and to restore one, so that
no command is at work meanwhile. The first command below makes a backup, which replaces the last one
only once it's complete. The second restores it. Run `check` after that.

    flock db sh -c 'rm -rf backup.new && cp -r db/. backup.new && rm -rf backup && mv backup.new backup'
    flock db cp backup/* db
    edges db check

A store from before nodes had names still opens, and its nodes can be named. Restoring a backup brings
back just the names that it had. The older program can't open a store that this one has made or given
a name, and calls it damaged.

## Limits

- A disk that garbles the block it's writing when the power fails can spoil older records that share
  a page with a changed one. They're reported as damaged, but can't be restored.
- A whole record that's stale, or from another file, passes its checksum. A command can then give a
  wrong answer and exit with 0, or miss a name. That's the reason to run `check` after a restore.
- A batch tells that a file was overwritten by its change time. So it misses a bit that rots on the
  disk, and, where those times are coarse, a write within the same tick as the one before it. It then
  goes on from its cache, but its `check` reads the files again and reports the damage.
- If `receipt` is lost and the journal is damaged as well, answered changes are dropped without a word.
- A node with thousands of types is slow, since finding a type there walks its groups. Loading 10,000
  types at one node took 5 s, and 40,000 took 81 s.
- The hash of a name isn't secret, so names that were crafted to collide would be slow to find.
- Commands queue for the store on the file `nodes`, and `flock` doesn't queue. So overlapping readers
  can keep `flock` out, and commands lose their order if that file is replaced while they wait. A
  command that's suspended while it waits holds up those behind it.
- After a kill, or while a batch waits, a command first replays the journal. That can add 0.3 s, even
  to `counts NAME`. A batch that waits often keeps the journal short, so the pipeline above costs far
  less. Over 2,000 nodes and 200,000 edges it took 10 s, and 4 s with a file in between.
- A bulk load keeps others waiting for half a second at a time, and then waits for those who have
  queued. Beside a loop of `counts`, a load of 2 million edges took 8 s in place of 7 s, and each
  question took under a second. Beside a loop of slow commands, such as `check` on a large store, a
  load gets just half a second after each one. A batch that has stopped in the middle of a load adds
  5 ms to a command.
- A batch's first `check` after a wait reads the store and its journal afresh, as a new `check` does.

## How it works

The files `nodes`, `edges`, `groups` and `types` hold 32-byte records, each with a checksum
(src/records.stet). A node starts with one doubly linked chain of all its edge ends. A regrouped node
has a list of groups, one for each type, and each group has an outgoing and an incoming chain.

The files `names` and `buckets` are a hash table of the same records, which grows a few buckets at a
time (src/node_names.stet). A name takes a record for each 16 bytes, and any freed record will do. A
node stores its name's hash, so finding a name or showing one reads just one bucket.

Each change is one entry in `journal`, and so is each step of a regrouping. The record files are
written only from a synced journal (src/store.stet). After a crash, a reader replays the journal in
memory, even into a half-regrouped node, and the next writer repairs the files and finishes the steps.
Before a change is answered, `receipt` records how much of the journal has been synced. So damage to
that much is reported, and can't pass for an end that a crash tore. That takes a second
sync, which a bulk load hardly notices, but a batch that's fed a line at a time runs at half the speed
that it would with one.

A command has the store while it holds the folder's lock. To wait for that it takes a ticket, which is
a lock on one byte of `nodes`, and goes after those with lower ones (src/turns.stet). A bulk load
takes a streak of turns without queueing again. It lets go between them, and the others go ahead if it
doesn't come straight back.

A batch that waits leaves its changes in the journal, where other commands replay them as they would
after a crash. To keep that short, it brings the record files up to date whenever it has waited ten
times as long as that last took. At its next turn it keeps its cache if every file has the size and
the change time that it left it with, and otherwise opens the store again.

On a 4-core Linux machine, a batch loaded 10 million edges among a million nodes in 25 s and 300 MB.
Another changed the types of 2 million edges among 100,000 nodes in 9 s.
Deleting a node is one transaction, which took 4 s and 1.2 GB for a node with 2 million edges.
With a million named nodes, `counts NAME` took 2 ms. A million `--create` lines among 100,000 names
took 1.5 times as long as the same graph by number, or 2.8 times if each name had about 255 bytes.

## What's proved, and what's tested

The proofs are about the real code, mostly the engine's. It's only tested that a command reads your
words rightly, asks the engine for just that, and prints the true answer. Below, a commit is one entry
in the journal, which holds a change or a step of a regrouping.

The proofs about the graph take the storage under it for granted (src/tables.stet). They assume that
each record and name reads back as it was last written, that looking up a name finds the node that
it's stored for, and that a new record never gets a number that's in use. They say nothing more about
a run once a read or a write has failed. Given that, these are proved:

- A new store is sound, and a sound one stays so at every commit, including each step of a
  regrouping. Sound means that every edge is on exactly one chain at each of its ends, that each
  chain can be reached from its node, that a group's chain has only its type and direction, and that
  every node's and group's counts are exact (src/soundness.stet).
- Adding a node or an edge adds just that one, and deleting an edge removes just that one. Deleting a
  node removes it and just the edges that touch it, in one commit, and says how many there were.
- Changing an edge's type is at most one commit. The edge gets that type and keeps its number, its
  source and its target. No other edge changes. Every node keeps its name and its counts, and stays
  mixed or regrouped as it was. If the edge has that type already, no record is written.
- Adding an edge regroups each node that it crowds, and no other. Regrouping loses, repeats and changes
  no edge. Once a writer has opened the store or finished a change, no node is left half regrouped.
- `neighbors` finds each edge end that's asked for once, with its type and far node, and no other,
  even at a half-regrouped node. At a regrouped node it reads only the edges that it lists, and so
  never one of another type.
- At every commit, each stored name belongs to a node that exists, and no two nodes share one. So a
  name leads to exactly the node that has it, if the lookup works as assumed. Naming a node changes no
  other name and no edge, and deleting one frees just its name. A new node has only the name that it's
  given.
- `--create` adds one edge between the nodes that were given. It adds no node but those, and renames
  none.
- A change, `neighbors` or `counts` is refused only if its node or edge doesn't exist, or another node
  has the name that it gives. None of them reports a sound store's links or counts as damaged.

These are proved without those assumptions:

- Every node, edge, group and piece of a name decodes from its 32 bytes to what was encoded, and so
  does what a journal entry holds.
- A change that's refused for a missing node or edge, or for a name, writes no record.
- `--create` commits nothing until it has added both its nodes and its edge.
- A change is answered only after all its writes have been committed, and the journal synced. A commit
  hands the journal its writes as one entry.
- A batch runs a line only if it ends with a newline. Splitting the input into lines is only tested.
- A writer saves a receipt each time it syncs new changes. A journal that has lost part of what its
  receipt vouches for isn't opened. That the receipt holds the right amount, and is read rightly, is
  only tested.
- Changes are written to the record files only after the journal has been synced, and the journal is
  emptied only after those files have been synced too. That no change is left out is only tested.

Only tested:

- The storage that the graph's proofs take for granted: the page cache, the free lists, and the hash
  table of names with its cache. The tests compare these with plain maps, and the whole graph with a
  plain list of edges. They also check that a freed name's room is used again.
- That a whole command does the same by name as by number. It's proved only that a name is turned into
  its node's number.
- That the commands above restore the latest backup.
- That an old store opens and can be named, and that a restore brings back just the backup's names.
- Recovery: that after a crash, the store opens as some commit left it, with every change that was
  answered. So "even after a kill" rests on these tests, together with the proof that every commit is
  sound. They simulate kills, power cuts and failing disks, cut the journal short throughout a
  regrouping, and kill the real program.
- That damage is noticed, in a record or in the journal, and so is a file that's missing, the wrong
  length or replaced while in use. The kinds that aren't noticed are under Limits.
- That each entry that's handed to the journal is written there, and is read back.
- That a node counts as crowded at the number that `init` was given, that a regrouping's steps come to
  an end, that no deletion or naming undoes a regrouping, and that an empty group is freed.
- That one type is never taken for another, or shown by another's name. The proofs know a type only
  by the number that's stored for it.
- The order of neighbors, the list that `nodes` prints, and the verdict of `check`.
- That a batch which stops says truly how far it got.
- That commands and batches which run at the same time take turns, a line at a time and in the
  order that they came, and that neither readers nor a waiting batch can keep a command out.
- What sharing a store costs. The tests time the pipeline above, and a load beside questions.
- That a batch notices whatever was done to the store while it waited, and recovers it if need be.
  The tests harm each file in turn, and compare the batch's next line with a new command.

Checked at run time: each record's checksum when it's read, each end's node, back link and, in a
group, type and direction when a chain is walked, that a name and its node have the same hash when
either is read from the other, and that only a writer makes a change.
