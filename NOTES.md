# Notes

## Open questions about the spec
None.

## Rules that must always hold
1. I can reach an edge from both of its ends or from neither, even after a kill or a power cut.
2. The edge counts that a node stores are exact.
3. Once a node is regrouped, asking for one type of edge never walks the edges of another.
4. Regrouping never loses, repeats or changes an edge, wherever it's interrupted.
5. A change that I was told about is never lost, and one that was refused changes nothing.
6. A damaged record is reported, and never given to me as an answer.
7. However commands and batches overlap, they act as if they had taken turns, a line at a time, and no answered change is lost.
8. A batch never runs a line that it didn't get whole.
9. A batch that's only waiting never locks me out of my store.
10. A name leads to exactly the node that has it, and no two nodes share one, even after a kill or when commands overlap.
11. An edge and the nodes created for it are added together or not at all.
12. A command does the same to the graph whether I give a node's name or its number.
13. Damage to the names never passes for a name that no node has.
14. Changing an edge's type keeps its number, its source and its target, and leaves every other edge's number, source, type and target as they were.
15. Changing an edge's type is one change. No other command finds the edge missing or takes its number, and after a kill it has its old type or its new one.
16. After a wait, a batch never goes on with a store that a new command would refuse to open, and never fails on one that a new command could use.
17. A batch's `check` gives the verdict that a new `check` would.
18. A writer that's waiting is never passed by a reader that started later.

Rules 1, 5, 6, 10, 13, 15, 16 and 18 hold within the limits that README.md gives.

## Other rules
- A node is crowded when it has 50 edge ends, or the number that its store was created with. A regrouped node stays regrouped, however few edges it has later.
- Deleting a node deletes its edges too, all in one change.
- A loop has two ends like any edge, so it's counted and listed once as outgoing and once as incoming.
- Numbers are used again: the next addition takes the one that was freed last. So don't keep a number after deleting what it named.
- A change is answered only after its receipt has been synced too. A store without a receipt still opens.
- Neighbors are listed by edge number, and visits in the order they were made. A loop's record is visited once for each end that's walked. Type names are loaded when the store is opened, and aren't listed as visits.
- An edge whose type has changed is walked as if it had just been added, so it may move in a `visited` line. One that's given the type it already has doesn't move.
- Asking for a type that no edge has ever had isn't an error, and finds nothing.
- Type names are compared byte for byte, and are kept after their last edge is deleted or given another type. One that starts with a dash has to come after `--`, or be written as `--type=-x`.
- A node that's given as digits, with or without a `+`, is a number. One that no node could have, such as 0, is a mistake (exit 2), even with `--create`.
- If both of an edge's nodes are missing, the refusal is for a name before a number, and otherwise for the source. If `name-node` is given a missing node and a name that's taken, it's for the node.
- A store from before names gets its two name files when a node is first named. Until then, any that a restore left in its folder are ignored, and that first name empties them.
- The name files never shrink. They keep the size that the most names at one time needed.
- A store holds up to 2,147,483,647 records in each file. An addition past that exits with 3.
- A folder has a store if it has a journal, or a record file or a receipt with anything in it. `init` refuses such a folder. If its journal or a record file is missing, other commands exit with 4.
- If the journal is damaged or cut anywhere in what had been synced and answered, every command that opens the store exits with 4 and changes nothing. There's no command that repairs it.
- A record file with more or fewer records than the journal says is damaged too, and is left as it is.
- A `receipt` that's missing or damaged is ignored, and the next change writes a new one. `init` makes an empty one, and so does a writer that finds none.
- Readers share a store, and a writer has it alone. Commands go in the order that they came, and wait for as long as that takes. A batch counts as a writer, whatever its lines are.
- A writer that finds its store moved or replaced during its turn, as by a restored backup, or a record file cut or grown, saves nothing more and exits with 3. It looks just before it saves, so to be safe from a writer that's busy, take the store's lock: `flock db cp backup/* db`. Take it to make a backup too, and copy the folder whole.
- A batch's turn lasts for the whole lines that it has read, or until it has 1 MB of answers. It then lets go of the store and prints them. It takes no turn before its first line is whole or its input has ended, and it takes a last one to bring the record files up to date, unless someone else has touched the store's files since.
- A batch that has 4 KB of input ready keeps its place at the front for half a second, and takes one turn after another. It loses that place if it stays away for a few milliseconds.
- A batch whose store is gone when its next line comes exits with 3.
- A batch isn't one transaction. It skips blank lines, and stops at the first line that's mistaken or refused, keeping the lines before it. A crash keeps the lines up to some point, including all that were answered.
- If a change reaches the journal but the record files can't then be updated, the command warns and still succeeds. A batch with more input to run stops with 3 instead.
- A batch whose answers can't be printed stops. It exits with 5 only if it had run all of its lines, and otherwise with 3 and the number of the first line that it didn't.
- A closed output pipe ends a command quietly, with 141. A batch stops there too, so `| head` leaves a load unfinished.
