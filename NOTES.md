# Notes

## Open questions about the spec
None.

## Rules that must always hold
1. I can reach an edge from both of its ends or from neither, even after a kill or a power cut.
2. The edge counts that a node stores are exact.
3. Once a node is regrouped, asking for one type of edge never walks the edges of another.
4. Regrouping never loses, repeats or changes an edge, wherever it's interrupted.
5. A change that I was told about is never lost, and one that was refused changes nothing. However commands and batches overlap, they act as if they had taken turns, a line at a time.
6. A damaged record is reported. It's never given to me as an answer, and damage never passes for a name that no node has.
7. A batch never runs a line that it didn't get whole.
8. A batch that's only waiting never locks me out of my store.
9. A name leads to exactly the node that has it, and no two nodes share one, even after a kill or when commands overlap.
10. An edge and the nodes created for it are added together or not at all.
11. A command does the same to the graph whether I give a node's name or its number.
12. Changing an edge's type is one change, which alters no edge's number, source or target, and no other edge's type. No other command finds the edge missing or takes its number, and after a kill it has its old type or its new one.
13. After a wait, a batch never goes on with a store that a new command would refuse to open, and never fails on one that a new command could use.
14. A batch's `check` gives the verdict that a new `check` would.
15. A writer that's waiting is never passed by a reader that started later.

Rules 1, 5, 6, 9, 12, 13 and 15 hold within the limits that README.md gives.

## Other rules

### The graph
- A regrouped node stays regrouped, however few edges it has later.
- A loop is counted and listed once as outgoing and once as incoming.
- The next addition takes the number that was freed last.
- Neighbors are listed by edge number, and visits in the order they were made. A loop's record is visited once for each end that's walked. Type names aren't listed as visits.
- An edge whose type has changed is walked as if it had just been added, so it may move in a `visited` line.
- Asking for a type that no edge has ever had isn't an error, and finds nothing.
- Type names are compared byte for byte, and are kept after their last edge is deleted or given another type. One that starts with a dash has to come after `--`, or be written as `--type=-x`.
- A node that's given as digits, with or without a `+`, is a number. One that no node could have, such as 0, is a mistake (exit 2), even with `--create`.
- If both of an edge's nodes are missing, the refusal is for a name before a number, and otherwise for the source. If `name-node` is given a missing node and a name that's taken, it's for the node.

### Files
- A folder has a store if it has a journal, or a record file or a receipt with anything in it. `init` refuses such a folder. If its journal or a record file is missing, other commands exit with 4.
- If the journal is damaged or cut anywhere in what had been synced and answered, every command that opens the store exits with 4 and changes nothing. There's no command that repairs it.
- A record file with more or fewer records than the journal says is damaged too, and is left as it is.
- A `receipt` that's missing or damaged is ignored, and the next change writes a new one. `init` makes an empty one, and so does a writer that finds none.
- A writer that finds its store moved or replaced during its turn, or a record file cut or grown, saves nothing more and exits with 3. It only looks just before it saves.
- If a change reaches the journal but the record files can't then be updated, the command warns and still succeeds. A batch with more input to run stops with 3 instead.
- A store from before names gets its two name files when a node is first named. Until then, any that a restore left in its folder are ignored, and that first name empties them.
- The name files never shrink. They keep the size that the most names at one time needed.
- A store holds up to 2,147,483,647 records in each file. An addition past that exits with 3.

### Batches and turns
- A command waits for its turn for as long as that takes. A batch counts as a writer, whatever its lines are.
- A batch's turn lasts for the whole lines that it has read, or until it has 1 MB of answers. It then lets go of the store and prints them. It takes no turn before its first line is whole or its input has ended, and it takes a last one to bring the record files up to date, unless someone else has touched the store's files since.
- A batch counts as a bulk load when it has 4 KB of input ready.
- A batch whose store is gone when its next line comes exits with 3.
- A batch isn't one transaction. It skips blank lines, and stops at the first line that's mistaken or refused, keeping the lines before it. A crash keeps the lines up to some point, including all that were answered.
- A batch whose answers can't be printed stops. It exits with 5 only if it had run all of its lines, and otherwise with 3 and the number of the first line that it didn't.
- A closed output pipe ends a command quietly, with 141. A batch stops there too, so `| head` leaves a load unfinished.
