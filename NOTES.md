# Notes

## Open questions about the spec
The spec leaves these open. Each has the answer that the program gives today.

- **When is a node crowded?** When it has 50 edge ends, or the number that its store was created with. A regrouped node stays regrouped, however few edges it has later.
- **What does deleting a node do to its edges?** It deletes them too, all in one change.
- **Does a loop count once or twice?** Twice. It has two ends like any edge, so it's counted and listed once as outgoing and once as incoming.
- **May a deleted node's or edge's number be used again?** Yes. A number is a record's position in its file, and the next addition takes the record that was freed last. So don't keep a number after deleting what it named.

## Rules that must always hold
1. I can reach an edge from both of its ends or from neither, even after a kill or a power cut.
2. The edge counts that a node stores are exact.
3. Once a node is regrouped, asking for one type of edge never walks the edges of another.
4. Regrouping never loses, repeats or changes an edge, wherever it's interrupted.
5. A change that I was told about is never lost, and one that was refused changes nothing.
6. A damaged record is reported, and never given to me as an answer.
7. Commands that run at the same time act as if they had taken turns.
