// Checking a whole store against its rules.
part of graph

pub data Totals { nodes: Int, edges: Int }

// Reads every record, and fails with the first thing that's wrong.
pub fn Graph.audit(edit self) -> Totals {
  for table in Table.all { @audit_free_list(table) }

  var reached = BitSet()
  for number in 1..=@store.usage(:nodes).allocated {
    if @read(:nodes, number) is not none { @audit_node(NodeId(number), edit reached) }
  }

  for number in 1..=@store.usage(:edges).allocated {
    if @read(:edges, number) is none { continue }

    id = EdgeId(number)
    _ = @types.name(@edge(id).type_id)
    for direction in Direction.all {
      if not reached.has(End { edge: id, direction }.rank()) {
        fail Damaged { problem: "edge {id} can't be reached from one of its ends" }
      }
    }
  }

  Totals { nodes: @store.usage(:nodes).live, edges: @store.usage(:edges).live }
}

// Adds the ends on the node's chains to `reached`.
fn Graph.audit_node(edit self, id: NodeId, edit reached: BitSet) {
  node = @node(id)
  var counts = [u32(0); 2]
  @walk(id, node.mixed, (end, _) => {
    reached.add(end.rank())
    counts[Int(end.direction)] += 1
  })

  if counts != node.counts {
    fail Damaged { problem: "the counts of node {id} are wrong" }
  }
}

// The header's count has to be right, and every record that isn't in use has to be on the list.
fn Graph.audit_free_list(edit self, table: Table) {
  usage = @store.usage(table)
  var live = 0, free = 0, next = usage.first_free
  for number in 1..=usage.allocated { live += Int(@read(table, number) is not none) }

  // The bound stops a list that leads around in a circle.
  while next is some(number) and free <= usage.allocated {
    next = @store.next_free(table, number)
    free += 1
  }

  if live != usage.live or live + free != usage.allocated {
    fail Damaged { problem: "the free list of the {table.name} file is wrong" }
  }
}
