// Checking a whole store against its rules.
part of graph

pub data Totals { nodes: Int, edges: Int, groups: Int }

// Reads every record, and fails with the first thing that's wrong.
pub fn Graph.audit(edit self) -> Totals {
  for table in Table.all { @audit_free_list(table) }

  var reached = BitSet(), groups = 0
  for number in 1..=@store.usage(:nodes).allocated {
    if @read(:nodes, number) is not none { groups += @audit_node(NodeId(number), edit reached) }
  }

  if groups != @store.usage(:groups).live { fail Damaged { problem: "a group belongs to no node" } }

  for number in 1..=@store.usage(:edges).allocated {
    if @read(:edges, number) is none { continue }

    id = EdgeId(number)
    _ = @types.name(@edge(id).type_id)
    for direction in Direction.all {
      if not reached.has(End { edge: id, direction }.rank()) {
        fail Damaged { problem: "edge {id} can't be reached from one of its ends" }
      }
    }
  }

  Totals { nodes: @store.usage(:nodes).live, edges: @store.usage(:edges).live, groups }
}

// Adds the ends on the node's chains to `reached`, and returns how many groups it has.
fn Graph.audit_node(edit self, id: NodeId, edit reached: BitSet) -> Int {
  node = @node(id)
  var counts = [u32(0); 2]
  @walk(id, node.mixed, (end, _) => {
    reached.add(end.rank())
    counts[Int(end.direction)] += 1
  })

  groups = @all_groups(id, node)
  for placed in groups {
    @audit_group(placed, edit reached)
    for index, chain in placed.group.chains { counts[index] += chain.count }
  }

  if counts != node.counts {
    fail Damaged { problem: "the counts of node {id} are wrong" }
  }

  if (node.layout() is :regrouping) != @store.regrouping().has(Int(id)) { fail not_regrouping(id) }
  if not node.is_crowded and (groups.size > 0 or node.end_count() >= @store.settings().crowded_at) {
    fail Damaged { problem: "node {id} should be marked as crowded" }
  }

  groups.size
}

fn Graph.audit_group(edit self, placed: PlacedGroup, edit reached: BitSet) {
  if placed.group.is_empty() { fail Damaged { problem: "group {placed.id} is empty" } }

  for direction in Direction.all {
    var count = 0
    @walk_group(placed.group, direction, (end, _) => {
      reached.add(end.rank())
      count += 1
    })

    if count != placed.group.chain(direction).count {
      fail Damaged { problem: "the counts of group {placed.id} are wrong" }
    }
  }
}

// The header's count has to be right, and every record that isn't in use has to be on the list.
fn Graph.audit_free_list(edit self, table: Table) {
  usage = @store.usage(table)
  var live = 0, free = 0, next = usage.first_free
  for number in 1..=usage.allocated { live += Int(@read(table, number) is not none) }

  // The bound stops a list that leads around in a circle.
  while next is some(number) and free <= usage.allocated {
    next = @store.next_free(table, number)
    free += 1
  }

  if live != usage.live or live + free != usage.allocated {
    fail Damaged { problem: "the free list of the {table.name} file is wrong" }
  }
}
