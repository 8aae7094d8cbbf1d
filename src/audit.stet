// Checking a whole store against its rules.
part of graph

pub data Totals { nodes: Int, edges: Int, groups: Int }

// Reads every record from the files, and fails with the first thing that's wrong.
pub fn Graph.audit(edit self) -> Totals {
  // A failing disk can spoil a file and leave its stamp as it was, so a kept cache won't do.
  @linker.tables.audit(afresh: @cache is :kept)
  if @cache is :kept { @cache = :kept_then_reread }
  @linker.audit()
}

// Its job is to look at stores that the proofs don't cover, so nothing is claimed of its verdict.
fn Linker.audit(edit self) -> Totals {
  proved require if @is_faithful() { @is_coherent() }

  var reached = BitSet(), groups = 0
  for number in 1..=@tables.store.usage(:nodes).allocated {
    id = NodeId(number)
    if @tables.find_node(id) is some(node) { groups += @audit_node(id, node, edit reached) }
  }

  if groups != @tables.store.usage(:groups).live {
    fail Damaged { problem: "a group belongs to no node" }
  }

  for number in 1..=@tables.store.usage(:edges).allocated {
    id = EdgeId(number)
    edge = @tables.find_edge(id) else continue
    _ = @tables.types.name(edge.type_id)
    for direction in Direction.all {
      if not reached.has(End { edge: id, direction }.rank()) {
        fail Damaged { problem: "edge {id} can't be reached from one of its ends" }
      }
    }
  }

  Totals {
    nodes: @tables.store.usage(:nodes).live,
    edges: @tables.store.usage(:edges).live,
    groups,
  }
}

// Adds the ends on the node's chains to `reached`, and returns how many groups it has.
fn Linker.audit_node(edit self, id: NodeId, node: Node, edit reached: BitSet) -> Int {
  proved require if @is_faithful() { @is_coherent() and @tables.nodes.get(id) == node }

  var counts = [u32(0); 2]
  for neighbor in @walk(:mixed(id), node.mixed) {
    reached.add(neighbor.end.rank())
    counts[Int(neighbor.end.direction)] += 1
  }

  groups = @all_groups(id, node)
  for placed in groups {
    @audit_group(placed, edit reached)
    for index, chain in placed.group.chains { counts[index] += chain.count }
  }

  if counts != node.counts {
    fail Damaged { problem: "the counts of node {id} are wrong" }
  }

  if (node.layout() is :regrouping) != @tables.store.regrouping().has(Int(id)) {
    fail not_regrouping(id)
  }

  if not node.is_crowded
      and (groups.size > 0 or node.end_count() >= @tables.store.settings().crowded_at) {
    fail Damaged { problem: "node {id} should be marked as crowded" }
  }

  groups.size
}

fn Linker.audit_group(edit self, placed: PlacedGroup, edit reached: BitSet) {
  proved require if @is_faithful() {
    @is_coherent() and @tables.groups.get(placed.id) == placed.group
  }

  if placed.group.is_empty() { fail Damaged { problem: "group {placed.id} is empty" } }

  for direction in Direction.all {
    neighbors = @walk_group(placed, direction)
    for neighbor in neighbors { reached.add(neighbor.end.rank()) }
    if neighbors.size != placed.group.chain(direction).count {
      fail Damaged { problem: "the counts of group {placed.id} are wrong" }
    }
  }
}
