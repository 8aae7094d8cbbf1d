// How adding, retyping and removing an edge change the counts, and leave the chains alone.
part of graph

// True if one count of one node has changed by `amount`, and no node's layout has.
spec fn is_recounted(
  now: Nodes,
  before: Nodes,
  node: NodeId,
  direction: Direction,
  amount: Int,
) -> Bool {
  (every id: NodeId { layout_of(now, id) == layout_of(before, id) })
    and every id: NodeId, side: Direction {
      stored_count(now, id, side)
        == stored_count(before, id, side)
          + if id == node and side == direction { amount } else { 0 }
    }
}

// True if the same nodes exist, and have the same counts.
spec fn has_same_counts(now: Nodes, before: Nodes) -> Bool {
  (every id: NodeId { now.has(id) == before.has(id) }) and every id: NodeId, direction: Direction {
    stored_count(now, id, direction) == stored_count(before, id, direction)
  }
}

spec fn has_same_marks(now: Nodes, before: Nodes) -> Bool {
  every id: NodeId { is_marked(now, id) == is_marked(before, id) }
}

proof fn degree_after_adding(plain: PlainEdges, id: EdgeId, edge: PlainEdge) {
  require not plain.has(id)
  claim every node: NodeId, direction: Direction {
    degree(plain.with_entry(id, edge), node, direction)
      == degree(plain, node, direction) + Int(edge.node(direction) == node)
  }
}

proof fn degree_after_removing(plain: PlainEdges, id: EdgeId, edge: PlainEdge) {
  require plain.get(id) == edge
  claim every node: NodeId, direction: Direction {
    degree(plain.without(id), node, direction)
      == degree(plain, node, direction) - Int(edge.node(direction) == node)
  }

  claim every direction: Direction { degree(plain, edge.node(direction), direction) > 0 }
}

proof fn degree_after_retyping(plain: PlainEdges, id: EdgeId, edge: PlainEdge, type_id: TypeId) {
  require plain.get(id) == edge
  claim every node: NodeId, direction: Direction {
    degree(plain.with_entry(id, PlainEdge { ..edge, type_id }), node, direction)
      == degree(plain, node, direction)
  }
}

proof fn degree_is_zero(plain: PlainEdges, node: NodeId, direction: Direction) {
  require every id: EdgeId {
    plain.get(id) is not some(edge) or edge.node(direction) != node
  }

  claim degree(plain, node, direction) == 0
}

proof fn counted_node_has_ends(linker: Linker, id: NodeId, node: Node) {
  require linker.is_sound(), linker.tables.nodes.get(id) == node, not node.is_crowded
  claim node.mixed is not none or (node.counts[0] == 0 and node.counts[1] == 0)

  if node.mixed is none {
    prove every end: End {
      linker.plain.get(end.edge) is not some(edge) or edge.node(end.direction) != id
    } by {
      if linker.plain.has(end.edge) { end_is_at_node(linker, end) }
    }

    prove every number: EdgeId {
      linker.plain.get(number) is not some(edge) or (edge.source != id and edge.target != id)
    } by {
      if linker.plain.has(number) {
        end_is_at_node(linker, End { edge: number, direction: :outgoing })
        end_is_at_node(linker, End { edge: number, direction: :incoming })
      }
    }

    degree_is_zero(linker.plain, id, :outgoing)
    degree_is_zero(linker.plain, id, :incoming)
    prove stored_count(linker.tables.nodes, id, :outgoing) == 0
      and stored_count(linker.tables.nodes, id, :incoming) == 0
  }
}

proof fn degree_is_count(plain: PlainEdges, id: NodeId) {
  claim degree(plain, id, :outgoing) == plain.entry_list().count(it => it.value.source == id)
  claim degree(plain, id, :incoming) == plain.entry_list().count(it => it.value.target == id)
}

proof fn edge_is_counted(linker: Linker, id: EdgeId) {
  require linker.is_sound()
  claim edges_agree(linker.plain, linker.tables.edges)
  claim if linker.plain.get(id) is some(edge) {
    stored_count(linker.tables.nodes, edge.source, :outgoing) > 0
      and stored_count(linker.tables.nodes, edge.target, :incoming) > 0
      and every node: NodeId, direction: Direction {
        degree(linker.plain.without(id), node, direction)
          == degree(linker.plain, node, direction) - Int(edge.node(direction) == node)
      }
  }

  if linker.plain.get(id) is some(edge) { degree_after_removing(linker.plain, id, edge) }
}

proof fn new_node_is_sound(before: Linker, now: Linker, id: NodeId) {
  spec nodes = before.tables.nodes

  require before.is_sound(), not nodes.has(id)
  require identical(now.snapshot(), Snapshot {
    ..before.snapshot(),
    records: Picture { ..before.tables.picture(), nodes: nodes.with_entry(id, Node {}) },
  })

  claim now.is_sound()

  node_follows_chain(
    now.chains, now.chains, now.group_ids, now.tables.groups, nodes, now.tables.nodes, id,
  )
}

proof fn renamed_node_is_sound(before: Linker, now: Linker, id: NodeId) {
  spec nodes = before.tables.nodes

  require before.is_sound(), is_renamed(now.tables.nodes, nodes, id)
  require identical(now.snapshot(), Snapshot {
    ..before.snapshot(),
    records: Picture {
      ..before.tables.picture(),
      nodes: now.tables.nodes,
      names: now.tables.names,
      owners: now.tables.owners,
    },
  })

  claim now.is_sound()

  node_follows_chain(
    now.chains, now.chains, now.group_ids, now.tables.groups, nodes, now.tables.nodes, id,
  )
}
