// How adding and removing an edge change the counts, and leave the chains alone.
part of graph

proof fn degree_after_adding(plain: PlainEdges, id: EdgeId, edge: PlainEdge) {
  require not plain.has(id)
  claim every node: NodeId, direction: Direction {
    degree(plain.with_entry(id, edge), node, direction)
      == degree(plain, node, direction) + Int(edge.node(direction) == node)
  }
}

proof fn degree_after_removing(plain: PlainEdges, id: EdgeId, edge: PlainEdge) {
  require plain.get(id) == edge
  claim every node: NodeId, direction: Direction {
    degree(plain.without(id), node, direction)
      == degree(plain, node, direction) - Int(edge.node(direction) == node)
  }

  claim every direction: Direction { degree(plain, edge.node(direction), direction) > 0 }
}

proof fn degree_is_zero(plain: PlainEdges, node: NodeId, direction: Direction) {
  require every id: EdgeId {
    plain.get(id) is not some(edge) or edge.node(direction) != node
  }

  claim degree(plain, node, direction) == 0
}

proof fn counted_node_has_ends(linker: Linker, id: NodeId, node: Node) {
  require linker.is_sound(), linker.tables.nodes.get(id) == node, not node.is_crowded
  claim node.mixed is not none or (node.counts[0] == 0 and node.counts[1] == 0)

  if node.mixed is none {
    prove every end: End {
      linker.plain.get(end.edge) is not some(edge) or edge.node(end.direction) != id
    } by {
      if linker.plain.has(end.edge) { end_is_at_node(linker, end) }
    }

    prove every number: EdgeId {
      linker.plain.get(number) is not some(edge) or (edge.source != id and edge.target != id)
    } by {
      if linker.plain.has(number) {
        end_is_at_node(linker, End { edge: number, direction: :outgoing })
        end_is_at_node(linker, End { edge: number, direction: :incoming })
      }
    }

    degree_is_zero(linker.plain, id, :outgoing)
    degree_is_zero(linker.plain, id, :incoming)
    prove stored_count(linker.tables.nodes, id, :outgoing) == 0
      and stored_count(linker.tables.nodes, id, :incoming) == 0
  }
}
