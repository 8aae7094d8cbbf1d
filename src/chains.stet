// A chain is a doubly linked list of edge ends. The caller stores its first end.
//
// Both ends of a loop can be on one chain, so two links that are next to each other may be in the
// same record. That's why each link is changed by a read and a write of its own.
part of graph

// A node has one mixed chain, and a grouped one for each type and direction.
type ChainId = mixed(NodeId) | grouped(NodeId, TypeId, Direction)

fn ChainId.node(self) -> NodeId {
  match self {
    :mixed(node) | :grouped(node, _, _) => node
  }
}

fn Linker.push_front(edit self, edit first: End?, end: End) {
  @change_link(end, (edit link) => link = Link { node: link.node, previous: none, next: first })
  if first is some(second) { @change_link(second, (edit link) => link.previous = end) }
  first = end
}

fn Linker.unlink(edit self, edit first: End?, end: End) {
  removed = @edge(end.edge).link(end.direction)
  if (removed.previous is none) != (first == end) { fail misplaced(end, removed.node) }

  if removed.previous is some(previous) {
    @change_link(previous, (edit link) => link.next = removed.next)
  } else {
    first = removed.next
  }

  if removed.next is some(next) {
    @change_link(next, (edit link) => link.previous = removed.previous)
  }
}

// Lists the ends on a chain. Each has to link back to the one before it, so even a damaged chain
// can't lead around in a circle.
fn Linker.walk(edit self, chain: ChainId, first: End?) -> List<Neighbor> {
  var found = List<Neighbor>(), previous: End? = none, current = first
  while current is some(end) {
    edge = @edge(end.edge)
    link = edge.link(end.direction)
    belongs =
      chain == :mixed(link.node) or chain == :grouped(link.node, edge.type_id, end.direction)
    if not belongs or link.previous != previous { fail misplaced(end, chain.node()) }

    far_node = edge.link(opposite(end.direction)).node
    found.push(Neighbor { end, type_id: edge.type_id, node: far_node })
    (previous, current) = (end, link.next)
  }

  found
}

fn Linker.change_link(edit self, end: End, change: fn(edit Link)) {
  var edge = @edge(end.edge)
  change(edit edge.link(end.direction))
  @tables.put_edge(end.edge, edge)
}

fn misplaced(end: End, node: NodeId) -> Damaged {
  Damaged { problem: "edge {end.edge} is out of place on a chain of node {node}" }
}
