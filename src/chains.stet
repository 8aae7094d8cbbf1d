// A chain is a doubly linked list of edge ends. The caller stores its first end.
//
// Both ends of a loop can be on one chain, so two links that are next to each other may be in the
// same record. That's why each link is changed by a read and a write of its own.
part of graph

fn Linker.push_front(edit self, edit first: End?, end: End) {
  @change_link(end, (edit link) => link = Link { node: link.node, previous: none, next: first })
  if first is some(second) { @change_link(second, (edit link) => link.previous = end) }
  first = end
}

fn Linker.unlink(edit self, edit first: End?, end: End) {
  removed = @edge(end.edge).link(end.direction)
  if (removed.previous is none) != (first == end) { fail misplaced(end, removed.node) }

  if removed.previous is some(previous) {
    @change_link(previous, (edit link) => link.next = removed.next)
  } else {
    first = removed.next
  }

  if removed.next is some(next) {
    @change_link(next, (edit link) => link.previous = removed.previous)
  }
}

// Visits each end on one of a node's chains. Each has to link back to the one before it, so even a
// damaged chain can't lead around in a circle.
fn Linker.walk<E>(edit self, node: NodeId, first: End?, visit: fn(End, Edge) fails E) {
  var previous: End? = none, current = first
  while current is some(end) {
    edge = @edge(end.edge)
    link = edge.link(end.direction)
    if link.node != node or link.previous != previous { fail misplaced(end, node) }
    visit(end, edge)
    (previous, current) = (end, link.next)
  }
}

fn Linker.change_link(edit self, end: End, change: fn(edit Link)) {
  var edge = @edge(end.edge)
  change(edit edge.link(end.direction))
  @tables.put_edge(end.edge, edge)
}

fn misplaced(end: End, node: NodeId) -> Damaged {
  Damaged { problem: "edge {end.edge} is out of place on a chain of node {node}" }
}
