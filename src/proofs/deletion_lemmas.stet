// Why a graph is sound again once a node and all its edges have gone.
part of graph

// True if a node has gone, its edges are on chains only at their far ends, and all else is in
// order.
spec fn Linker.is_sound_but_for(self, gone: NodeId) -> Bool {
  @is_coherent()
    and not @tables.nodes.has(gone)
    and @tables.regrouping.is_empty()
    and (every id: NodeId { layout_of(@tables.nodes, id) != :regrouping })
    and (every end: End {
      @chains.homes.has(end)
        == (@plain.get(end.edge) is some(edge) and edge.node(end.direction) != gone)
    })
    and every id: NodeId, direction: Direction {
      id == gone or stored_count(@tables.nodes, id, direction) == degree(@plain, id, direction)
    }
}

spec fn Chains.without_node(self, node: NodeId) -> Chains {
  Chains {
    lists: @lists.filter((chain, _) => chain.node() != node),
    homes: @homes.filter((_, chain) => chain.node() != node),
  }
}

spec fn without_node(ids: GroupIds, node: NodeId) -> GroupIds {
  ids.filter((key, _) => key.0 != node)
}

proof fn other_chains_remain(chains: Chains, node: NodeId) {
  spec rest = chains.without_node(node)
  claim every chain: ChainId {
    if chain.node() == node {
      rest.ends(chain).size == 0
    } else {
      rest.ends(chain) == chains.ends(chain)
    }
  }

  claim every end: End {
    if chains.homes.get(end) is some(chain) and chain.node() != node {
      rest.homes.get(end) == chain
    } else {
      not rest.homes.has(end)
    }
  }
}

proof fn dropped_chains_agree(chains: Chains, plain: PlainEdges, edges: Edges, node: NodeId) {
  spec rest = chains.without_node(node)

  require chains_agree(chains, plain, edges), has_both_ends(plain, chains)

  claim chains_agree(rest, plain, edges)
  claim every end: End {
    rest.homes.has(end) == (plain.get(end.edge) is some(edge) and edge.node(end.direction) != node)
  }

  unfold chains_agree(chains, plain, edges)
}

spec fn is_without_groups_of(now: Groups, before: Groups, node: NodeId) -> Bool {
  every id: GroupId {
    if before.get(id) is some(group) and group.node != node {
      now.get(id) == group
    } else {
      not now.has(id)
    }
  }
}

proof fn listed_groups_are_gone(
  ids: GroupIds,
  before: Groups,
  now: Groups,
  node: NodeId,
  list: [PlacedGroup],
) {
  require groups_are_listed(ids, before), are_groups_below(ids, before, node, list, 1 << 31)
  require every id: GroupId {
    now.get(id) == if any it in list { it.id == id } { none } else { before.get(id) }
  }

  claim is_without_groups_of(now, before, node)
}

proof fn dropped_heads_agree(
  chains: Chains,
  ids: GroupIds,
  before: Groups,
  now: Groups,
  nodes: Nodes,
  node: NodeId,
) {
  spec rest = chains.without_node(node)
  spec fewer = without_node(ids, node)

  require heads_agree(chains, ids, before, nodes), is_without_groups_of(now, before, node)

  claim heads_agree(rest, fewer, now, nodes.without(node))

  other_chains_remain(chains, node)

  prove every id: NodeId, type_id: TypeId, direction: Direction {
    stored_chain(fewer, now, id, type_id, direction)
      == if id == node { Chain {} } else { stored_chain(ids, before, id, type_id, direction) }
  }
}

spec fn is_neighbor_of(plain: PlainEdges, node: NodeId, neighbor: Neighbor) -> Bool {
  plain.get(neighbor.end.edge) is some(edge)
    and edge.node(neighbor.end.direction) == node
    and edge.node(opposite(neighbor.end.direction)) == neighbor.node
}

spec fn are_ends_at(plain: PlainEdges, node: NodeId, neighbors: [Neighbor]) -> Bool {
  are_true_neighbors(plain, neighbors) and every end: End {
    has_end(neighbors, end)
      == (plain.get(end.edge) is some(edge) and edge.node(end.direction) == node)
  }
}

// True if just these neighbors' edges are gone. A loop goes with its outgoing end.
spec fn has_discarded(now: PlainEdges, before: PlainEdges, node: NodeId, done: [Neighbor]) -> Bool {
  opaque
  every id: EdgeId {
    if before.get(id) is some(edge) and not has_end(done, End {
      edge: id,
      direction: if edge.source == node { :outgoing } else { :incoming },
    }) {
      now.get(id) == edge
    } else {
      not now.has(id)
    }
  }
}

proof fn next_edge_is_there(
  now: PlainEdges,
  before: PlainEdges,
  node: NodeId,
  neighbors: [Neighbor],
  at: Int,
) {
  spec next = neighbors[at]

  require 0 <= at < neighbors.size
  require are_ends_at(before, node, neighbors), has_discarded(now, before, node, neighbors[..at])

  claim if next.node == node and next.end.direction is :incoming {
    has_discarded(now, before, node, neighbors[..at + 1])
  } else {
    is_neighbor_of(now, node, next)
      and has_discarded(now.without(next.end.edge), before, node, neighbors[..at + 1])
  }
}

proof fn all_edges_are_discarded(
  now: PlainEdges,
  before: PlainEdges,
  node: NodeId,
  neighbors: [Neighbor],
) {
  require are_ends_at(before, node, neighbors), has_discarded(now, before, node, neighbors)
  claim is_without_edges_at(now, before, node)
}
