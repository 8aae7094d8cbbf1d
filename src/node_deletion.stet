// Deleting a node. Its own chains go with it, so only its edges' far ends have to be unlinked.
part of graph

// Frees a nameless node and its groups, which leaves each of its ends on no chain.
fn Linker.discard_node(edit self, id: NodeId, node: Node) {
  proved require if @is_faithful() {
    @is_sound()
      and @tables.regrouping.is_empty()
      and @tables.nodes.get(id) == node
      and not @tables.names.has(id)
  }

  claim if @is_faithful() {
    succeeds and @is_sound_but_for(id) and identical(@tables.nodes, (old @tables.nodes).without(id))
  }

  proof if @is_faithful() { node_is_coherent(self, id, node) }
  groups = @all_groups(id, node)
  for at, placed in groups {
    invariant if @is_faithful() {
      are_groups_below(@group_ids, old @tables.groups, id, groups, 1 << 31)
    }

    invariant if @is_faithful() {
      (old self).is_faithful() and every group: GroupId {
        @tables.groups.get(group)
          == if any it in groups[..at] { it.id == group } {
            none
          } else {
            (old @tables.groups).get(group)
          }
      }
    }

    @tables.remove_group(placed.id)
  }

  @tables.remove_node(id)
  proof if @is_faithful() {
    dropped_chains_agree(@chains, @plain, @tables.edges, id)
    listed_groups_are_gone(@group_ids, old @tables.groups, @tables.groups, id, groups)
    dropped_heads_agree(
      @chains,
      @group_ids,
      old @tables.groups,
      @tables.groups,
      old @tables.nodes,
      id,
    )
  }

  @chains = proof_only(@chains.without_node(id))
  @group_ids = proof_only(without_node(@group_ids, id))
}

// Frees the edges of a node that's been discarded, and returns how many there were.
fn Linker.discard_edges(edit self, id: NodeId, neighbors: [Neighbor]) -> Int {
  proved require if @is_faithful() { @is_sound_but_for(id) and are_ends_at(@plain, id, neighbors) }

  claim if @is_faithful() {
    succeeds
      and @is_sound()
      and is_without_edges_at(@plain, old @plain, id)
      and result == (old @plain).size() - @plain.size()
      and every node: NodeId { @tables.nodes.has(node) == (old @tables.nodes).has(node) }
  }

  var edge_count = 0
  for at, neighbor in neighbors {
    invariant if @is_faithful() {
      (old self).is_faithful()
        and @is_sound_but_for(id)
        and has_discarded(@plain, old @plain, id, neighbors[..at])
        and edge_count == (old @plain).size() - @plain.size()
        and every node: NodeId { @tables.nodes.has(node) == (old @tables.nodes).has(node) }
    }

    proof if @is_faithful() { next_edge_is_there(@plain, old @plain, id, neighbors, at) }

    // A loop is listed twice.
    if neighbor.node == id and neighbor.end.direction is :incoming { continue }

    @discard_edge(id, neighbor)
    edge_count += 1
  }

  proof if @is_faithful() {
    all_edges_are_discarded(@plain, old @plain, id, neighbors)
    degree_is_zero(@plain, id, :outgoing)
    degree_is_zero(@plain, id, :incoming)
  }

  edge_count
}

fn Linker.discard_edge(edit self, id: NodeId, neighbor: Neighbor) {
  proved require if @is_faithful() {
    @is_sound_but_for(id) and is_neighbor_of(@plain, id, neighbor)
  }

  claim if @is_faithful() {
    succeeds
      and @is_sound_but_for(id)
      and identical(@plain, (old @plain).without(neighbor.end.edge))
      and every node: NodeId {
        layout_of(@tables.nodes, node) == layout_of(old @tables.nodes, node)
      }
  }

  end = neighbor.end
  proof if @is_faithful() and @plain.get(end.edge) is some(edge) {
    home_of(@chains, @plain, @tables.edges, end)
    degree_after_removing(@plain, end.edge, edge)
  }

  if neighbor.node != id {
    @detach(End { edge: end.edge, direction: opposite(end.direction) }, @edge(end.edge))
  }

  @remove_edge(end.edge)
}

// True if just the edges that have an end at this node are gone.
spec fn is_without_edges_at(now: PlainEdges, before: PlainEdges, node: NodeId) -> Bool {
  every id: EdgeId {
    if before.get(id) is some(edge) and edge.source != node and edge.target != node {
      now.get(id) == edge
    } else {
      not now.has(id)
    }
  }
}
