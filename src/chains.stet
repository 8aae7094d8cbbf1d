// A chain is a doubly linked list of edge ends. The caller stores its first end.
//
// Both ends of a loop can be on one chain, so two links that are next to each other may be in the
// same record. That's why each link is changed by a read and a write of its own.
part of graph

// A node has one mixed chain, and a grouped one for each type and direction.
type ChainId = mixed(NodeId) | grouped(NodeId, TypeId, Direction)

fn ChainId.node(self) -> NodeId {
  match self {
    :mixed(node) | :grouped(node, _, _) => node
  }
}

fn Linker.push_front(edit self, chain: ChainId, edit first: End?, end: End) {
  proved require if @is_faithful() {
    @has_sound_chains()
      and first == @chains.ends(chain).first()
      and belongs_on(chain, end, @plain)
      and not @chains.homes.has(end)
  }

  claim if @is_faithful() {
    succeeds
      and @has_sound_chains()
      and first == @chains.ends(chain).first()
      and is_moved(@chains, old @chains, end, chain, has_joined: true)
  }

  spec before = @tables.edges
  @change_link(end, :both(none, first))
  if first is some(second) { @change_link(second, :previous(end)) }
  first = end

  proof if @is_faithful() {
    push_keeps_chains(@chains, @plain, before, @tables.edges, chain, end)
  }

  @chains = proof_only(@chains.with_first(chain, end))
}

fn Linker.unlink(edit self, chain: ChainId, edit first: End?, end: End) {
  proved require if @is_faithful() {
    @has_sound_chains() and first == @chains.ends(chain).first() and @chains.homes.get(end) == chain
  }

  claim if @is_faithful() {
    succeeds
      and @has_sound_chains()
      and first == @chains.ends(chain).first()
      and is_moved(@chains, old @chains, end, chain, has_joined: false)
  }

  spec before = @tables.edges
  proof if @is_faithful() { neighbors_are_stored(@chains, @plain, before, chain, end) }
  removed = @edge(end.edge).link(end.direction)
  if (removed.previous is none) != (first == end) { fail misplaced(end, removed.node) }

  if removed.previous is some(previous) {
    @change_link(previous, :next(removed.next))
  } else {
    first = removed.next
  }

  if removed.next is some(next) { @change_link(next, :previous(removed.previous)) }

  proof if @is_faithful() {
    unlink_keeps_chains(@chains, @plain, before, @tables.edges, chain, end, removed)
  }

  @chains = proof_only(@chains.without(chain, end))
}

// Lists the ends on a chain. Each has to link back to the one before it, so even a damaged chain
// can't lead around in a circle.
fn Linker.walk(edit self, chain: ChainId, first: End?) -> List<Neighbor> {
  spec ends = (old @chains).ends(chain)
  proved require if @is_faithful() { @has_sound_chains() and first == ends.first() }
  claim if @is_faithful() {
    succeeds
      and are_true_neighbors(@plain, result)
      and every end: End { has_end(result, end) == (@chains.homes.get(end) == chain) }
  }

  claim if succeeds { reads_only(@tables.visited, old @tables.visited, result) }
  claim if first is none {
    edge_visits(@tables.visited) == edge_visits(old @tables.visited)
  }

  var found = List<Neighbor>(), previous: End? = none, current = first
  while current is some(end) {
    invariant first is not none or (current is none and @tables.visited == old @tables.visited)
    invariant if @is_faithful() {
      (old self).is_faithful()
        and starts_chain(@plain, found, ends)
        and previous == ends.get(found.size - 1)
        and current == ends.get(found.size)
    }

    proof if @is_faithful() {
      end_is_in_place(@chains, @plain, @tables.edges, chain, found.size)
    }

    edge = @edge(end.edge)
    link = edge.link(end.direction)
    belongs =
      chain == :mixed(link.node) or chain == :grouped(link.node, edge.type_id, end.direction)
    if not belongs or link.previous != previous { fail misplaced(end, chain.node()) }

    far_node = edge.link(opposite(end.direction)).node
    found.push(Neighbor { end, type_id: edge.type_id, node: far_node })
    (previous, current) = (end, link.next)
  }

  proof if @is_faithful() {
    walk_finds_chain(@chains, @plain, @tables.edges, chain, found)
  }

  found
}

type LinkChange = previous(End?) | next(End?) | both(previous: End?, next: End?)

table changed(link: Link, change: LinkChange) -> Link {
  _ | :previous(previous)   => Link { ..link, previous }
  _ | :next(next)           => Link { ..link, next }
  _ | :both(previous, next) => Link { ..link, previous, next }
}

fn Linker.change_link(edit self, end: End, change: LinkChange) {
  proved require if @is_faithful() { edges_agree(@plain, @tables.edges) and @plain.has(end.edge) }
  claim if @is_faithful() {
    succeeds
      and edges_agree(@plain, @tables.edges)
      and (link_at(old @tables.edges, end) is some(link)
        and link_at(@tables.edges, end) == changed(link, change))
      and every other: End {
        other == end or link_at(@tables.edges, other) == link_at(old @tables.edges, other)
      }
  }

  var edge = @edge(end.edge)
  edit link = edge.link(end.direction)
  link = changed(link, change)
  @tables.put_edge(end.edge, edge)
}

fn misplaced(end: End, node: NodeId) -> Damaged {
  Damaged { problem: "edge {end.edge} is out of place on a chain of node {node}" }
}
