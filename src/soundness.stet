// What it means for a graph's records to be sound. Only proofs use this.
//
// A proof keeps the graph as a plain set of edges, each chain as a list, and an index of the
// groups. The records are sound if they agree with those. The lemmas in proofs/ show that each
// change keeps them so, and a reader who trusts the prover can skip them.
part of graph

// A store's records, with what a proof knows about them.
spec data Snapshot {
  records: Picture = Picture {},
  plain: PlainEdges = PlainEdges(),
  chains: Chains = Chains {},
  group_ids: GroupIds = GroupIds(),
}

// This holds at every commit.
spec fn Snapshot.is_sound(self) -> Bool {
  chains_agree(@chains, @plain, @records.edges)
    and heads_agree(@chains, @group_ids, @records.groups, @records.nodes)
    and has_both_ends(@plain, @chains)
    and counts_are_exact(@plain, @records.nodes)
    and regrouping_is_listed(@records.regrouping, @records.nodes)
}

// A new store is sound.
claim Snapshot {}.is_sound()

spec fn Linker.snapshot(self) -> Snapshot {
  Snapshot { records: @tables.picture(), plain: @plain, chains: @chains, group_ids: @group_ids }
}

spec fn Linker.is_sound(self) -> Bool { @snapshot().is_sound() }

spec fn Linker.is_faithful(self) -> Bool { @tables.is_faithful }

// An edge as a user sees it, without its links.
data PlainEdge { source: NodeId, type_id: TypeId, target: NodeId }

type PlainEdges = SpecMap<EdgeId, PlainEdge>
type Nodes = SpecMap<NodeId, Node>
type Edges = SpecMap<EdgeId, Edge>
type Groups = SpecMap<GroupId, Group>

// The group that each node has for each type.
type GroupIds = SpecMap<(NodeId, TypeId), GroupId>

// The ends on each chain in order, and the chain that each end is on.
spec data Chains {
  lists: SpecMap<ChainId, List<End>> = SpecMap<ChainId, List<End>>(),
  homes: SpecMap<End, ChainId> = SpecMap<End, ChainId>(),
}

spec fn Chains.ends(self, chain: ChainId) -> [End] { @lists.get(chain) else [] }

// Both ends of every edge are on a chain.
spec fn has_both_ends(plain: PlainEdges, chains: Chains) -> Bool {
  every end: End {
    if plain.has(end.edge) { chains.homes.has(end) }
  }
}

spec fn counts_are_exact(plain: PlainEdges, nodes: Nodes) -> Bool {
  every id: NodeId, direction: Direction {
    stored_count(nodes, id, direction) == degree(plain, id, direction)
  }
}

// The number of edges that leave a node, or that enter it.
spec fn degree(plain: PlainEdges, node: NodeId, direction: Direction) -> Int {
  opaque
  plain.entry_list().count(entry => entry.value.node(direction) == node)
}

spec fn stored_count(nodes: Nodes, id: NodeId, direction: Direction) -> Int {
  node = nodes.get(id) else return 0
  if direction is :outgoing { node.counts[0] } else { node.counts[1] }
}

// The header lists each node that's half regrouped, once, so the next writer will finish it.
spec fn regrouping_is_listed(regrouping: [NodeId], nodes: Nodes) -> Bool {
  (every id: NodeId { regrouping.has(id) == (layout_of(nodes, id) == :regrouping) })
    and every j in 0..regrouping.size {
      every i in 0..j { regrouping[i] != regrouping[j] }
    }
}

// This doesn't call `Node.layout`, so that a slip there can't change what's claimed.
spec fn layout_of(nodes: Nodes, id: NodeId) -> Layout? {
  node = try nodes.get(id)
  if node.is_crowded and node.mixed is none { return :regrouped }
  if node.is_crowded { :regrouping } else { :mixed }
}

spec fn is_marked(nodes: Nodes, id: NodeId) -> Bool {
  layout_of(nodes, id) is some(:regrouping | :regrouped)
}

spec fn end_total(nodes: Nodes, id: NodeId) -> Int {
  stored_count(nodes, id, :outgoing) + stored_count(nodes, id, :incoming)
}

// The edge records form these chains.
spec fn chains_agree(chains: Chains, plain: PlainEdges, edges: Edges) -> Bool {
  opaque
  edges_agree(plain, edges)
    and is_arranged(chains, plain)
    and every chain: ChainId { is_linked(chains.ends(chain), edges) }
}

// The edge records are the plain edges, and there are no others.
spec fn edges_agree(plain: PlainEdges, edges: Edges) -> Bool {
  every id: EdgeId {
    if edges.get(id) is some(edge) { plain.get(id) == plain_of(edge) } else { not plain.has(id) }
  }
}

// Each end on a chain belongs there, and is there once and on no other.
spec fn is_arranged(chains: Chains, plain: PlainEdges) -> Bool {
  (every chain: ChainId { is_listed(chains, chain) }) and every end: End {
    if chains.homes.get(end) is some(chain) {
      belongs_on(chain, end, plain) and chains.ends(chain).has(end)
    }
  }
}

spec fn is_listed(chains: Chains, chain: ChainId) -> Bool {
  ends = chains.ends(chain)
  every j in 0..ends.size {
    chains.homes.get(ends[j]) == chain and every i in 0..j { ends[i] != ends[j] }
  }
}

// An end may be on its own node's mixed chain, or on that node's chain for its type and direction.
spec fn belongs_on(chain: ChainId, end: End, plain: PlainEdges) -> Bool {
  plain.get(end.edge) is some(edge) and match chain {
    :mixed(node) => node == edge.node(end.direction)
    :grouped(node, type_id, direction) =>
      node == edge.node(end.direction) and type_id == edge.type_id and direction == end.direction
  }
}

// Each end's record links it to the ends before and after it.
spec fn is_linked(ends: [End], edges: Edges) -> Bool {
  every i in 0..ends.size {
    link_at(edges, ends[i]) is some(link)
      and link.previous == ends.get(i - 1)
      and link.next == ends.get(i + 1)
  }
}

spec fn link_at(edges: Edges, end: End) -> Link? {
  opaque
  edge = try edges.get(end.edge)
  if end.direction is :outgoing { edge.links[0] } else { edge.links[1] }
}

spec fn plain_of(edge: Edge) -> PlainEdge {
  PlainEdge { source: edge.links[0].node, type_id: edge.type_id, target: edge.links[1].node }
}

spec fn PlainEdge.node(self, direction: Direction) -> NodeId {
  if direction is :outgoing { @source } else { @target }
}

// The node and group records lead to these chains.
spec fn heads_agree(chains: Chains, ids: GroupIds, groups: Groups, nodes: Nodes) -> Bool {
  opaque
  groups_are_listed(ids, groups)
    and groups_hold_chains(chains, ids, groups)
    and nodes_hold_chains(chains, ids, groups, nodes)
}

// Each node holds the first end of its mixed chain and its first group, and has no group until it's
// crowded. A node that doesn't exist has neither.
spec fn nodes_hold_chains(chains: Chains, ids: GroupIds, groups: Groups, nodes: Nodes) -> Bool {
  every id: NodeId {
    node = nodes.get(id) else Node {}
    node.mixed == chains.ends(:mixed(id)).first()
      and is_next_group(ids, groups, id, 0, node.first_group)
      and (node.is_crowded or node.first_group is none)
  }
}

// Each grouped chain that has any ends has a group, which holds its first end and its size.
spec fn groups_hold_chains(chains: Chains, ids: GroupIds, groups: Groups) -> Bool {
  every node: NodeId, type_id: TypeId, direction: Direction {
    stored = stored_chain(ids, groups, node, type_id, direction)
    ends = chains.ends(:grouped(node, type_id, direction))
    stored.first == ends.first() and stored.count == ends.size
  }
}

spec fn stored_chain(
  ids: GroupIds,
  groups: Groups,
  node: NodeId,
  type_id: TypeId,
  direction: Direction,
) -> Chain {
  id = ids.get((node, type_id)) else return Chain {}
  group = groups.get(id) else return Chain {}
  if direction is :outgoing { group.chains[0] } else { group.chains[1] }
}

// Each group is the only one for its node and type, and links to that node's next one.
spec fn groups_are_listed(ids: GroupIds, groups: Groups) -> Bool {
  (every id: GroupId {
    if groups.get(id) is some(group) {
      ids.get((group.node, group.type_id)) == id
        and is_next_group(ids, groups, group.node, Int(group.type_id), group.next)
    }
  })
    and every node: NodeId, type_id: TypeId {
      if ids.get((node, type_id)) is some(id) {
        groups.get(id) is some(group) and group.node == node and group.type_id == type_id
      }
    }
}

// True if `next` is the node's group with the lowest type above `after`, or none if it has none.
spec fn is_next_group(
  ids: GroupIds,
  groups: Groups,
  node: NodeId,
  after: Int,
  next: GroupId?,
) -> Bool {
  if next is some(id) {
    groups.get(id) is some(group)
      and group.node == node
      and after < Int(group.type_id)
      and has_no_group_between(ids, node, after, Int(group.type_id))
  } else {
    has_no_group_between(ids, node, after, 1 << 31)
  }
}

spec fn has_no_group_between(ids: GroupIds, node: NodeId, low: Int, high: Int) -> Bool {
  every type_id: TypeId { not (ids.has((node, type_id)) and low < Int(type_id) < high) }
}
