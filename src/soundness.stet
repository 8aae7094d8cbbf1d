// What it means for a graph's records to be sound. Only proofs use this.
part of graph

// An edge as a user sees it, without its links.
data PlainEdge { source: NodeId, type_id: TypeId, target: NodeId }

type PlainEdges = SpecMap<EdgeId, PlainEdge>
type Edges = SpecMap<EdgeId, Edge>

spec fn PlainEdge.node(self, direction: Direction) -> NodeId {
  if direction is :outgoing { @source } else { @target }
}

spec fn plain_of(edge: Edge) -> PlainEdge {
  PlainEdge { source: edge.links[0].node, type_id: edge.type_id, target: edge.links[1].node }
}

spec fn link_at(edges: Edges, end: End) -> Link? {
  opaque
  edge = try edges.get(end.edge)
  if end.direction is :outgoing { edge.links[0] } else { edge.links[1] }
}

// The edge records are the plain edges, and there are no others.
spec fn edges_agree(plain: PlainEdges, edges: Edges) -> Bool {
  every id: EdgeId {
    if edges.get(id) is some(edge) { plain.get(id) == plain_of(edge) } else { not plain.has(id) }
  }
}

// The ends on each chain in order, and the chain that each end is on.
spec data Chains {
  lists: SpecMap<ChainId, List<End>> = SpecMap<ChainId, List<End>>(),
  homes: SpecMap<End, ChainId> = SpecMap<End, ChainId>(),
}

spec fn Chains.ends(self, chain: ChainId) -> [End] { @lists.get(chain) else [] }

// An end may be on its own node's mixed chain, or on that node's chain for its type and direction.
spec fn belongs_on(chain: ChainId, end: End, plain: PlainEdges) -> Bool {
  plain.get(end.edge) is some(edge) and match chain {
    :mixed(node) => node == edge.node(end.direction)
    :grouped(node, type_id, direction) =>
      node == edge.node(end.direction) and type_id == edge.type_id and direction == end.direction
  }
}

// Each end on a chain belongs there, and is there once and on no other.
spec fn is_arranged(chains: Chains, plain: PlainEdges) -> Bool {
  (every chain: ChainId { is_listed(chains, chain) }) and every end: End {
    if chains.homes.get(end) is some(chain) {
      belongs_on(chain, end, plain) and chains.ends(chain).has(end)
    }
  }
}

spec fn is_listed(chains: Chains, chain: ChainId) -> Bool {
  ends = chains.ends(chain)
  every j in 0..ends.size {
    chains.homes.get(ends[j]) == chain and every i in 0..j { ends[i] != ends[j] }
  }
}

// Each end's record links it to the ends before and after it.
spec fn is_linked(ends: [End], edges: Edges) -> Bool {
  every i in 0..ends.size {
    link_at(edges, ends[i]) is some(link)
      and link.previous == ends.get(i - 1)
      and link.next == ends.get(i + 1)
  }
}

spec fn chains_agree(chains: Chains, plain: PlainEdges, edges: Edges) -> Bool {
  opaque
  edges_agree(plain, edges)
    and is_arranged(chains, plain)
    and every chain: ChainId { is_linked(chains.ends(chain), edges) }
}

spec fn Linker.is_faithful(self) -> Bool { @tables.is_faithful }
spec fn Linker.has_sound_chains(self) -> Bool { chains_agree(@chains, @plain, @tables.edges) }

spec fn Chains.with_first(self, chain: ChainId, end: End) -> Chains {
  ends = @ends(chain)
  Chains {
    lists: @lists.with_entry(chain, if ends.size <= 1 << 32 { [end] + ends } else { ends }),
    homes: @homes.with_entry(end, chain),
  }
}

spec fn Chains.without(self, chain: ChainId, end: End) -> Chains {
  ends = @ends(chain)
  Chains {
    lists: @lists.with_entry(
      chain,
      if ends.find(end) is some(at) { ends.without(at) } else { ends },
    ),
    homes: @homes.without(end),
  }
}

// True if one end has joined a chain or left it, and the others are on the chains that they were.
spec fn is_moved(now: Chains, before: Chains, end: End, chain: ChainId, has_joined: Bool) -> Bool {
  identical(
    now.homes,
    if has_joined { before.homes.with_entry(end, chain) } else { before.homes.without(end) },
  )
    and now.ends(chain).size == before.ends(chain).size + if has_joined { 1 } else { -1 }
    and every other: ChainId { other == chain or now.ends(other) == before.ends(other) }
}

type Nodes = SpecMap<NodeId, Node>
type Groups = SpecMap<GroupId, Group>

// The group that each node has for each type.
type GroupIds = SpecMap<(NodeId, TypeId), GroupId>

// True if `next` is the node's group with the lowest type above `after`, or none if it has none.
spec fn is_next_group(
  ids: GroupIds,
  groups: Groups,
  node: NodeId,
  after: Int,
  next: GroupId?,
) -> Bool {
  if next is some(id) {
    groups.get(id) is some(group)
      and group.node == node
      and after < Int(group.type_id)
      and has_no_group_between(ids, node, after, Int(group.type_id))
  } else {
    has_no_group_between(ids, node, after, 1 << 31)
  }
}

spec fn has_no_group_between(ids: GroupIds, node: NodeId, low: Int, high: Int) -> Bool {
  every type_id: TypeId { not (ids.has((node, type_id)) and low < Int(type_id) < high) }
}

// Each group is the only one for its node and type, and links to that node's next one.
spec fn groups_are_listed(ids: GroupIds, groups: Groups) -> Bool {
  (every id: GroupId {
    if groups.get(id) is some(group) {
      ids.get((group.node, group.type_id)) == id
        and is_next_group(ids, groups, group.node, Int(group.type_id), group.next)
    }
  })
    and every node: NodeId, type_id: TypeId {
      if ids.get((node, type_id)) is some(id) {
        groups.get(id) is some(group) and group.node == node and group.type_id == type_id
      }
    }
}

spec fn stored_chain(
  ids: GroupIds,
  groups: Groups,
  node: NodeId,
  type_id: TypeId,
  direction: Direction,
) -> Chain {
  id = ids.get((node, type_id)) else return Chain {}
  group = groups.get(id) else return Chain {}
  if direction is :outgoing { group.chains[0] } else { group.chains[1] }
}

// Each grouped chain that has any ends has a group, which holds its first end and its size.
spec fn groups_hold_chains(chains: Chains, ids: GroupIds, groups: Groups) -> Bool {
  every node: NodeId, type_id: TypeId, direction: Direction {
    stored = stored_chain(ids, groups, node, type_id, direction)
    ends = chains.ends(:grouped(node, type_id, direction))
    stored.first == ends.first() and stored.count == ends.size
  }
}

// Each node holds the first end of its mixed chain and its first group, and has no group until it's
// crowded. A node that doesn't exist has neither.
spec fn nodes_hold_chains(chains: Chains, ids: GroupIds, groups: Groups, nodes: Nodes) -> Bool {
  every id: NodeId {
    node = nodes.get(id) else Node {}
    node.mixed == chains.ends(:mixed(id)).first()
      and is_next_group(ids, groups, id, 0, node.first_group)
      and (node.is_crowded or node.first_group is none)
  }
}

spec fn heads_agree(chains: Chains, ids: GroupIds, groups: Groups, nodes: Nodes) -> Bool {
  opaque
  groups_are_listed(ids, groups)
    and groups_hold_chains(chains, ids, groups)
    and nodes_hold_chains(chains, ids, groups, nodes)
}

// Every chain is whole, and can be reached from its node.
spec fn Linker.is_coherent(self) -> Bool {
  @has_sound_chains() and heads_agree(@chains, @group_ids, @tables.groups, @tables.nodes)
}

// The same, once a node that's being changed has been stored.
spec fn Linker.is_coherent_with(self, id: NodeId, node: Node) -> Bool {
  @has_sound_chains()
    and heads_agree(@chains, @group_ids, @tables.groups, @tables.nodes.with_entry(id, node))
}

// True if a node's groups can be found by following the list that it starts.
spec fn Linker.lists_groups(self, id: NodeId, node: Node) -> Bool {
  groups_are_listed(@group_ids, @tables.groups)
    and is_next_group(@group_ids, @tables.groups, id, 0, node.first_group)
}

spec fn is_group_of(groups: Groups, node: NodeId, placed: PlacedGroup) -> Bool {
  groups.get(placed.id) == placed.group and placed.group.node == node
}

spec fn id_of(placed: PlacedGroup?) -> GroupId? { (try placed).id }

spec fn type_rank(placed: PlacedGroup?) -> Int {
  if placed is some(it) { Int(it.group.type_id) } else { 0 }
}

// True if `previous` is the node's last group below this type, or none if it has none.
spec fn is_previous_group(
  ids: GroupIds,
  groups: Groups,
  node: NodeId,
  previous: PlacedGroup?,
  type_id: TypeId,
) -> Bool {
  (previous is not some(it) or is_group_of(groups, node, it))
    and type_rank(previous) < Int(type_id)
    and has_no_group_between(ids, node, type_rank(previous), Int(type_id))
}

// The numbers of the edge records among some visits.
spec fn edge_visits(visited: List<Visit>?) -> [Int] {
  if visited is some(list) {
    list.filter(it => it.table is :edges).map(it => it.number)
  } else {
    []
  }
}

// True if `list` has each of the node's groups whose type is below `limit`, in order.
spec fn are_groups_below(
  ids: GroupIds,
  groups: Groups,
  node: NodeId,
  list: [PlacedGroup],
  limit: Int,
) -> Bool {
  (every j in 0..list.size {
    is_group_of(groups, node, list[j])
      and Int(list[j].group.type_id) < limit
      and every i in 0..j { list[i].group.type_id < list[j].group.type_id }
  })
    and every type_id: TypeId {
      if ids.has((node, type_id)) and Int(type_id) < limit {
        any it in list { it.group.type_id == type_id }
      }
    }
}

// The number of edges that leave a node, or that enter it.
spec fn degree(plain: PlainEdges, node: NodeId, direction: Direction) -> Int {
  opaque
  plain.entry_list().count(entry => entry.value.node(direction) == node)
}

spec fn stored_count(nodes: Nodes, id: NodeId, direction: Direction) -> Int {
  node = nodes.get(id) else return 0
  if direction is :outgoing { node.counts[0] } else { node.counts[1] }
}

spec fn layout_of(nodes: Nodes, id: NodeId) -> Layout? { (try nodes.get(id)).layout() }

// A store's records, with what a proof knows about them.
spec data Snapshot {
  records: Picture = Picture {},
  plain: PlainEdges = PlainEdges(),
  chains: Chains = Chains {},
  group_ids: GroupIds = GroupIds(),
}

spec fn Snapshot.is_sound(self) -> Bool {
  chains_agree(@chains, @plain, @records.edges)
    and heads_agree(@chains, @group_ids, @records.groups, @records.nodes)
    and has_both_ends(@plain, @chains)
    and counts_are_exact(@plain, @records.nodes)
    and regrouping_is_listed(@records.regrouping, @records.nodes)
}

spec fn Linker.snapshot(self) -> Snapshot {
  Snapshot { records: @tables.picture(), plain: @plain, chains: @chains, group_ids: @group_ids }
}

spec fn Linker.is_sound(self) -> Bool { @snapshot().is_sound() }

// A new store is sound.
claim Snapshot {}.is_sound()

// Both ends of every edge are on a chain.
spec fn has_both_ends(plain: PlainEdges, chains: Chains) -> Bool {
  every end: End {
    if plain.has(end.edge) { chains.homes.has(end) }
  }
}

spec fn counts_are_exact(plain: PlainEdges, nodes: Nodes) -> Bool {
  every id: NodeId, direction: Direction {
    stored_count(nodes, id, direction) == degree(plain, id, direction)
  }
}

// The header lists each node that's half regrouped, once, so the next writer will finish it.
spec fn regrouping_is_listed(regrouping: [NodeId], nodes: Nodes) -> Bool {
  (every id: NodeId { regrouping.has(id) == (layout_of(nodes, id) == :regrouping) })
    and every j in 0..regrouping.size {
      every i in 0..j { regrouping[i] != regrouping[j] }
    }
}

// True if one count of one node has changed by `amount`, and no node's layout has.
spec fn is_recounted(
  now: Nodes,
  before: Nodes,
  node: NodeId,
  direction: Direction,
  amount: Int,
) -> Bool {
  (every id: NodeId { layout_of(now, id) == layout_of(before, id) })
    and every id: NodeId, side: Direction {
      stored_count(now, id, side)
        == stored_count(before, id, side)
          + if id == node and side == direction { amount } else { 0 }
    }
}

// True if the same nodes exist, and have the same counts.
spec fn has_same_counts(now: Nodes, before: Nodes) -> Bool {
  (every id: NodeId { now.has(id) == before.has(id) }) and every id: NodeId, direction: Direction {
    stored_count(now, id, direction) == stored_count(before, id, direction)
  }
}

// True if an end is at this node, and has the type and the direction that are wanted.
spec fn is_wanted(
  plain: PlainEdges,
  node: NodeId,
  types: TypeNames,
  filter: Filter,
  end: End,
) -> Bool {
  plain.get(end.edge) is some(edge)
    and edge.node(end.direction) == node
    and (filter.type_name is not some(name) or types.find(name) == edge.type_id)
    and (filter.direction is not some(direction) or direction == end.direction)
}

spec fn has_end(found: [Neighbor], end: End) -> Bool {
  any it in found { it.end == end }
}

// True if each neighbor has its edge's type and far node, and no end is there twice.
spec fn are_true_neighbors(plain: PlainEdges, found: [Neighbor]) -> Bool {
  every j in 0..found.size {
    (plain.get(found[j].end.edge) is some(edge)
        and found[j].type_id == edge.type_id
        and found[j].node
          == if found[j].end.direction is :outgoing { edge.target } else { edge.source })
      and every i in 0..j { found[i].end != found[j].end }
  }
}

// True if the only edges that have been read since `before` are those of these neighbors.
spec fn reads_only(now: List<Visit>?, before: List<Visit>?, found: [Neighbor]) -> Bool {
  every number in edge_visits(now) {
    edge_visits(before).has(number) or any it in found { Int(it.end.edge) == number }
  }
}

// True if just the edges that have an end at this node are gone.
spec fn is_without_edges_at(now: PlainEdges, before: PlainEdges, node: NodeId) -> Bool {
  every id: EdgeId {
    if before.get(id) is some(edge) and edge.source != node and edge.target != node {
      now.get(id) == edge
    } else {
      not now.has(id)
    }
  }
}
