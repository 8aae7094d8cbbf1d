// What it means for a graph's records to be sound. Only proofs use this.
part of graph

// An edge as a user sees it, without its links.
pub data PlainEdge { source: NodeId, type_id: TypeId, target: NodeId }

type PlainEdges = SpecMap<EdgeId, PlainEdge>
type Edges = SpecMap<EdgeId, Edge>

spec fn PlainEdge.node(self, direction: Direction) -> NodeId {
  if direction is :outgoing { @source } else { @target }
}

spec fn plain_of(edge: Edge) -> PlainEdge {
  PlainEdge { source: edge.links[0].node, type_id: edge.type_id, target: edge.links[1].node }
}

spec fn link_at(edges: Edges, end: End) -> Link? {
  opaque
  edge = try edges.get(end.edge)
  if end.direction is :outgoing { edge.links[0] } else { edge.links[1] }
}

// The edge records are the plain edges, and there are no others.
spec fn edges_agree(plain: PlainEdges, edges: Edges) -> Bool {
  every id: EdgeId {
    if edges.get(id) is some(edge) { plain.get(id) == plain_of(edge) } else { not plain.has(id) }
  }
}

// The ends on each chain in order, and the chain that each end is on.
spec data Chains {
  lists: SpecMap<ChainId, List<End>> = SpecMap<ChainId, List<End>>(),
  homes: SpecMap<End, ChainId> = SpecMap<End, ChainId>(),
}

spec fn Chains.ends(self, chain: ChainId) -> [End] { @lists.get(chain) else [] }

// An end may be on its own node's mixed chain, or on that node's chain for its type and direction.
spec fn belongs_on(chain: ChainId, end: End, plain: PlainEdges) -> Bool {
  plain.get(end.edge) is some(edge) and match chain {
    :mixed(node) => node == edge.node(end.direction)
    :grouped(node, type_id, direction) =>
      node == edge.node(end.direction) and type_id == edge.type_id and direction == end.direction
  }
}

// Each end on a chain belongs there, and is there once and on no other.
spec fn is_arranged(chains: Chains, plain: PlainEdges) -> Bool {
  (every chain: ChainId { is_listed(chains, chain) }) and every end: End {
    if chains.homes.get(end) is some(chain) {
      belongs_on(chain, end, plain) and chains.ends(chain).has(end)
    }
  }
}

spec fn is_listed(chains: Chains, chain: ChainId) -> Bool {
  ends = chains.ends(chain)
  every j in 0..ends.size {
    chains.homes.get(ends[j]) == chain and every i in 0..j { ends[i] != ends[j] }
  }
}

// Each end's record links it to the ends before and after it.
spec fn is_linked(ends: [End], edges: Edges) -> Bool {
  every i in 0..ends.size {
    link_at(edges, ends[i]) is some(link)
      and link.previous == ends.get(i - 1)
      and link.next == ends.get(i + 1)
  }
}

spec fn chains_agree(chains: Chains, plain: PlainEdges, edges: Edges) -> Bool {
  opaque
  edges_agree(plain, edges)
    and is_arranged(chains, plain)
    and every chain: ChainId { is_linked(chains.ends(chain), edges) }
}

spec fn Linker.is_faithful(self) -> Bool { @tables.is_faithful }
spec fn Linker.has_sound_chains(self) -> Bool { chains_agree(@chains, @plain, @tables.edges) }

spec fn Chains.with_first(self, chain: ChainId, end: End) -> Chains {
  ends = @ends(chain)
  Chains {
    lists: @lists.with_entry(chain, if ends.size <= 1 << 32 { [end] + ends } else { ends }),
    homes: @homes.with_entry(end, chain),
  }
}

spec fn Chains.without(self, chain: ChainId, end: End) -> Chains {
  ends = @ends(chain)
  Chains {
    lists: @lists.with_entry(
      chain,
      if ends.find(end) is some(at) { ends.without(at) } else { ends },
    ),
    homes: @homes.without(end),
  }
}

// True if one end has joined a chain or left it, and the others are on the chains that they were.
spec fn is_moved(now: Chains, before: Chains, end: End, chain: ChainId, has_joined: Bool) -> Bool {
  identical(
    now.homes,
    if has_joined { before.homes.with_entry(end, chain) } else { before.homes.without(end) },
  )
    and now.ends(chain).size == before.ends(chain).size + if has_joined { 1 } else { -1 }
    and every other: ChainId { other == chain or now.ends(other) == before.ends(other) }
}
