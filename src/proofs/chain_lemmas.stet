// Why pushing and unlinking an end keep every chain linked.
part of graph

spec fn Linker.has_sound_chains(self) -> Bool { chains_agree(@chains, @plain, @tables.edges) }

// No chain is as long as this test allows (see `chain_is_short`). It only keeps the list in its
// type.
spec fn Chains.with_first(self, chain: ChainId, end: End) -> Chains {
  ends = @ends(chain)
  Chains {
    lists: @lists.with_entry(chain, if ends.size <= 1 << 32 { [end] + ends } else { ends }),
    homes: @homes.with_entry(end, chain),
  }
}

spec fn Chains.without(self, chain: ChainId, end: End) -> Chains {
  ends = @ends(chain)
  Chains {
    lists: @lists.with_entry(
      chain,
      if ends.find(end) is some(at) { ends.without(at) } else { ends },
    ),
    homes: @homes.without(end),
  }
}

// True if one end has joined a chain or left it, and the others are on the chains that they were.
spec fn is_moved(now: Chains, before: Chains, end: End, chain: ChainId, has_joined: Bool) -> Bool {
  identical(
    now.homes,
    if has_joined { before.homes.with_entry(end, chain) } else { before.homes.without(end) },
  )
    and now.ends(chain).size == before.ends(chain).size + if has_joined { 1 } else { -1 }
    and every other: ChainId { other == chain or now.ends(other) == before.ends(other) }
}

// A chain fits in a list, since it has no end twice.
proof fn chain_is_short(chains: Chains, chain: ChainId) {
  require is_listed(chains, chain)
  claim chains.ends(chain).size <= 1 << 32

  pigeonhole_in_range(chains.ends(chain), end => 2 * Int(end.edge) + Int(end.direction), 0, 1 << 32)
}

proof fn push_keeps_chains(
  chains: Chains,
  plain: PlainEdges,
  before: Edges,
  now: Edges,
  chain: ChainId,
  end: End,
) {
  spec first = chains.ends(chain).first()
  spec pushed = chains.with_first(chain, end)

  require chains_agree(chains, plain, before), edges_agree(plain, now)
  require belongs_on(chain, end, plain), not chains.homes.has(end)
  require link_at(now, end) is some(link) and link.previous is none and link.next == first
  require first is not some(second)
    or (link_at(before, second) is some(link)
      and link_at(now, second) == Link { ..link, previous: end })
  require every other: End {
    other == end or first == other or link_at(now, other) == link_at(before, other)
  }

  claim chains_agree(pushed, plain, now)
  claim pushed.ends(chain).first() == end and is_moved(pushed, chains, end, chain, has_joined: true)

  unfold chains_agree(chains, plain, before)
  chain_is_short(chains, chain)
  prove pushed.ends(chain) == [end] + chains.ends(chain)
}

proof fn neighbors_are_stored(
  chains: Chains,
  plain: PlainEdges,
  edges: Edges,
  chain: ChainId,
  end: End,
) {
  require chains_agree(chains, plain, edges), chains.homes.get(end) == chain
  claim edges_agree(plain, edges) and edges.has(end.edge)
  claim link_at(edges, end) is some(link)
    and (link.previous is none) == (chains.ends(chain).first() == end)
    and (link.previous is not some(previous)
      or (plain.has(previous.edge) and link.next != previous))
    and (link.next is not some(next) or plain.has(next.edge))
}

proof fn unlink_keeps_chains(
  chains: Chains,
  plain: PlainEdges,
  before: Edges,
  now: Edges,
  chain: ChainId,
  end: End,
  removed: Link,
) {
  spec rest = chains.without(chain, end)

  require chains_agree(chains, plain, before), edges_agree(plain, now)
  require chains.homes.get(end) == chain, link_at(before, end) == removed
  require removed.previous is not some(previous)
    or (link_at(before, previous) is some(link)
      and link_at(now, previous) == Link { ..link, next: removed.next })
  require removed.next is not some(next)
    or (link_at(before, next) is some(link)
      and link_at(now, next) == Link { ..link, previous: removed.previous })
  require every other: End {
    removed.previous == other
      or removed.next == other
      or link_at(now, other) == link_at(before, other)
  }

  claim chains_agree(rest, plain, now)
  claim is_moved(rest, chains, end, chain, has_joined: false)
  claim rest.ends(chain).first()
    == if removed.previous is none { removed.next } else { chains.ends(chain).first() }

  ends = chains.ends(chain)
  prove is_listed(chains, chain) and is_linked(ends, before)
  if ends.find(end) is some(at) {
    prove removed.previous == ends.get(at - 1) and removed.next == ends.get(at + 1)
    prove rest.ends(chain) == ends.without(at)
    prove every other: ChainId { other == chain or rest.ends(other) == chains.ends(other) }
    prove is_listed(rest, chain)
    prove every other: ChainId { is_listed(rest, other) }

    prove every other in ends { other == end or rest.ends(chain).has(other) }
    prove is_linked(rest.ends(chain), now)
  }
}

proof fn home_of(chains: Chains, plain: PlainEdges, edges: Edges, end: End) {
  require chains_agree(chains, plain, edges)
  claim edges_agree(plain, edges)
  claim if chains.homes.get(end) is some(chain) {
    belongs_on(chain, end, plain) and chains.ends(chain).size > 0
  }
}

proof fn new_edge_keeps_chains(
  chains: Chains,
  plain: PlainEdges,
  edges: Edges,
  id: EdgeId,
  edge: Edge,
) {
  spec more = edges.with_entry(id, edge)

  require chains_agree(chains, plain, edges), not edges.has(id)

  claim chains_agree(chains, plain.with_entry(id, plain_of(edge)), more)
  claim not plain.has(id)
    and every direction: Direction { not chains.homes.has(End { edge: id, direction }) }
}

// An edge that's on no chain may change in any way.
proof fn loose_edge_keeps_chains(
  chains: Chains,
  plain: PlainEdges,
  edges: Edges,
  id: EdgeId,
  edge: Edge,
) {
  require chains_agree(chains, plain, edges)
  require every direction: Direction { not chains.homes.has(End { edge: id, direction }) }

  claim edges_agree(plain, edges)
  claim chains_agree(chains, plain.with_entry(id, plain_of(edge)), edges.with_entry(id, edge))
}
