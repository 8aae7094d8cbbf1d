// Why walking a node's chains finds each of its ends once.
part of graph

// The numbers of the edge records among some visits.
spec fn edge_visits(visited: List<Visit>?) -> [Int] {
  if visited is some(list) {
    list.filter(it => it.table is :edges).map(it => it.number)
  } else {
    []
  }
}

// True if the only edges that have been read since `before` are those of these neighbors.
spec fn reads_only(now: List<Visit>?, before: List<Visit>?, found: [Neighbor]) -> Bool {
  every number in edge_visits(now) {
    edge_visits(before).has(number) or any it in found { Int(it.end.edge) == number }
  }
}

// True if `found` has the first few of a chain's ends.
spec fn starts_chain(plain: PlainEdges, found: [Neighbor], ends: [End]) -> Bool {
  found.size <= ends.size and every i in 0..found.size {
    found[i].end == ends[i]
      and plain.get(ends[i].edge) is some(edge)
      and found[i].type_id == edge.type_id
      and found[i].node == if ends[i].direction is :outgoing { edge.target } else { edge.source }
  }
}

spec fn is_in_group(chains: Chains, group: Group, end: End) -> Bool {
  chains.homes.get(end) == :grouped(group.node, group.type_id, end.direction)
}

proof fn end_is_in_place(chains: Chains, plain: PlainEdges, edges: Edges, chain: ChainId, at: Int) {
  spec ends = chains.ends(chain)

  require chains_agree(chains, plain, edges), 0 <= at < ends.size

  claim belongs_on(chain, ends[at], plain)
  claim edges.get(ends[at].edge) is some(edge)
    and plain.get(ends[at].edge) == plain_of(edge)
    and edge.links[Int(ends[at].direction)].previous == ends.get(at - 1)
    and edge.links[Int(ends[at].direction)].next == ends.get(at + 1)
}

proof fn walk_finds_chain(
  chains: Chains,
  plain: PlainEdges,
  edges: Edges,
  chain: ChainId,
  found: [Neighbor],
) {
  require chains_agree(chains, plain, edges)
  require starts_chain(plain, found, chains.ends(chain)), found.size == chains.ends(chain).size
  claim are_true_neighbors(plain, found)
  claim every end: End { has_end(found, end) == (chains.homes.get(end) == chain) }
}

proof fn joined_neighbors(plain: PlainEdges, found: [Neighbor], more: [Neighbor]) {
  require are_true_neighbors(plain, found), are_true_neighbors(plain, more)
  require every end: End { not (has_end(found, end) and has_end(more, end)) }
  claim are_true_neighbors(plain, found + more)
  claim every end: End {
    has_end(found + more, end) == (has_end(found, end) or has_end(more, end))
  }
}

proof fn order_is_ignored(plain: PlainEdges, found: [Neighbor], sorted: [Neighbor]) {
  require is_permutation(sorted, found), are_true_neighbors(plain, found)
  claim are_true_neighbors(plain, sorted)
  claim every end: End { has_end(sorted, end) == has_end(found, end) }
}

// Each end is on its own node's mixed chain, or in that node's group for its type.
spec fn ends_are_home(plain: PlainEdges, chains: Chains, ids: GroupIds) -> Bool {
  every end: End {
    if plain.get(end.edge) is some(edge) {
      owner = edge.node(end.direction)
      chains.homes.get(end) == :mixed(owner)
        or (chains.homes.get(end) == :grouped(owner, edge.type_id, end.direction)
          and ids.has((owner, edge.type_id)))
    } else {
      not chains.homes.has(end)
    }
  }
}

proof fn homes_of_ends(linker: Linker) {
  require linker.is_sound()
  claim ends_are_home(linker.plain, linker.chains, linker.group_ids)
}

// A question, once its type's name has been looked up.
spec data Wanted { node: NodeId, type_id: TypeId?, direction: Direction? }

spec fn Wanted.has(self, plain: PlainEdges, end: End) -> Bool {
  plain.get(end.edge) is some(edge)
    and edge.node(end.direction) == @node
    and allows(@type_id, edge.type_id)
    and allows(@direction, end.direction)
}

// True if `list` has each of the node's groups that a question allows, once.
spec fn are_groups_of_type(
  ids: GroupIds,
  groups: Groups,
  node: NodeId,
  wanted: TypeId?,
  list: [PlacedGroup],
) -> Bool {
  (every j in 0..list.size {
    is_group_of(groups, node, list[j])
      and allows(wanted, list[j].group.type_id)
      and every i in 0..j { list[i].group.type_id != list[j].group.type_id }
  })
    and every type_id: TypeId {
      if ids.has((node, type_id)) and allows(wanted, type_id) {
        any it in list { it.group.type_id == type_id }
      }
    }
}

// True if `found` has just the wanted ends that are on the mixed chain or in these groups.
spec fn has_found(
  plain: PlainEdges,
  chains: Chains,
  wanted: Wanted,
  groups: [PlacedGroup],
  found: [Neighbor],
) -> Bool {
  opaque
  every end: End {
    has_end(found, end)
      == (wanted.has(plain, end)
        and (chains.homes.get(end) == :mixed(wanted.node)
          or any it in groups { is_in_group(chains, it.group, end) }))
  }
}

proof fn start_with_mixed(
  plain: PlainEdges,
  chains: Chains,
  ids: GroupIds,
  wanted: Wanted,
  found: [Neighbor],
) {
  require ends_are_home(plain, chains, ids)
  require every end: End {
    has_end(found, end)
      == (chains.homes.get(end) == :mixed(wanted.node)
        and plain.get(end.edge) is some(edge)
        and allows(wanted.type_id, edge.type_id)
        and allows(wanted.direction, end.direction))
  }

  claim has_found(plain, chains, wanted, [], found)
}

proof fn group_is_new(
  plain: PlainEdges,
  chains: Chains,
  wanted: Wanted,
  groups: [PlacedGroup],
  at: Int,
  found: [Neighbor],
) {
  require 0 <= at < groups.size, has_found(plain, chains, wanted, groups[..at], found)
  require every i in 0..at { groups[i].group.type_id != groups[at].group.type_id }
  claim every end: End {
    not (has_end(found, end) and is_in_group(chains, groups[at].group, end))
  }
}

proof fn group_is_done(
  plain: PlainEdges,
  chains: Chains,
  ids: GroupIds,
  wanted: Wanted,
  groups: [PlacedGroup],
  at: Int,
  before: [Neighbor],
  found: [Neighbor],
) {
  require 0 <= at < groups.size, has_found(plain, chains, wanted, groups[..at], before)
  require ends_are_home(plain, chains, ids)
  require groups[at].group.node == wanted.node, allows(wanted.type_id, groups[at].group.type_id)
  require every end: End {
    has_end(found, end)
      == (has_end(before, end)
        or (is_in_group(chains, groups[at].group, end) and allows(wanted.direction, end.direction)))
  }

  claim has_found(plain, chains, wanted, groups[..at + 1], found)
}

proof fn groups_cover_ends(
  plain: PlainEdges,
  chains: Chains,
  ids: GroupIds,
  records: Groups,
  wanted: Wanted,
  groups: [PlacedGroup],
  found: [Neighbor],
) {
  require ends_are_home(plain, chains, ids), has_found(plain, chains, wanted, groups, found)
  require are_groups_of_type(ids, records, wanted.node, wanted.type_id, groups)
  claim every end: End { has_end(found, end) == wanted.has(plain, end) }
}
