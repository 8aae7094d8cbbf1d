// Why each change to a group or a node leaves it holding its chains.
part of graph

// Every chain is whole, and can be reached from its node.
spec fn Linker.is_coherent(self) -> Bool {
  @has_sound_chains() and heads_agree(@chains, @group_ids, @tables.groups, @tables.nodes)
}

// The same, once a node that's being changed has been stored.
spec fn Linker.is_coherent_with(self, id: NodeId, node: Node) -> Bool {
  @has_sound_chains()
    and heads_agree(@chains, @group_ids, @tables.groups, @tables.nodes.with_entry(id, node))
}

// True if a node's groups can be found by following the list that it starts.
spec fn Linker.lists_groups(self, id: NodeId, node: Node) -> Bool {
  groups_are_listed(@group_ids, @tables.groups)
    and is_next_group(@group_ids, @tables.groups, id, 0, node.first_group)
}

spec fn is_group_of(groups: Groups, node: NodeId, placed: PlacedGroup) -> Bool {
  groups.get(placed.id) == placed.group and placed.group.node == node
}

spec fn id_of(placed: PlacedGroup?) -> GroupId? { (try placed).id }

spec fn type_rank(placed: PlacedGroup?) -> Int {
  if placed is some(it) { Int(it.group.type_id) } else { 0 }
}

// True if `previous` is the node's last group below this type, or none if it has none.
spec fn is_previous_group(
  ids: GroupIds,
  groups: Groups,
  node: NodeId,
  previous: PlacedGroup?,
  type_id: TypeId,
) -> Bool {
  (previous is not some(it) or is_group_of(groups, node, it))
    and type_rank(previous) < Int(type_id)
    and has_no_group_between(ids, node, type_rank(previous), Int(type_id))
}

// True if `list` has each of the node's groups whose type is below `limit`, in order.
spec fn are_groups_below(
  ids: GroupIds,
  groups: Groups,
  node: NodeId,
  list: [PlacedGroup],
  limit: Int,
) -> Bool {
  (every j in 0..list.size {
    is_group_of(groups, node, list[j])
      and Int(list[j].group.type_id) < limit
      and every i in 0..j { list[i].group.type_id < list[j].group.type_id }
  })
    and every type_id: TypeId {
      if ids.has((node, type_id)) and Int(type_id) < limit {
        any it in list { it.group.type_id == type_id }
      }
    }
}

proof fn heads_of(chains: Chains, ids: GroupIds, groups: Groups, nodes: Nodes, id: NodeId) {
  spec node = nodes.get(id) else Node {}

  require heads_agree(chains, ids, groups, nodes)

  claim groups_are_listed(ids, groups) and is_next_group(ids, groups, id, 0, node.first_group)
  claim node.mixed == chains.ends(:mixed(id)).first()
  claim node.is_crowded or node.first_group is none
}

proof fn group_head(
  chains: Chains,
  ids: GroupIds,
  groups: Groups,
  nodes: Nodes,
  id: GroupId,
  direction: Direction,
) {
  require heads_agree(chains, ids, groups, nodes)
  claim if groups.get(id) is some(group) {
    ends = chains.ends(:grouped(group.node, group.type_id, direction))
    group.chains[Int(direction)].first == ends.first()
      and group.chains[Int(direction)].count == ends.size
  }

  unfold heads_agree(chains, ids, groups, nodes)
}

proof fn grouped_chain_has_group(
  chains: Chains,
  ids: GroupIds,
  groups: Groups,
  nodes: Nodes,
  node: NodeId,
  type_id: TypeId,
  direction: Direction,
) {
  require heads_agree(chains, ids, groups, nodes)
  claim if chains.ends(:grouped(node, type_id, direction)).size > 0 {
    ids.has((node, type_id)) and nodes.get(node) is some(it) and it.is_crowded
  }
}

proof fn group_follows_chain(
  before: Chains,
  now: Chains,
  ids: GroupIds,
  groups: Groups,
  nodes: Nodes,
  placed: PlacedGroup,
  direction: Direction,
) {
  spec group = placed.group
  spec chain = ChainId.grouped(group.node, group.type_id, direction)
  spec stored = groups.with_entry(placed.id, group)

  require heads_agree(before, ids, groups, nodes)
  require every other: ChainId { other == chain or now.ends(other) == before.ends(other) }
  require groups.get(placed.id) is some(was)
    and was.node == group.node
    and was.type_id == group.type_id
    and was.next == group.next
    and was.chains[1 - Int(direction)] == group.chains[1 - Int(direction)]
  require group.chains[Int(direction)].first == now.ends(chain).first()
  require group.chains[Int(direction)].count == now.ends(chain).size

  claim heads_agree(now, ids, stored, nodes)

  prove every node: NodeId, type_id: TypeId, other: Direction {
    if chain != :grouped(node, type_id, other) {
      stored_chain(ids, stored, node, type_id, other)
        == stored_chain(ids, groups, node, type_id, other)
    }
  }
}

spec fn with_next(groups: Groups, previous: PlacedGroup?, next: GroupId?) -> Groups {
  if previous is some(it) { groups.with_entry(it.id, Group { ..it.group, next }) } else { groups }
}

proof fn insertion_keeps_heads(
  chains: Chains,
  ids: GroupIds,
  before: Groups,
  now: Groups,
  nodes: Nodes,
  was: Node,
  node: Node,
  previous: PlacedGroup?,
  added: PlacedGroup,
) {
  spec owner = added.group.node
  spec more = ids.with_entry((owner, added.group.type_id), added.id)

  require heads_agree(chains, ids, before, nodes.with_entry(owner, was)), was.is_crowded
  require is_previous_group(ids, before, owner, previous, added.group.type_id)
  require not ids.has((owner, added.group.type_id)), not before.has(added.id)
  require added.group.next == if previous is some(it) { it.group.next } else { was.first_group }
  require added.group.chains[0] == Chain {} and added.group.chains[1] == Chain {}
  require identical(now, with_next(before.with_entry(added.id, added.group), previous, added.id))
  require node == if previous is none { Node { ..was, first_group: added.id } } else { was }

  claim heads_agree(chains, more, now, nodes.with_entry(owner, node))

  heads_of(chains, ids, before, nodes.with_entry(owner, was), owner)
  prove is_next_group(more, now, owner, type_rank(previous), added.id)
  prove groups_are_listed(more, now)
  prove every id: NodeId, type_id: TypeId, direction: Direction {
    stored_chain(more, now, id, type_id, direction)
      == stored_chain(ids, before, id, type_id, direction)
  }

  prove groups_hold_chains(chains, more, now)
}

proof fn removal_keeps_heads(
  chains: Chains,
  ids: GroupIds,
  before: Groups,
  now: Groups,
  nodes: Nodes,
  was: Node,
  node: Node,
  previous: PlacedGroup?,
  removed: PlacedGroup,
) {
  spec owner = removed.group.node
  spec fewer = ids.without((owner, removed.group.type_id))

  require heads_agree(chains, ids, before, nodes.with_entry(owner, was))
  require is_group_of(before, owner, removed)
  require is_previous_group(ids, before, owner, previous, removed.group.type_id)
  require removed.group.chains[0].first is none and removed.group.chains[1].first is none
  require every id: GroupId {
    now.get(id) == with_next(before, previous, removed.group.next).without(removed.id).get(id)
  }

  require node
    == if previous is none { Node { ..was, first_group: removed.group.next } } else { was }

  claim heads_agree(chains, fewer, now, nodes.with_entry(owner, node))

  heads_of(chains, ids, before, nodes.with_entry(owner, was), owner)
  prove ids.get((owner, removed.group.type_id)) == removed.id
  prove is_next_group(fewer, now, owner, type_rank(previous), removed.group.next)
  prove groups_are_listed(fewer, now)
  prove every id: NodeId, type_id: TypeId, direction: Direction {
    stored_chain(fewer, now, id, type_id, direction)
      == stored_chain(ids, before, id, type_id, direction)
  }

  prove groups_hold_chains(chains, fewer, now)
}

// One node may change in any way, if it still holds its mixed chain and its groups.
proof fn node_follows_chain(
  before: Chains,
  now: Chains,
  ids: GroupIds,
  groups: Groups,
  nodes: Nodes,
  changed_nodes: Nodes,
  id: NodeId,
) {
  spec node = changed_nodes.get(id) else Node {}

  require heads_agree(before, ids, groups, nodes)
  require every other: ChainId { other == :mixed(id) or now.ends(other) == before.ends(other) }
  require every other: NodeId { other == id or changed_nodes.get(other) == nodes.get(other) }
  require node.mixed == now.ends(:mixed(id)).first()
  require node.first_group == (nodes.get(id) else Node {}).first_group
  require node.is_crowded or node.first_group is none

  claim heads_agree(now, ids, groups, changed_nodes)
}

// A node that has just been read can be stored again.
proof fn node_is_coherent(linker: Linker, id: NodeId, node: Node) {
  require linker.is_coherent(), linker.tables.nodes.get(id) == node
  claim linker.is_coherent_with(id, node) and linker.lists_groups(id, node)
  claim node.mixed == linker.chains.ends(:mixed(id)).first()
  claim node.is_crowded or node.first_group is none
}

// A graph is still coherent after a change to a node's mixed chain, its counts or its mark.
proof fn node_stays_coherent(before: Linker, was: Node, now: Linker, node: Node, id: NodeId) {
  require before.is_coherent_with(id, was), now.has_sound_chains()
  require identical(now.group_ids, before.group_ids),
    identical(now.tables.groups, before.tables.groups),
    identical(now.tables.nodes, before.tables.nodes)
  require every other: ChainId {
    other == :mixed(id) or now.chains.ends(other) == before.chains.ends(other)
  }

  require node.mixed == now.chains.ends(:mixed(id)).first()
    or (node.mixed == was.mixed and identical(now.chains, before.chains))
  require node.first_group == was.first_group, node.is_crowded or not was.is_crowded
  claim now.is_coherent_with(id, node)
}

// True if an end is at a node that exists, and on a chain that the node leads to.
spec fn is_at_node(linker: Linker, end: End) -> Bool {
  linker.plain.get(end.edge) is some(edge)
    and linker.tables.nodes.get(edge.node(end.direction)) is some(node)
    and ((linker.chains.homes.get(end) == :mixed(edge.node(end.direction))
        and node.mixed is not none)
      or (linker.chains.homes.get(end)
          == :grouped(edge.node(end.direction), edge.type_id, end.direction)
        and node.is_crowded
        and linker.group_ids.has((edge.node(end.direction), edge.type_id))))
}

proof fn end_is_at_node(linker: Linker, end: End) {
  require linker.is_coherent(), linker.chains.homes.has(end)
  claim is_at_node(linker, end)

  if linker.plain.get(end.edge) is some(edge) {
    id = edge.node(end.direction)
    grouped_chain_has_group(
      linker.chains, linker.group_ids, linker.tables.groups, linker.tables.nodes, id, edge.type_id,
      end.direction,
    )
  }
}
