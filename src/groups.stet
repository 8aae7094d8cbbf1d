// A crowded node has a group for each type of edge that it has, with a chain for each direction.
// Its groups form a singly linked list, in order of type. A group is freed with its last end.
part of graph

data PlacedGroup { id: GroupId, group: Group }

// Returns the group that follows `previous` on a node's list, or the first one if that's none. The
// types have to rise, so even a damaged list can't lead around in a circle.
fn Linker.next_group(edit self, owner: NodeId, node: Node, previous: PlacedGroup?) -> PlacedGroup? {
  proved require if @is_faithful() {
    @lists_groups(owner, node)
      and (previous is not some(it) or is_group_of(@tables.groups, owner, it))
  }

  claim if @is_faithful() {
    succeeds
      and is_next_group(@group_ids, @tables.groups, owner, type_rank(previous), id_of(result))
      and (result is not some(it) or is_group_of(@tables.groups, owner, it))
  }

  claim edge_visits(@tables.visited) == edge_visits(old @tables.visited)

  id = try if previous is some(it) { it.group.next } else { node.first_group }
  group = @group(id)
  if group.node != owner or (previous is some(it) and it.group.type_id >= group.type_id) {
    fail Damaged { problem: "group {id} is out of place on the list of node {owner}" }
  }

  PlacedGroup { id, group }
}

fn Linker.all_groups(edit self, owner: NodeId, node: Node) -> List<PlacedGroup> {
  proved require if @is_faithful() { @lists_groups(owner, node) }
  claim if @is_faithful() {
    succeeds and are_groups_below(@group_ids, @tables.groups, owner, result, 1 << 31)
  }

  claim edge_visits(@tables.visited) == edge_visits(old @tables.visited)

  var groups = List<PlacedGroup>()
  while @next_group(owner, node, copy groups.last()) is some(placed) {
    invariant if @is_faithful() {
      (old self).is_faithful()
        and are_groups_below(
          @group_ids,
          @tables.groups,
          owner,
          groups,
          type_rank(groups.last()) + 1,
        )
    }

    groups.push(placed)
  }

  groups
}

// A type's place on a node's list of groups.
data GroupSearch { previous: PlacedGroup?, found: PlacedGroup? }

fn Linker.find_group(edit self, owner: NodeId, node: Node, type_id: TypeId) -> GroupSearch {
  proved require if @is_faithful() { @lists_groups(owner, node) }
  claim if succeeds and result.found is some(it) { it.group.type_id == type_id }
  claim if @is_faithful() {
    succeeds
      and is_previous_group(@group_ids, @tables.groups, owner, result.previous, type_id)
      and id_of(result.found) == @group_ids.get((owner, type_id))
      and (result.found is not some(it)
        or (is_group_of(@tables.groups, owner, it) and it.group.type_id == type_id))
  }

  claim edge_visits(@tables.visited) == edge_visits(old @tables.visited)

  var previous: PlacedGroup? = none
  while @next_group(owner, node, previous) is some(placed) {
    // The groups that have been passed are this node's, and come before the type.
    invariant if @is_faithful() {
      (old self).is_faithful()
        and (previous is not some(it) or is_group_of(@tables.groups, owner, it))
        and type_rank(previous) < Int(type_id)
    }

    if placed.group.type_id == type_id { return GroupSearch { previous, found: placed } }
    if placed.group.type_id > type_id { break }
    previous = placed
  }

  GroupSearch { previous, found: none }
}

// This and `leave_group` may change the node's first group, so the caller has to store the node.
fn Linker.join_group(edit self, owner: NodeId, edit node: Node, end: End, type_id: TypeId) {
  spec chain_id = ChainId.grouped(owner, type_id, end.direction)
  proved require if @is_faithful() {
    @is_coherent_with(owner, node)
      and node.is_crowded
      and belongs_on(chain_id, end, @plain)
      and not @chains.homes.has(end)
  }

  claim if @is_faithful() {
    succeeds
      and @is_coherent_with(owner, node)
      and identical(@chains.homes, (old @chains).homes.with_entry(end, chain_id))
      and node == Node { ..old node, first_group: node.first_group }
  }

  search = @find_group(owner, node, type_id)
  var placed = copy search.found else @insert_group(owner, edit node, search.previous, type_id)

  spec before = self
  proof if @is_faithful() {
    group_head(
      @chains,
      @group_ids,
      @tables.groups,
      @tables.nodes.with_entry(owner, node),
      placed.id,
      end.direction,
    )
  }

  edit chain = placed.group.chain(end.direction)
  @push_front(:grouped(owner, type_id, end.direction), edit chain.first, end)
  chain.count += 1
  @tables.put_group(placed.id, placed.group)
  proof if @is_faithful() {
    group_follows_chain(
      before.chains,
      @chains,
      @group_ids,
      before.tables.groups,
      @tables.nodes.with_entry(owner, node),
      placed,
      end.direction,
    )
  }
}

fn Linker.leave_group(edit self, owner: NodeId, edit node: Node, end: End, type_id: TypeId) {
  spec chain_id = ChainId.grouped(owner, type_id, end.direction)
  proved require if @is_faithful() {
    @is_coherent_with(owner, node) and @chains.homes.get(end) == chain_id
  }

  claim if @is_faithful() {
    succeeds
      and @is_coherent_with(owner, node)
      and identical(@chains.homes, (old @chains).homes.without(end))
      and node == Node { ..old node, first_group: node.first_group }
  }

  spec before = self
  spec nodes = @tables.nodes.with_entry(owner, node)

  search = @find_group(owner, node, type_id)
  var placed = copy search.found else fail misplaced(end, owner)
  proof if @is_faithful() {
    group_head(@chains, @group_ids, @tables.groups, nodes, placed.id, end.direction)
  }

  edit chain = placed.group.chain(end.direction)
  @unlink(:grouped(owner, type_id, end.direction), edit chain.first, end)
  count_down(edit chain.count, owner)
  proof if @is_faithful() {
    group_follows_chain(
      before.chains, @chains, @group_ids, @tables.groups, nodes, placed, end.direction,
    )
  }

  if placed.group.is_empty() {
    @remove_group(edit node, search.previous, placed)
  } else {
    @tables.put_group(placed.id, placed.group)
  }
}

fn Linker.insert_group(
  edit self,
  owner: NodeId,
  edit node: Node,
  previous: PlacedGroup?,
  type_id: TypeId,
) -> PlacedGroup {
  proved require if @is_faithful() {
    @is_coherent_with(owner, node)
      and node.is_crowded
      and is_previous_group(@group_ids, @tables.groups, owner, previous, type_id)
      and not @group_ids.has((owner, type_id))
  }

  claim if @is_faithful() {
    succeeds
      and @is_coherent_with(owner, node)
      and is_group_of(@tables.groups, owner, result)
      and result.group.type_id == type_id
      and node == Node { ..old node, first_group: node.first_group }
  }

  next = if previous is some(it) { it.group.next } else { node.first_group }
  group = Group { type_id, node: owner, next }
  id = @tables.insert_group(group)
  @set_next_group(edit node, previous, id)

  proof if @is_faithful() {
    insertion_keeps_heads(
      @chains,
      @group_ids,
      old @tables.groups,
      @tables.groups,
      @tables.nodes,
      old node,
      node,
      previous,
      PlacedGroup { id, group },
    )
  }

  @group_ids = proof_only(@group_ids.with_entry((owner, type_id), id))
  PlacedGroup { id, group }
}

// Frees a group that has just lost its last end. `emptied` has that change, and its record doesn't.
fn Linker.remove_group(edit self, edit node: Node, previous: PlacedGroup?, emptied: PlacedGroup) {
  spec owner = emptied.group.node
  proved require if @is_faithful() {
    heads_agree(
      @chains,
      @group_ids,
      @tables.groups.with_entry(emptied.id, emptied.group),
      @tables.nodes.with_entry(owner, node),
    )
      and @tables.groups.has(emptied.id)
      and is_previous_group(@group_ids, @tables.groups, owner, previous, emptied.group.type_id)
      and (previous is not some(it) or it.id != emptied.id)
      and emptied.group.chains[0].first is none
      and emptied.group.chains[1].first is none
  }

  claim if @is_faithful() {
    succeeds
      and heads_agree(@chains, @group_ids, @tables.groups, @tables.nodes.with_entry(owner, node))
      and node == Node { ..old node, first_group: node.first_group }
  }

  @set_next_group(edit node, previous, emptied.group.next)
  @tables.remove_group(emptied.id)

  proof if @is_faithful() {
    removal_keeps_heads(
      @chains,
      @group_ids,
      (old @tables.groups).with_entry(emptied.id, emptied.group),
      @tables.groups,
      @tables.nodes,
      old node,
      node,
      previous,
      emptied,
    )
  }

  @group_ids = proof_only(@group_ids.without((owner, emptied.group.type_id)))
}

fn Linker.set_next_group(edit self, edit node: Node, previous: PlacedGroup?, next: GroupId?) {
  proved require if @is_faithful() { previous is not some(it) or @tables.groups.has(it.id) }

  if previous is some(it) {
    @tables.put_group(it.id, Group { ..it.group, next })
  } else {
    node.first_group = next
  }
}

// Lists the ends on one of a group's two chains.
fn Linker.walk_group(edit self, placed: PlacedGroup, direction: Direction) -> List<Neighbor> {
  spec chain_id = ChainId.grouped(placed.group.node, placed.group.type_id, direction)
  proved require if @is_faithful() {
    @is_coherent() and @tables.groups.get(placed.id) == placed.group
  }

  claim if @is_faithful() {
    succeeds
      and are_true_neighbors(@plain, result)
      and every end: End { has_end(result, end) == (@chains.homes.get(end) == chain_id) }
  }

  claim if succeeds { reads_only(@tables.visited, old @tables.visited, result) }

  proof if @is_faithful() {
    group_head(@chains, @group_ids, @tables.groups, @tables.nodes, placed.id, direction)
  }

  group = placed.group
  @walk(:grouped(group.node, group.type_id, direction), group.chain(direction).first)
}
