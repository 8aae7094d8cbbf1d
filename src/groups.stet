// A crowded node has a group for each type of edge that it has, with a chain for each direction.
// Its groups form a singly linked list, in order of type. A group is freed with its last end.
part of graph

data PlacedGroup { id: GroupId, group: Group }

// Returns the group that follows `previous` on a node's list, or the first one if that's none. The
// types have to rise, so even a damaged list can't lead around in a circle.
fn Linker.next_group(edit self, owner: NodeId, node: Node, previous: PlacedGroup?) -> PlacedGroup? {
  id = try if previous is some(it) { it.group.next } else { node.first_group }
  group = @group(id)
  if group.node != owner or (previous is some(it) and it.group.type_id >= group.type_id) {
    fail Damaged { problem: "group {id} is out of place on the list of node {owner}" }
  }

  PlacedGroup { id, group }
}

fn Linker.all_groups(edit self, owner: NodeId, node: Node) -> List<PlacedGroup> {
  var groups = List<PlacedGroup>()
  while @next_group(owner, node, copy groups.last()) is some(placed) { groups.push(placed) }
  groups
}

// A type's place on a node's list of groups.
data GroupSearch { previous: PlacedGroup?, found: PlacedGroup? }

fn Linker.find_group(edit self, owner: NodeId, node: Node, type_id: TypeId) -> GroupSearch {
  var previous: PlacedGroup? = none
  while @next_group(owner, node, previous) is some(placed) {
    if placed.group.type_id == type_id { return GroupSearch { previous, found: placed } }
    if placed.group.type_id > type_id { break }
    previous = placed
  }

  GroupSearch { previous, found: none }
}

// This and `leave_group` may change the node's first group, so the caller has to store the node.
fn Linker.join_group(edit self, owner: NodeId, edit node: Node, end: End, type_id: TypeId) {
  search = @find_group(owner, node, type_id)
  var placed = copy search.found else @insert_group(owner, edit node, search.previous, type_id)
  edit chain = placed.group.chain(end.direction)
  @push_front(:grouped(owner, type_id, end.direction), edit chain.first, end)
  chain.count += 1
  @tables.put_group(placed.id, placed.group)
}

fn Linker.leave_group(edit self, owner: NodeId, edit node: Node, end: End, type_id: TypeId) {
  search = @find_group(owner, node, type_id)
  var placed = copy search.found else fail misplaced(end, owner)
  edit chain = placed.group.chain(end.direction)
  @unlink(:grouped(owner, type_id, end.direction), edit chain.first, end)
  count_down(edit chain.count, owner)

  if placed.group.is_empty() {
    @set_next_group(edit node, search.previous, placed.group.next)
    @tables.remove_group(placed.id)
  } else {
    @tables.put_group(placed.id, placed.group)
  }
}

fn Linker.insert_group(
  edit self,
  owner: NodeId,
  edit node: Node,
  previous: PlacedGroup?,
  type_id: TypeId,
) -> PlacedGroup {
  next = if previous is some(it) { it.group.next } else { node.first_group }
  group = Group { type_id, node: owner, next }
  id = @tables.insert_group(group)
  @set_next_group(edit node, previous, id)
  PlacedGroup { id, group }
}

fn Linker.set_next_group(edit self, edit node: Node, previous: PlacedGroup?, next: GroupId?) {
  if previous is some(it) {
    @tables.put_group(it.id, Group { ..it.group, next })
  } else {
    node.first_group = next
  }
}

// Lists the ends on one of a group's two chains.
fn Linker.walk_group(edit self, group: Group, direction: Direction) -> List<Neighbor> {
  @walk(:grouped(group.node, group.type_id, direction), group.chain(direction).first)
}
