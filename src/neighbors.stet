// Finding a node's neighbors by following its chains.
part of graph

// A field that's none allows anything.
pub data Filter {
  type_name: TypeName? = none,   // only edges of this type
  direction: Direction? = none,  // only edges in this direction
}

pub Filter is cli.Cli { type_name as "--type TYPE", direction as "--direction" }

// One end of an edge, and the node at its other end.
pub data Neighbor { end: End, type_id: TypeId, node: NodeId }

// The neighbors are in order of their edges' numbers, and the visits in the order they were made.
pub data Neighborhood { neighbors: List<Neighbor>, visited: List<Visit> }

pub fn Graph.neighbors(edit self, id: NodeId, filter: Filter) -> Neighborhood {
  spec types = (old @linker).tables.types
  claim identical(@edges(), old @edges()) and Store.write never called
  claim if @is_faithful() {
    if @has_node(id) { succeeds } else { fails Refusal }
  }

  // Each end that's asked for is listed once, with its edge's type and far node, and no other is.
  claim if @is_faithful() and succeeds {
    are_true_neighbors(@edges(), result.neighbors) and every end: End {
      has_end(result.neighbors, end) == is_wanted(@edges(), id, types, filter, end)
    }
  }

  // At a regrouped node, each edge that's read is one that's listed.
  claim if @is_faithful() and succeeds and @is_regrouped(id) {
    every visit in result.visited {
      visit.table is not :edges or any it in result.neighbors { Int(it.end.edge) == visit.number }
    }
  }

  // So asking it for one type never walks an edge of another.
  claim if @is_faithful() and succeeds and @is_regrouped(id) and filter.type_name is some(name) {
    every number: EdgeId {
      if result.visited.has(Visit { table: :edges, number: Int(number) }) {
        @edges().get(number) is some(edge) and types.find(name) == edge.type_id
      }
    }
  }

  @linker.tables.start_visits()
  var neighbors = @linker.find_neighbors(id, filter) catch Refusal(refusal) {
    _ = @linker.tables.take_visits()
    fail refusal
  }

  spec unsorted = neighbors
  neighbors.sort_by_int(neighbor => neighbor.end.rank())
  proof if @is_faithful() { order_is_ignored(@edges(), unsorted, neighbors) }
  Neighborhood { neighbors, visited: @linker.tables.take_visits() }
}

fn Linker.find_neighbors(edit self, id: NodeId, filter: Filter) -> List<Neighbor> {
  proved require if @is_faithful() { @is_sound() }
  claim if @is_faithful() {
    if @tables.nodes.has(id) { succeeds } else { fails Refusal }
  }

  claim if @is_faithful() and succeeds {
    are_true_neighbors(@plain, result) and every end: End {
      has_end(result, end) == is_wanted(@plain, id, @tables.types, filter, end)
    }
  }

  claim if @is_faithful() and succeeds and layout_of(@tables.nodes, id) == :regrouped {
    reads_only(@tables.visited, old @tables.visited, result)
  }

  // It enters only the groups' chains that have the type and the direction that were asked for.
  claim before Linker.walk_group(_, placed, direction) {
    (filter.type_name is not some(name) or (old @tables.types).find(name) == placed.group.type_id)
      and (filter.direction is none or filter.direction == direction)
  }

  node = @given_node(id)
  proof if @is_faithful() {
    node_is_coherent(self, id, node)
    homes_of_ends(self)
  }

  // No edge has a type that has never been named.
  wanted_type: TypeId? = if filter.type_name is some(name) {
    @tables.types.find(name) else return []
  } else {
    none
  }

  // Once the node is regrouped, its mixed chain is empty.
  var found = @mixed_neighbors(id, node, wanted_type, filter.direction)
  groups = @groups_of_type(id, node, wanted_type)
  spec wanted = Wanted { node: id, type_id: wanted_type, direction: filter.direction }
  proof if @is_faithful() { start_with_mixed(@plain, @chains, @group_ids, wanted, found) }
  for at, placed in groups {
    invariant if @is_faithful() {
      (old self).is_faithful()
        and are_true_neighbors(@plain, found)
        and (node.mixed is not none or reads_only(@tables.visited, old @tables.visited, found))
        and has_found(@plain, @chains, wanted, groups[..at], found)
    }

    spec before = found
    proof if @is_faithful() { group_is_new(@plain, @chains, wanted, groups, at, found) }
    @add_group_neighbors(placed, filter.direction, edit found)
    proof if @is_faithful() {
      group_is_done(@plain, @chains, @group_ids, wanted, groups, at, before, found)
    }
  }

  proof if @is_faithful() {
    groups_cover_ends(@plain, @chains, @group_ids, @tables.groups, wanted, groups, found)
  }

  found
}

fn Linker.mixed_neighbors(
  edit self,
  id: NodeId,
  node: Node,
  type_id: TypeId?,
  direction: Direction?,
) -> List<Neighbor> {
  proved require if @is_faithful() {
    @has_sound_chains() and node.mixed == @chains.ends(:mixed(id)).first()
  }

  claim if @is_faithful() {
    succeeds and are_true_neighbors(@plain, result) and every end: End {
      has_end(result, end)
        == (@chains.homes.get(end) == :mixed(id)
          and @plain.get(end.edge) is some(edge)
          and allows(type_id, edge.type_id)
          and allows(direction, end.direction))
    }
  }

  claim if node.mixed is none {
    edge_visits(@tables.visited) == edge_visits(old @tables.visited)
  }

  var found = @walk(:mixed(id), node.mixed)
  found.retain(it => allows(type_id, it.type_id) and allows(direction, it.end.direction))
  found
}

fn Linker.add_group_neighbors(
  edit self,
  placed: PlacedGroup,
  wanted: Direction?,
  edit found: List<Neighbor>,
) {
  spec group = placed.group
  proved require if @is_faithful() {
    @is_coherent()
      and @tables.groups.get(placed.id) == group
      and are_true_neighbors(@plain, found)
      and every end: End {
        not (has_end(found, end) and is_in_group(@chains, group, end))
      }
  }

  claim if @is_faithful() {
    succeeds and are_true_neighbors(@plain, found) and every end: End {
      has_end(found, end)
        == (has_end(old found, end)
          or (is_in_group(@chains, group, end) and allows(wanted, end.direction)))
    }
  }

  claim if succeeds {
    (old found).is_prefix_of(found) and reads_only(@tables.visited, old @tables.visited, found)
  }

  for at, direction in Direction.all {
    invariant (old found).is_prefix_of(found)
      and reads_only(@tables.visited, old @tables.visited, found)
    invariant if @is_faithful() {
      (old self).is_faithful() and are_true_neighbors(@plain, found) and every end: End {
        has_end(found, end)
          == (has_end(old found, end)
            or (is_in_group(@chains, group, end)
              and allows(wanted, end.direction)
              and Int(end.direction) < at))
      }
    }

    if allows(wanted, direction) {
      more = @walk_group(placed, direction)
      prove Int(direction) == at
      prove if @is_faithful() {
        every end: End {
          has_end(more, end) == (is_in_group(@chains, group, end) and end.direction == direction)
        }
      } by {
        prove every end: End {
          has_end(more, end) == (is_in_group(@chains, group, end) and end.direction == direction)
        } by {
          home_of(@chains, @plain, @tables.edges, end)
        }
      }

      proof if @is_faithful() { joined_neighbors(@plain, found, more) }
      found.append(more)
    }
  }
}

fn Linker.groups_of_type(edit self, id: NodeId, node: Node, wanted: TypeId?) -> List<PlacedGroup> {
  proved require if @is_faithful() { @lists_groups(id, node) }
  claim if @is_faithful() {
    succeeds and are_groups_of_type(@group_ids, @tables.groups, id, wanted, result)
  }

  claim if succeeds {
    every it in result { allows(wanted, it.group.type_id) }
  }

  claim edge_visits(@tables.visited) == edge_visits(old @tables.visited)

  type_id = wanted else return @all_groups(id, node)
  if @find_group(id, node, type_id).found is some(placed) { [placed] } else { [] }
}

fn allows<T: Equal>(wanted: T?, value: T) -> Bool { wanted is not some(only) or only == value }

// True if an end is at this node, and has the type and the direction that are wanted.
spec fn is_wanted(
  plain: PlainEdges,
  node: NodeId,
  types: TypeNames,
  filter: Filter,
  end: End,
) -> Bool {
  plain.get(end.edge) is some(edge)
    and edge.node(end.direction) == node
    and (filter.type_name is not some(name) or types.find(name) == edge.type_id)
    and (filter.direction is not some(direction) or direction == end.direction)
}

spec fn has_end(found: [Neighbor], end: End) -> Bool {
  any it in found { it.end == end }
}

// True if each neighbor has its edge's type and far node, and no end is there twice.
spec fn are_true_neighbors(plain: PlainEdges, found: [Neighbor]) -> Bool {
  every j in 0..found.size {
    (plain.get(found[j].end.edge) is some(edge)
        and found[j].type_id == edge.type_id
        and found[j].node
          == if found[j].end.direction is :outgoing { edge.target } else { edge.source })
      and every i in 0..j { found[i].end != found[j].end }
  }
}
