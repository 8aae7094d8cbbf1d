// Finding a node's neighbors by following its chains.
part of graph

// A field that's none allows anything.
pub data Filter {
  type_name: TypeName? = none,   // only edges of this type
  direction: Direction? = none,  // only edges in this direction
}

pub Filter is cli.Cli { type_name as "--type TYPE", direction as "--direction" }

// One end of an edge, and the node at its other end.
pub data Neighbor { end: End, type_id: TypeId, node: NodeId }

// The neighbors are in order of their edges' numbers, and the visits in the order they were made.
pub data Neighborhood { neighbors: List<Neighbor>, visited: List<Visit> }

pub fn Graph.neighbors(edit self, id: NodeId, filter: Filter) -> Neighborhood {
  @linker.tables.start_visits()
  var neighbors = @linker.find_neighbors(id, filter) catch Refusal(refusal) {
    _ = @linker.tables.take_visits()
    fail refusal
  }

  neighbors.sort_by_int(neighbor => neighbor.end.rank())
  Neighborhood { neighbors, visited: @linker.tables.take_visits() }
}

fn Linker.find_neighbors(edit self, id: NodeId, filter: Filter) -> List<Neighbor> {
  // It enters only the groups' chains that have the type and the direction that were asked for.
  claim before Linker.walk_group(_, group, direction) {
    (filter.type_name is not some(name) or (old @tables.types).find(name) == group.type_id)
      and (filter.direction is none or filter.direction == direction)
  }

  node = @named_node(id)

  // No edge has a type that has never been named.
  wanted_type: TypeId? = if filter.type_name is some(name) {
    @tables.types.find(name) else return []
  } else {
    none
  }

  // Once the node is regrouped, its mixed chain is empty.
  var found = @walk(:mixed(id), node.mixed)
  found.retain(it => allows(wanted_type, it.type_id) and allows(filter.direction, it.end.direction))

  for placed in @groups_of_type(id, node, wanted_type) {
    for direction in Direction.all {
      if allows(filter.direction, direction) { found.append(@walk_group(placed.group, direction)) }
    }
  }

  found
}

fn Linker.groups_of_type(edit self, id: NodeId, node: Node, wanted: TypeId?) -> List<PlacedGroup> {
  type_id = wanted else return @all_groups(id, node)
  if @find_group(id, node, type_id).found is some(placed) { [placed] } else { [] }
}

fn allows<T: Equal>(wanted: T?, value: T) -> Bool { wanted is not some(only) or only == value }
