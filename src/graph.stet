// A graph in a store. Each change is a transaction, and is durable once the store has been synced.
part audit, chains, groups, neighbors, regroup

import bitset { BitSet }
import cli
import ./record_file { Damaged, RecordNumber, Words }
import ./records {
  Direction, Edge, EdgeId, End, Group, GroupId, Layout, Link, Node, NodeId, opposite,
}
import ./store { Access, Store, Table, Tuning }
import ./type_names { TypeId, TypeName, TypeNames }

// A change or a question that's refused has changed nothing, so the Graph can still be used. After
// any other failure it has to be dropped.
pub type Refusal = no_node(NodeId) | no_edge(EdgeId)

pub Refusal is Shown {
  fn text(self) -> Text {
    match self {
      :no_node(id) => "there's no node {id}"
      :no_edge(id) => "there's no edge {id}"
    }
  }
}

pub type Graph {
  store: Store,
  pub readonly types: TypeNames,
  visited: List<Visit>? = none,  // The records that have been read, while `neighbors` is running.
}

pub fn Graph.open(folder: Path, access: Access, tuning: Tuning = Tuning {}) -> Graph {
  var store = Store.open(folder, access, tuning)
  types = TypeNames.load(edit store)
  var graph = Graph { store, types }
  if access is :writable { graph.finish_regrouping() }
  graph
}

pub fn Graph.sync(edit self) { @store.sync() }
pub fn Graph.is_checkpoint_due(self) -> Bool { @store.is_checkpoint_due() }
pub fn Graph.checkpoint(edit self) { @store.checkpoint() }

pub fn Graph.add_node(edit self) -> NodeId {
  id = NodeId(@store.insert(:nodes, Node {}.words()))
  @store.commit()
  id
}

// Deletes a node together with its edges, and returns how many there were.
pub fn Graph.delete_node(edit self, id: NodeId) -> Int {
  claim if fails Refusal { Store.write never called }
  claim Store.commit.calls.size <= 1

  node = @named_node(id)

  // The node's own chains go with it, so only the far ends have to be unlinked.
  var edge_count = 0
  for neighbor in @find_neighbors(id, Filter {}) {
    end = neighbor.end
    if neighbor.node != id {
      @detach(End { edge: end.edge, direction: opposite(end.direction) }, @edge(end.edge))
    } else if end.direction is :incoming {
      continue  // A loop is listed twice.
    }

    @store.remove(:edges, Int(end.edge))
    edge_count += 1
  }

  for placed in @all_groups(id, node) { @store.remove(:groups, Int(placed.id)) }
  @store.remove(:nodes, Int(id))
  @store.commit()
  edge_count
}

// Also regroups either node, if this edge crowds it.
pub fn Graph.add_edge(edit self, source: NodeId, type_name: TypeName, target: NodeId) -> EdgeId {
  claim if fails Refusal { Store.write never called }

  // Nothing is committed while the edge is at only one of its ends.
  claim before Store.commit(_) {
    (any Graph.attach(_, end, _) returned _ { end.direction is :outgoing })
      and any Graph.attach(_, end, _) returned _ { end.direction is :incoming }
  }

  _ = @named_node(source)
  _ = @named_node(target)

  type_id = @types.find_or_add(edit @store, type_name)
  edge = Edge { type_id, links: [Link { node: source }, Link { node: target }] }
  id = EdgeId(@store.insert(:edges, edge.words()))
  @attach(End { edge: id, direction: :outgoing }, edge)
  @attach(End { edge: id, direction: :incoming }, edge)
  @mark_if_crowded(source)
  @mark_if_crowded(target)
  @store.commit()

  @finish_regrouping()
  id
}

pub fn Graph.delete_edge(edit self, id: EdgeId) {
  claim if fails Refusal { Store.write never called }
  claim before Store.commit(_) {
    Graph.detach(end: End { edge: id, direction: :outgoing }) returned _
      and Graph.detach(end: End { edge: id, direction: :incoming }) returned _
  }

  if @read(:edges, Int(id)) is none { fail Refusal.no_edge(id) }

  edge = @edge(id)
  @detach(End { edge: id, direction: :outgoing }, edge)
  @detach(End { edge: id, direction: :incoming }, edge)
  @store.remove(:edges, Int(id))
  @store.commit()
}

// Puts one end of an edge on the right chain of its node, and counts it there.
fn Graph.attach(edit self, end: End, edge: Edge) {
  id = edge.link(end.direction).node
  var node = @node(id)
  match node.layout() {
    :mixed => @push_front(edit node.mixed, end)
    :regrouped => @join_group(id, edit node, end, edge.type_id)
    :regrouping => fail not_regrouping(id)
  }

  node.count(end.direction) += 1
  @put_node(id, node)
}

fn Graph.detach(edit self, end: End, edge: Edge) {
  id = edge.link(end.direction).node
  var node = @node(id)
  match node.layout() {
    :mixed => @unlink(edit node.mixed, end)
    :regrouped => @leave_group(id, edit node, end, edge.type_id)
    :regrouping => fail not_regrouping(id)
  }

  count_down(edit node.count(end.direction), id)
  @put_node(id, node)
}

fn count_down(edit count: u32, node: NodeId) {
  if count == 0 {
    fail Damaged { problem: "node {node} has more edges than it has counted" }
  }

  count -= 1
}

// Reads a node that the user named, which may well not exist.
pub fn Graph.named_node(edit self, id: NodeId) -> Node {
  words = @read(:nodes, Int(id)) else fail Refusal.no_node(id)
  Node.of_words(words) else fail broken(:nodes, Int(id))
}

// These read a record that another one refers to, so it's damage if it isn't there.
fn Graph.node(edit self, id: NodeId) -> Node {
  words = @read(:nodes, Int(id)) else fail broken(:nodes, Int(id))
  Node.of_words(words) else fail broken(:nodes, Int(id))
}

fn Graph.edge(edit self, id: EdgeId) -> Edge {
  words = @read(:edges, Int(id)) else fail broken(:edges, Int(id))
  Edge.of_words(words) else fail broken(:edges, Int(id))
}

fn Graph.group(edit self, id: GroupId) -> Group {
  words = @read(:groups, Int(id)) else fail broken(:groups, Int(id))
  Group.of_words(words) else fail broken(:groups, Int(id))
}

// Every read comes through here, so that the list of visits can't leave one out.
fn Graph.read(edit self, table: Table, number: RecordNumber) -> Words? {
  if edit @visited is some(visited) { visited.push(Visit { table, number }) }
  @store.get(table, number)
}

fn broken(table: Table, number: Int) -> Damaged {
  Damaged { problem: "{table.noun} {number} is missing or malformed" }
}

fn Graph.put_node(edit self, id: NodeId, node: Node) { @store.put(:nodes, Int(id), node.words()) }
fn Graph.put_edge(edit self, id: EdgeId, edge: Edge) { @store.put(:edges, Int(id), edge.words()) }

fn Graph.put_group(edit self, id: GroupId, group: Group) {
  @store.put(:groups, Int(id), group.words())
}
