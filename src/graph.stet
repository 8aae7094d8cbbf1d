// A graph in a store. Each change is a transaction, and is durable once the store has been synced.
part audit
part chains
part groups
part neighbors
part regroup
part soundness
part proofs/chain_lemmas
part proofs/group_lemmas
part proofs/count_lemmas

import bitset { BitSet }
import cli
import ./record_file { Damaged }
import ./records {
  Chain, Direction, Edge, EdgeId, End, Group, GroupId, Layout, Link, Node, NodeId, opposite,
}
import ./store { Access, Store, Table, Tuning }
import ./tables { Picture, Tables, Visit, broken, visits }
import ./type_names { TypeId, TypeName }

// A change or a question that's refused has changed nothing, so the Graph can still be used. After
// any other failure it has to be dropped.
pub type Refusal = no_node(NodeId) | no_edge(EdgeId)

pub Refusal is Shown {
  fn text(self) -> Text {
    match self {
      :no_node(id) => "there's no node {id}"
      :no_edge(id) => "there's no edge {id}"
    }
  }
}

pub type Graph { linker: Linker }

// A graph that may be in the middle of a change.
type Linker {
  tables: Tables,
  plain: ProofOnly<SpecMap<EdgeId, PlainEdge>> = proof_only(SpecMap<EdgeId, PlainEdge>()),
  chains: ProofOnly<Chains> = proof_only(Chains {}),
  group_ids: ProofOnly<GroupIds> = proof_only(GroupIds()),
}
  claim every method {
    if @is_faithful() { (old self).is_faithful() }
  }

pub fn Graph.open(folder: Path, access: Access, tuning: Tuning = Tuning {}) -> Graph {
  var linker = Linker { tables: Tables.open(folder, access, tuning, proof_only(Picture {})) }
  if access is :writable { linker.finish_regrouping() }
  Graph { linker }
}

pub fn Graph.sync(edit self) { @linker.tables.sync() }
pub fn Graph.is_checkpoint_due(self) -> Bool { @linker.tables.store.is_checkpoint_due() }
pub fn Graph.checkpoint(edit self) { @linker.tables.checkpoint() }
pub fn Graph.type_name(self, id: TypeId) -> Str { @linker.tables.types.name(id) }
pub fn Graph.named_node(edit self, id: NodeId) -> Node { @linker.named_node(id) }

pub fn Graph.add_node(edit self) -> NodeId {
  id = @linker.tables.insert_node(Node {})
  @linker.tables.commit()
  id
}

// Deletes a node together with its edges, and returns how many there were.
pub fn Graph.delete_node(edit self, id: NodeId) -> Int {
  claim if fails Refusal { Store.write never called }
  claim Store.commit.calls.size <= 1

  node = @linker.named_node(id)

  // The node's own chains go with it, so only the far ends have to be unlinked.
  var edge_count = 0
  for neighbor in @linker.find_neighbors(id, Filter {}) {
    end = neighbor.end
    if neighbor.node != id {
      @linker.detach(
        End { edge: end.edge, direction: opposite(end.direction) },
        @linker.edge(end.edge),
      )
    } else if end.direction is :incoming {
      continue  // A loop is listed twice.
    }

    @linker.tables.remove_edge(end.edge)
    edge_count += 1
  }

  for placed in @linker.all_groups(id, node) { @linker.tables.remove_group(placed.id) }
  @linker.tables.remove_node(id)
  @linker.tables.commit()
  edge_count
}

// Also regroups either node, if this edge crowds it.
pub fn Graph.add_edge(edit self, source: NodeId, type_name: TypeName, target: NodeId) -> EdgeId {
  claim if fails Refusal { Store.write never called }

  // Nothing is committed while the edge is at only one of its ends.
  claim before Store.commit(_) {
    (any Linker.attach(_, end, _) returned _ { end.direction is :outgoing })
      and any Linker.attach(_, end, _) returned _ { end.direction is :incoming }
  }

  _ = @linker.named_node(source)
  _ = @linker.named_node(target)

  type_id = @linker.tables.find_or_add_type(type_name)
  edge = Edge { type_id, links: [Link { node: source }, Link { node: target }] }
  id = @linker.tables.insert_edge(edge)
  @linker.attach(End { edge: id, direction: :outgoing }, edge)
  @linker.attach(End { edge: id, direction: :incoming }, edge)
  @linker.mark_if_crowded(source)
  @linker.mark_if_crowded(target)
  @linker.tables.commit()

  @linker.finish_regrouping()
  id
}

pub fn Graph.delete_edge(edit self, id: EdgeId) {
  claim if fails Refusal { Store.write never called }
  claim before Store.commit(_) {
    Linker.detach(end: End { edge: id, direction: :outgoing }) returned _
      and Linker.detach(end: End { edge: id, direction: :incoming }) returned _
  }

  edge = @linker.tables.find_edge(id) else fail Refusal.no_edge(id)
  @linker.detach(End { edge: id, direction: :outgoing }, edge)
  @linker.detach(End { edge: id, direction: :incoming }, edge)
  @linker.tables.remove_edge(id)
  @linker.tables.commit()
}

// Puts one end of an edge on the right chain of its node, and counts it there.
fn Linker.attach(edit self, end: End, edge: Edge) {
  spec owner = plain_of(edge).node(end.direction)
  proved require if @is_faithful() {
    @is_coherent()
      and @plain.get(end.edge) == plain_of(edge)
      and layout_of(@tables.nodes, owner) is some(:mixed | :regrouped)
      and not @chains.homes.has(end)
  }

  // This end joins a chain and is counted, and no other end or count changes.
  claim if @is_faithful() {
    succeeds
      and @is_coherent()
      and is_recounted(@tables.nodes, old @tables.nodes, owner, end.direction, 1)
      and every other: End {
        @chains.homes.has(other) == (other == end or (old @chains).homes.has(other))
      }
  }

  id = edge.link(end.direction).node
  var node = @node(id)
  proof if @is_faithful() { node_is_coherent(self, id, node) }
  spec (before, was) = (self, node)
  match node.layout() {
    :mixed => @push_front(:mixed(id), edit node.mixed, end)
    :regrouped => @join_group(id, edit node, end, edge.type_id)
    :regrouping => fail not_regrouping(id)
  }

  proof if @is_faithful() and was.layout() is :mixed {
    node_stays_coherent(before, was, self, node, id)
  }

  spec linked = node
  node.count(end.direction) += 1
  proof if @is_faithful() { node_stays_coherent(self, linked, self, node, id) }
  @tables.put_node(id, node)
}

fn Linker.detach(edit self, end: End, edge: Edge) {
  spec owner = plain_of(edge).node(end.direction)
  proved require if @is_faithful() {
    @is_coherent()
      and @plain.get(end.edge) == plain_of(edge)
      and layout_of(@tables.nodes, owner) != :regrouping
      and @chains.homes.has(end)
      and stored_count(@tables.nodes, owner, end.direction) > 0
  }

  // This end leaves its chain and its count, and no other end or count changes.
  claim if @is_faithful() {
    succeeds
      and @is_coherent()
      and is_recounted(@tables.nodes, old @tables.nodes, owner, end.direction, -1)
      and identical(@chains.homes, (old @chains).homes.without(end))
  }

  id = edge.link(end.direction).node
  var node = @node(id)
  proof if @is_faithful() {
    node_is_coherent(self, id, node)
    end_is_at_node(self, end)
  }

  spec (before, was) = (self, node)
  match node.layout() {
    :mixed => @unlink(:mixed(id), edit node.mixed, end)
    :regrouped => @leave_group(id, edit node, end, edge.type_id)
    :regrouping => fail not_regrouping(id)
  }

  proof if @is_faithful() and was.layout() is :mixed {
    node_stays_coherent(before, was, self, node, id)
  }

  spec unlinked = node
  count_down(edit node.count(end.direction), id)
  proof if @is_faithful() { node_stays_coherent(self, unlinked, self, node, id) }
  @tables.put_node(id, node)
}

// Whatever commit a crash goes back to, the graph was sound there.
fn Linker.commit(edit self) {
  proved require if @is_faithful() { @is_sound() }

  @tables.commit()
}

fn count_down(edit count: u32, node: NodeId) {
  claim if old count > 0 { succeeds and count == old count - 1 }

  if count == 0 {
    fail Damaged { problem: "node {node} has more edges than it has counted" }
  }

  count -= 1
}

// Reads a node that the user named, which may well not exist.
fn Linker.named_node(edit self, id: NodeId) -> Node {
  @tables.find_node(id) else fail Refusal.no_node(id)
}

// These read a record that another one refers to, so it's damage if it isn't there.
fn Linker.node(edit self, id: NodeId) -> Node {
  claim if @is_faithful() {
    if succeeds { @tables.nodes.get(id) == result } else { not @tables.nodes.has(id) }
  }

  claim visits(@tables.visited, old @tables.visited, :nodes, Int(id))

  @tables.find_node(id) else fail broken(:nodes, Int(id))
}

fn Linker.edge(edit self, id: EdgeId) -> Edge {
  claim if @is_faithful() {
    if succeeds { @tables.edges.get(id) == result } else { not @tables.edges.has(id) }
  }

  claim visits(@tables.visited, old @tables.visited, :edges, Int(id))

  @tables.find_edge(id) else fail broken(:edges, Int(id))
}

fn Linker.group(edit self, id: GroupId) -> Group {
  claim if @is_faithful() {
    if succeeds { @tables.groups.get(id) == result } else { not @tables.groups.has(id) }
  }

  claim visits(@tables.visited, old @tables.visited, :groups, Int(id))

  @tables.find_group(id) else fail broken(:groups, Int(id))
}
