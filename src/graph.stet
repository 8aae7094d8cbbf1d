// A graph in a store. Each change is a transaction, and is durable once the store has been synced.
part audit
part chains
part groups
part naming
part neighbors
part node_deletion
part regroup
part soundness
part proofs/chain_lemmas
part proofs/group_lemmas
part proofs/count_lemmas
part proofs/neighbor_lemmas
part proofs/deletion_lemmas

import bitset { BitSet }
import cli
import ./node_names { NodeName }
import ./record_file { Damaged }
import ./records {
  Chain, Direction, Edge, EdgeId, End, Group, GroupId, Layout, Link, Node, NodeId, opposite,
}
import ./store { Store, Table, Tuning, broken }
import ./tables { Names, Picture, Tables, Visit, is_free, is_renamed, names_agree, visits }
import ./turns { Turn }
import ./type_names { TypeId, TypeName, TypeNames }

// A change or a question that's refused has changed nothing, so the Graph can still be used. After
// any other failure it has to be dropped.
pub type Refusal =
  | no_node(NodeId)
  | no_edge(EdgeId)
  | no_name(NodeName)
  | name_taken(NodeName, owner: NodeId)

pub Refusal is Shown {
  fn text(self) -> Text {
    match self {
      :no_node(id) => "there's no node {id}"
      :no_edge(id) => "there's no edge {id}"
      :no_name(name) => "there's no node named {name}"
      :name_taken(name, owner) => "node {owner} already has the name {name}"
    }
  }
}

// Where a graph's cached records come from.
type Cache =
  | this_turn         // The store was opened in this turn.
  | kept              // They're from an earlier turn, and this one found the files untouched.
  | kept_then_reread  // They were kept, but then `audit` read them again.

// It holds its turn, so nobody can use a graph without one.
pub type Graph { turn: Turn, linker: Linker, cache: Cache = :this_turn }
  // Each edge is on a chain at both of its ends, each count is exact, and each group's chains have
  // only its type. See soundness.stet, and tables.stet for what `is_faithful` takes for granted.
  claim if @linker.is_faithful() { @linker.is_sound() }

  // Only a reader can meet a node that's half regrouped.
  claim if @linker.is_faithful() and @turn.access is :writable {
    @linker.tables.regrouping.is_empty()
  }

// True if a commit has followed each write.
pub spec fn has_committed_writes() -> Bool {
  after Store.write(_, _, _, _) returned _ { Store.commit returned _ }
}

spec fn Graph.is_faithful(self) -> Bool { @linker.is_faithful() }
spec fn Graph.has_node(self, id: NodeId) -> Bool { @linker.tables.nodes.has(id) }

spec fn Graph.is_regrouped(self, id: NodeId) -> Bool {
  layout_of(@linker.tables.nodes, id) == :regrouped
}

spec fn Graph.edges(self) -> PlainEdges { @linker.plain }
spec fn Graph.names(self) -> Names { @linker.tables.names }

// A graph that may be in the middle of a change.
type Linker {
  tables: Tables,

  // With the tables' picture, these make a Snapshot.
  plain: ProofOnly<PlainEdges>,
  chains: ProofOnly<Chains>,
  group_ids: ProofOnly<GroupIds>,
}
  // A store that has once been unfaithful stays so, and then nothing more is claimed of the graph.
  claim every method {
    if @is_faithful() { (old self).is_faithful() }
  }

// `held` is what the proof supposes that the files hold. Nothing that runs can see it, so callers
// leave it out: the claims are proved for every sound one, and so for the true one.
pub fn Graph.open(
  take turn: Turn,
  tuning: Tuning,
  held: ProofOnly<Snapshot> = empty_snapshot(),
) -> Graph {
  proved require held.is_sound()
  proved require names_agree(held.records.names, held.records.owners, held.records.nodes)
  claim if succeeds and result.is_faithful() { identical(result.names(), held.records.names) }
  claim if succeeds and result.is_faithful() { identical(result.edges(), held.plain) }

  var linker = Linker {
    tables: Tables.open(turn, tuning, proof_only(held.records)),
    plain: proof_only(held.plain),
    chains: proof_only(held.chains),
    group_ids: proof_only(held.group_ids),
  }

  if turn.access is :writable { linker.finish_regrouping() }
  Graph { turn, linker }
}

// A parameter's default can't use `proof_only` itself.
fn empty_snapshot() -> ProofOnly<Snapshot> {
  claim identical(result, Snapshot {})

  proof_only(Snapshot {})
}

pub fn Graph.store(self) -> read Store { @linker.tables.store }
pub fn Graph.sync(edit self) { @linker.tables.sync(has_looked: @cache is not :this_turn) }
pub fn Graph.checkpoint(edit self) { @linker.tables.checkpoint() }
pub fn Graph.type_name(self, id: TypeId) -> Str { @linker.tables.types.name(id) }

// A graph that has let go of its store, so that other commands can have their turns. It keeps its
// cache, but can't be used until it's resumed.
pub type PausedGraph { linker: Linker }
  claim if @linker.is_faithful() { @linker.is_sound() and @linker.tables.regrouping.is_empty() }

// Ends a writer's turn. There's no checkpoint, so others find the store as a kill would leave it.
pub fn Graph.pause(take self) -> PausedGraph {
  require @turn.access is :writable, @store().is_saved()

  PausedGraph { linker: take @linker }
}

pub type Resumption = resumed(Graph) | out_of_date(Turn)

// Goes on in a later turn, unless someone else has been at the store. It then hands the turn back,
// so that the caller can open the store again before anyone who came later.
pub fn PausedGraph.resume(take self, take turn: Turn) -> Resumption {
  require turn.access is :writable

  if not @linker.tables.store.is_untouched() { return :out_of_date(turn) }
  :resumed(Graph { turn, linker: take @linker, cache: :kept })
}

pub fn Graph.given_node(edit self, id: NodeId) -> Node {
  claim if @is_faithful() {
    if @has_node(id) { succeeds } else { fails Refusal }
  }

  // The counts that a user is shown are those of the edges that exist.
  claim if @is_faithful() and succeeds {
    result.counts[0] == @edges().entry_list().count(it => it.value.source == id)
      and result.counts[1] == @edges().entry_list().count(it => it.value.target == id)
  }

  proof if @is_faithful() { degree_is_count(@edges(), id) }

  @linker.given_node(id)
}

// Returns an edge's source and target.
pub fn Graph.edge_nodes(edit self, id: EdgeId) -> (NodeId, NodeId) {
  claim identical(@edges(), old @edges()) and Store.write never called
  claim if @is_faithful() {
    if @edges().get(id) is some(edge) {
      succeeds and result == (edge.source, edge.target)
    } else {
      fails Refusal
    }
  }

  edge = @linker.given_edge(id)
  (edge.link(:outgoing).node, edge.link(:incoming).node)
}

pub fn Graph.add_node(edit self, name: NodeName? = none) -> NodeId {
  require @turn.access is :writable
  claim if succeeds { Store.commit returned _ and has_committed_writes() }
  claim if fails Refusal { Store.write never called }
  claim Store.commit.calls.size <= 1
  claim identical(@edges(), old @edges())
  claim if @is_faithful() {
    if name is not some(wanted) or is_free(old @names(), wanted) { succeeds } else { fails Refusal }
  }

  claim if @is_faithful() and succeeds {
    not (old self).has_node(result)
      and is_named(@names(), old @names(), result, name)
      and every id: NodeId { @has_node(id) == (id == result or (old self).has_node(id)) }
  }

  if name is some(wanted) and @linker.tables.find_owner(wanted) is some(owner) {
    fail Refusal.name_taken(wanted, owner)
  }

  id = @linker.add_node(name)
  @linker.commit()
  id
}

// Deletes a node together with its edges, and returns how many there were.
pub fn Graph.delete_node(edit self, id: NodeId) -> Int {
  require @turn.access is :writable
  claim if succeeds { Store.commit returned _ and has_committed_writes() }
  claim if fails Refusal { Store.write never called }
  claim Store.commit.calls.size <= 1
  claim if @is_faithful() {
    if (old self).has_node(id) { succeeds } else { fails Refusal }
  }

  // That node goes, with its name and each edge that has an end there, and nothing else changes.
  claim if @is_faithful() and succeeds {
    is_without_edges_at(@edges(), old @edges(), id)
      and result == (old @edges()).size() - @edges().size()
      and is_named(@names(), old @names(), id, none)
      and every node: NodeId {
        @has_node(node) == (node != id and (old self).has_node(node))
      }
  }

  neighbors = @linker.find_neighbors(id, Filter {})
  @linker.free_name(id)
  node = @linker.node(id)
  @linker.discard_node(id, node)
  edge_count = @linker.discard_edges(id, neighbors)
  @linker.commit()
  edge_count
}

// Also regroups either node, if this edge crowds it.
pub fn Graph.add_edge(edit self, source: NodeId, type_name: TypeName, target: NodeId) -> EdgeId {
  require @turn.access is :writable
  claim if succeeds { Store.commit returned _ and has_committed_writes() }
  claim if fails Refusal { Store.write never called }
  claim if @is_faithful() {
    if (old self).has_node(source) and (old self).has_node(target) {
      succeeds
    } else {
      fails Refusal
    }
  }

  // The edge that was asked for is added under a new number, and nothing else changes.
  claim identical(@names(), old @names())
  claim if @is_faithful() and succeeds {
    not (old @edges()).has(result)
      and @linker.tables.types.find(type_name) is some(type_id)
      and identical(
        @edges(),
        (old @edges()).with_entry(result, PlainEdge { source, type_id, target }),
      )
      and every id: NodeId { @has_node(id) == (old self).has_node(id) }
  }

  // A node is regrouped as soon as an edge crowds it, and not before.
  claim if @is_faithful() and succeeds {
    every id: NodeId {
      @is_regrouped(id)
        == ((old self).is_regrouped(id)
          or ((id == source or id == target)
            and end_total(@linker.tables.nodes, id) >= @linker.tables.crowded_at))
    }
  }

  // Whatever the caller has written is committed together with the edge.
  claim before Store.commit(_) { Linker.link_edge returned _ }

  _ = @linker.given_node(source)
  _ = @linker.given_node(target)

  type_id = @linker.tables.find_or_add_type(type_name)
  id = @linker.link_edge(source, type_id, target)
  @linker.mark_if_crowded(source)
  @linker.mark_if_crowded(target)
  @linker.commit()

  @linker.finish_regrouping()
  id
}

pub fn Graph.delete_edge(edit self, id: EdgeId) {
  require @turn.access is :writable
  claim if succeeds { Store.commit returned _ and has_committed_writes() }
  claim if fails Refusal { Store.write never called }
  claim if @is_faithful() {
    if (old @edges()).has(id) { succeeds } else { fails Refusal }
  }

  // That edge goes, and nothing else changes.
  claim identical(@names(), old @names())
  claim if @is_faithful() and succeeds {
    identical(@edges(), (old @edges()).without(id))
      and every node: NodeId { @has_node(node) == (old self).has_node(node) }
  }

  proof if @is_faithful() { edge_is_counted(@linker, id) }
  edge = @linker.given_edge(id)
  @linker.detach(End { edge: id, direction: :outgoing }, edge)
  @linker.detach(End { edge: id, direction: :incoming }, edge)
  @linker.remove_edge(id)
  @linker.commit()
}

pub fn Graph.retype_edge(edit self, id: EdgeId, type_name: TypeName) {
  require @turn.access is :writable
  claim if succeeds { has_committed_writes() }
  claim if fails Refusal { Store.write never called }
  claim Store.commit.calls.size <= 1
  claim if @is_faithful() {
    if (old @edges()).has(id) { succeeds } else { fails Refusal }
  }

  // That edge has this type, with the source and the target that it had, and nothing else changes.
  claim identical(@names(), old @names())
  claim if @is_faithful() and succeeds {
    (old @edges()).get(id) is some(was)
      and @linker.tables.types.find(type_name) is some(type_id)
      and @edges().get(id) == PlainEdge { source: was.source, type_id, target: was.target }
      and every other: EdgeId {
        other == id or @edges().get(other) == (old @edges()).get(other)
      }
  }

  // No node comes, goes or is regrouped, and none has more or fewer edges.
  claim if @is_faithful() and succeeds {
    has_same_counts(@linker.tables.nodes, old @linker.tables.nodes)
      and every node: NodeId { @is_regrouped(node) == (old self).is_regrouped(node) }
  }

  // Giving an edge the type that it has writes nothing.
  claim if @is_faithful()
      and (old @edges()).get(id) is some(was)
      and (old @linker).tables.types.find(type_name) == was.type_id {
    Store.write never called
  }

  proof if @is_faithful() { edge_is_counted(@linker, id) }
  edge = @linker.given_edge(id)
  if @linker.tables.types.find(type_name) == edge.type_id { return }

  type_id = @linker.tables.find_or_add_type(type_name)
  @linker.relink_edge(id, edge, type_id)
  @linker.commit()
}

fn Linker.add_node(edit self, name: NodeName?) -> NodeId {
  proved require if @is_faithful() {
    @is_sound() and (name is not some(wanted) or is_free(@tables.names, wanted))
  }

  claim if @is_faithful() {
    succeeds
      and @is_sound()
      and not (old @tables.nodes).has(result)
      and is_named(@tables.names, old @tables.names, result, name)
      and every id: NodeId {
        @tables.nodes.has(id) == (id == result or (old @tables.nodes).has(id))
      }
  }

  id = @tables.insert_node(Node {})
  proof if @is_faithful() { new_node_is_sound(old self, self, id) }
  if name is some(given) { @give_name(id, given) }
  id
}

// Stores a new edge, and attaches both of its ends.
fn Linker.link_edge(edit self, source: NodeId, type_id: TypeId, target: NodeId) -> EdgeId {
  spec added = PlainEdge { source, type_id, target }
  proved require if @is_faithful() {
    @is_sound()
      and @tables.regrouping.is_empty()
      and @tables.nodes.has(source)
      and @tables.nodes.has(target)
  }

  claim if @is_faithful() {
    succeeds
      and @is_sound()
      and not (old @plain).has(result)
      and identical(@plain, (old @plain).with_entry(result, added))
      and every id: NodeId {
        layout_of(@tables.nodes, id) == layout_of(old @tables.nodes, id)
      }
  }

  edge = Edge { type_id, links: [Link { node: source }, Link { node: target }] }
  id = @tables.insert_edge(edge)
  proof if @is_faithful() {
    new_edge_keeps_chains(@chains, @plain, old @tables.edges, id, edge)
    degree_after_adding(@plain, id, added)
  }

  @plain = proof_only(@plain.with_entry(id, added))
  @attach(End { edge: id, direction: :outgoing }, edge)
  @attach(End { edge: id, direction: :incoming }, edge)
  id
}

// The type decides which group each end is in, so the ends leave their chains while it's changed.
fn Linker.relink_edge(edit self, id: EdgeId, edge: Edge, type_id: TypeId) {
  spec now = PlainEdge { ..plain_of(edge), type_id }
  proved require if @is_faithful() {
    @is_sound() and @tables.regrouping.is_empty() and @plain.get(id) == plain_of(edge)
  }

  claim if @is_faithful() {
    succeeds
      and @is_sound()
      and identical(@plain, (old @plain).with_entry(id, now))
      and has_same_counts(@tables.nodes, old @tables.nodes)
      and every node: NodeId {
        layout_of(@tables.nodes, node) == layout_of(old @tables.nodes, node)
      }
  }

  proof if @is_faithful() { edge_is_counted(self, id) }
  @detach(End { edge: id, direction: :outgoing }, edge)
  @detach(End { edge: id, direction: :incoming }, edge)

  retyped = Edge { ..edge, type_id }
  proof if @is_faithful() {
    loose_edge_keeps_chains(@chains, @plain, @tables.edges, id, retyped)
    degree_after_retyping(@plain, id, plain_of(edge), type_id)
  }

  @tables.put_edge(id, retyped)
  @plain = proof_only(@plain.with_entry(id, now))
  @attach(End { edge: id, direction: :outgoing }, retyped)
  @attach(End { edge: id, direction: :incoming }, retyped)
}

// Frees an edge that no chain leads to any more.
fn Linker.remove_edge(edit self, id: EdgeId) {
  proved require if @is_faithful() {
    @has_sound_chains()
      and @plain.has(id)
      and not @chains.homes.has(End { edge: id, direction: :outgoing })
      and not @chains.homes.has(End { edge: id, direction: :incoming })
  }

  claim if @is_faithful() {
    succeeds and @has_sound_chains() and identical(@plain, (old @plain).without(id))
  }

  @plain = proof_only(@plain.without(id))
  @tables.remove_edge(id)
}

// Puts one end of an edge on the right chain of its node, and counts it there.
fn Linker.attach(edit self, end: End, edge: Edge) {
  spec owner = plain_of(edge).node(end.direction)
  proved require if @is_faithful() {
    @is_coherent()
      and @plain.get(end.edge) == plain_of(edge)
      and layout_of(@tables.nodes, owner) is some(:mixed | :regrouped)
      and not @chains.homes.has(end)
  }

  // This end joins a chain and is counted, and no other end or count changes.
  claim if @is_faithful() {
    succeeds
      and @is_coherent()
      and is_recounted(@tables.nodes, old @tables.nodes, owner, end.direction, 1)
      and every other: End {
        @chains.homes.has(other) == (other == end or (old @chains).homes.has(other))
      }
  }

  id = edge.link(end.direction).node
  var node = @node(id)
  proof if @is_faithful() { node_is_coherent(self, id, node) }
  match node.layout() {
    :mixed => @push_front(:mixed(id), edit node.mixed, end)
    :regrouped => @join_group(id, edit node, end, edge.type_id)
    :regrouping => fail not_regrouping(id)
  }

  spec linked = node
  node.count(end.direction) += 1
  proof if @is_faithful() { node_stays_coherent(self, linked, self, node, id) }
  @tables.put_node(id, node)
}

fn Linker.detach(edit self, end: End, edge: Edge) {
  spec owner = plain_of(edge).node(end.direction)
  proved require if @is_faithful() {
    @is_coherent()
      and @plain.get(end.edge) == plain_of(edge)
      and layout_of(@tables.nodes, owner) != :regrouping
      and @chains.homes.has(end)
      and stored_count(@tables.nodes, owner, end.direction) > 0
  }

  // This end leaves its chain and its count, and no other end or count changes.
  claim if @is_faithful() {
    succeeds
      and @is_coherent()
      and is_recounted(@tables.nodes, old @tables.nodes, owner, end.direction, -1)
      and identical(@chains.homes, (old @chains).homes.without(end))
  }

  id = edge.link(end.direction).node
  var node = @node(id)
  proof if @is_faithful() {
    node_is_coherent(self, id, node)
    end_is_at_node(self, end)
  }

  match node.layout() {
    :mixed => @unlink(:mixed(id), edit node.mixed, end)
    :regrouped => @leave_group(id, edit node, end, edge.type_id)
    :regrouping => fail not_regrouping(id)
  }

  spec unlinked = node
  count_down(edit node.count(end.direction), id)
  proof if @is_faithful() { node_stays_coherent(self, unlinked, self, node, id) }
  @tables.put_node(id, node)
}

// Whatever commit a crash goes back to, the graph was sound there.
fn Linker.commit(edit self) {
  proved require if @is_faithful() { @is_sound() }

  @tables.commit()
}

fn count_down(edit count: u32, node: NodeId) {
  claim if old count > 0 { succeeds and count == old count - 1 }

  if count == 0 {
    fail Damaged { problem: "node {node} has more edges than it has counted" }
  }

  count -= 1
}

// These read a record that the user gave, which may well not exist.
fn Linker.given_node(edit self, id: NodeId) -> Node {
  claim if @is_faithful() {
    if @tables.nodes.has(id) { succeeds and @tables.nodes.get(id) == result } else { fails Refusal }
  }

  claim visits(@tables.visited, old @tables.visited, :nodes, Int(id))

  @tables.find_node(id) else fail Refusal.no_node(id)
}

fn Linker.given_edge(edit self, id: EdgeId) -> Edge {
  claim if @is_faithful() {
    if @tables.edges.has(id) { succeeds and @tables.edges.get(id) == result } else { fails Refusal }
  }

  @tables.find_edge(id) else fail Refusal.no_edge(id)
}

// These read a record that another one refers to, so it's damage if it isn't there.
fn Linker.node(edit self, id: NodeId) -> Node {
  claim if @is_faithful() {
    if succeeds { @tables.nodes.get(id) == result } else { not @tables.nodes.has(id) }
  }

  claim visits(@tables.visited, old @tables.visited, :nodes, Int(id))

  @tables.find_node(id) else fail broken(:nodes, Int(id))
}

fn Linker.edge(edit self, id: EdgeId) -> Edge {
  claim if @is_faithful() {
    if succeeds { @tables.edges.get(id) == result } else { not @tables.edges.has(id) }
  }

  claim visits(@tables.visited, old @tables.visited, :edges, Int(id))

  @tables.find_edge(id) else fail broken(:edges, Int(id))
}

fn Linker.group(edit self, id: GroupId) -> Group {
  claim if @is_faithful() {
    if succeeds { @tables.groups.get(id) == result } else { not @tables.groups.has(id) }
  }

  claim visits(@tables.visited, old @tables.visited, :groups, Int(id))

  @tables.find_group(id) else fail broken(:groups, Int(id))
}
