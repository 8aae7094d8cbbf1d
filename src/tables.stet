// The store's records as nodes, edges and groups. Every read and write of the graph comes through
// here, so the list of visits can't leave one out. It omits only what's read for a name.
//
// This is also where the graph's proofs stop. A proof can't know what a disk holds, so Tables keeps
// a picture of what it should hold, which only proofs see. They cover a run for as long as the
// store `is_faithful` to that picture: no read or write has failed, each read gave what was last
// written, and each insert took a number that wasn't in use. That a store does so is tested, in
// tables.tests, and for the names in node_names.tests and commands.tests.
import ./node_names { NodeName }
import ./record_file { RecordNumber, Words }
import ./records { Edge, EdgeId, Group, GroupId, NameHash, Node, NodeId }
import ./store { Positive, Store, Table, Tuning, broken }
import ./turns { Turn }
import ./type_names { TypeId, TypeName, TypeNames }

pub data Visit { table: Table, number: Int }

pub type Names = SpecMap<NodeId, NodeName>
pub type Owners = SpecMap<NodeName, NodeId>

// The records that are in use, the nodes whose regrouping has begun and not finished, the name that
// each node has, and the node that each name leads to.
pub spec data Picture {
  nodes: SpecMap<NodeId, Node> = SpecMap<NodeId, Node>(),
  edges: SpecMap<EdgeId, Edge> = SpecMap<EdgeId, Edge>(),
  groups: SpecMap<GroupId, Group> = SpecMap<GroupId, Group>(),
  regrouping: List<NodeId> = [],
  names: Names = Names(),
  owners: Owners = Owners(),
}

// A name leads to exactly the node that has it, and that node exists.
pub spec fn names_agree(names: Names, owners: Owners, nodes: SpecMap<NodeId, Node>) -> Bool {
  opaque
  (every id: NodeId, name: NodeName { (names.get(id) == name) == (owners.get(name) == id) })
    and every id: NodeId {
      names.has(id) == (nodes.get(id) is some(node) and node.name_hash is not none)
    }
}

pub type Tables {
  pub readonly store: Store,  // Anyone may ask about it, but only Tables changes it.
  pub readonly types: TypeNames,
  pub readonly crowded_at: Positive,  // The store's setting, where a proof can see that it's fixed.
  pub readonly visited: List<Visit>? = none,  // The records read since `start_visits`.
  found_owners: Map<Text, NodeId> = Map(),  // A bulk load asks for the same names over and over.

  // The picture is kept in parts, so that a proof can see which ones a function leaves alone.
  pub readonly nodes: ProofOnly<SpecMap<NodeId, Node>>,
  pub readonly edges: ProofOnly<SpecMap<EdgeId, Edge>>,
  pub readonly groups: ProofOnly<SpecMap<GroupId, Group>>,
  pub readonly regrouping: ProofOnly<List<NodeId>>,
  pub readonly names: ProofOnly<Names>,
  pub readonly owners: ProofOnly<Owners>,
  pub readonly is_faithful: ProofOnly<Bool> = proof_only(true),
}
  // This holds after every write, and so at every commit.
  claim if @is_faithful { names_agree(@names, @owners, @nodes) }

// No two nodes share a name.
pub proof fn names_are_unique(tables: Tables, one: NodeId, other: NodeId) {
  require tables.is_faithful, one != other, tables.names.has(one)
  claim tables.names.get(one) != tables.names.get(other)
}

pub spec fn Tables.picture(self) -> Picture {
  Picture {
    nodes: @nodes,
    edges: @edges,
    groups: @groups,
    regrouping: @regrouping,
    names: @names,
    owners: @owners,
  }
}

// `held` is what the proof supposes that the files hold.
pub fn Tables.open(turn: Turn, tuning: Tuning, held: ProofOnly<Picture>) -> Tables {
  proved require names_agree(held.names, held.owners, held.nodes)
  claim if succeeds { result.is_faithful and identical(result.picture(), held) }

  var store = Store.open(turn, tuning)
  types = TypeNames.load(edit store)
  crowded_at = store.settings().crowded_at
  Tables {
    store,
    types,
    crowded_at,
    nodes: proof_only(held.nodes),
    edges: proof_only(held.edges),
    groups: proof_only(held.groups),
    regrouping: proof_only(held.regrouping),
    names: proof_only(held.names),
    owners: proof_only(held.owners),
  }
}

// Comes before a call of the store, so that a failure leaves `is_faithful` false.
fn Tables.doubt(edit self) -> ProofOnly<Bool> { replace(edit @is_faithful, proof_only(false)) }

pub fn Tables.commit(edit self) { @store.commit() }
pub fn Tables.sync(edit self, has_looked: Bool = false) { @store.sync(has_looked) }
pub fn Tables.checkpoint(edit self) { @store.checkpoint() }

// Checks the records that aren't part of the graph: the free ones, and the names.
pub fn Tables.audit(edit self, afresh: Bool) {
  @store.audit(afresh)
  node_names.audit(edit @store)
}

pub fn Tables.start_visits(edit self) { @visited = List<Visit>() }
pub fn Tables.take_visits(edit self) -> List<Visit> { @visited.take() else panic("none started") }

// True if the list of visits has grown by just this record, or else none is being kept.
pub spec fn visits(
  now: List<Visit>?,
  before: List<Visit>?,
  table: Table,
  number: RecordNumber,
) -> Bool {
  if before is some(list) {
    now is some(longer) and longer == list + [Visit { table, number }]
  } else {
    now is none
  }
}

// These return none if the record isn't in use.
pub fn Tables.find_node(edit self, id: NodeId) -> Node? {
  claim @is_faithful == (old @is_faithful and succeeds and result == @nodes.get(id))
  claim visits(@visited, old @visited, :nodes, Int(id))

  was_faithful = @doubt()
  found = @decode(:nodes, Int(id), words => Node.of_words(words))
  @is_faithful = proof_only(was_faithful and found == @nodes.get(id))
  found
}

pub fn Tables.find_edge(edit self, id: EdgeId) -> Edge? {
  claim @is_faithful == (old @is_faithful and succeeds and result == @edges.get(id))
  claim visits(@visited, old @visited, :edges, Int(id))

  was_faithful = @doubt()
  found = @decode(:edges, Int(id), words => Edge.of_words(words))
  @is_faithful = proof_only(was_faithful and found == @edges.get(id))
  found
}

pub fn Tables.find_group(edit self, id: GroupId) -> Group? {
  claim @is_faithful == (old @is_faithful and succeeds and result == @groups.get(id))
  claim visits(@visited, old @visited, :groups, Int(id))

  was_faithful = @doubt()
  found = @decode(:groups, Int(id), words => Group.of_words(words))
  @is_faithful = proof_only(was_faithful and found == @groups.get(id))
  found
}

fn Tables.decode<T: Owned>(
  edit self,
  table: Table,
  number: RecordNumber,
  of_words: fn(Words) -> T?,
) -> T? {
  if edit @visited is some(visited) { visited.push(Visit { table, number }) }
  of_words(try @store.get(table, number)) else fail broken(table, number)
}

pub fn Tables.insert_node(edit self, node: Node) -> NodeId {
  proved require node.name_hash is none
  claim @is_faithful == (old @is_faithful and succeeds and not (old @nodes).has(result))
  claim if succeeds { identical(@nodes, (old @nodes).with_entry(result, node)) }

  was_faithful = @doubt()
  id = NodeId(@store.insert(:nodes, node.words()))
  @is_faithful = proof_only(was_faithful and not @nodes.has(id))
  @nodes = proof_only(@nodes.with_entry(id, node))
  id
}

pub fn Tables.insert_edge(edit self, edge: Edge) -> EdgeId {
  claim @is_faithful == (old @is_faithful and succeeds and not (old @edges).has(result))
  claim if succeeds { identical(@edges, (old @edges).with_entry(result, edge)) }

  was_faithful = @doubt()
  id = EdgeId(@store.insert(:edges, edge.words()))
  @is_faithful = proof_only(was_faithful and not @edges.has(id))
  @edges = proof_only(@edges.with_entry(id, edge))
  id
}

pub fn Tables.insert_group(edit self, group: Group) -> GroupId {
  claim @is_faithful == (old @is_faithful and succeeds and not (old @groups).has(result))
  claim if succeeds { identical(@groups, (old @groups).with_entry(result, group)) }

  was_faithful = @doubt()
  id = GroupId(@store.insert(:groups, group.words()))
  @is_faithful = proof_only(was_faithful and not @groups.has(id))
  @groups = proof_only(@groups.with_entry(id, group))
  id
}

// To change or free a record that isn't in use would break the free list. Nor may these cut a
// node off from its name.
pub fn Tables.put_node(edit self, id: NodeId, node: Node) {
  proved require if @is_faithful {
    @nodes.get(id) is some(was) and was.name_hash == node.name_hash
  }

  claim @is_faithful == (old @is_faithful and succeeds)
  claim identical(@nodes, (old @nodes).with_entry(id, node))

  @nodes = proof_only(@nodes.with_entry(id, node))
  @put(:nodes, Int(id), node.words())
}

pub fn Tables.put_edge(edit self, id: EdgeId, edge: Edge) {
  proved require if @is_faithful { @edges.has(id) }
  claim @is_faithful == (old @is_faithful and succeeds)
  claim identical(@edges, (old @edges).with_entry(id, edge))

  @edges = proof_only(@edges.with_entry(id, edge))
  @put(:edges, Int(id), edge.words())
}

pub fn Tables.put_group(edit self, id: GroupId, group: Group) {
  proved require if @is_faithful { @groups.has(id) }
  claim @is_faithful == (old @is_faithful and succeeds)
  claim identical(@groups, (old @groups).with_entry(id, group))

  @groups = proof_only(@groups.with_entry(id, group))
  @put(:groups, Int(id), group.words())
}

pub fn Tables.remove_node(edit self, id: NodeId) {
  proved require if @is_faithful { @nodes.has(id) and not @names.has(id) }
  claim @is_faithful == (old @is_faithful and succeeds)
  claim identical(@nodes, (old @nodes).without(id))

  @nodes = proof_only(@nodes.without(id))
  @remove(:nodes, Int(id))
}

pub fn Tables.remove_edge(edit self, id: EdgeId) {
  proved require if @is_faithful { @edges.has(id) }
  claim @is_faithful == (old @is_faithful and succeeds)
  claim identical(@edges, (old @edges).without(id))

  @edges = proof_only(@edges.without(id))
  @remove(:edges, Int(id))
}

pub fn Tables.remove_group(edit self, id: GroupId) {
  proved require if @is_faithful { @groups.has(id) }
  claim @is_faithful == (old @is_faithful and succeeds)
  claim identical(@groups, (old @groups).without(id))

  @groups = proof_only(@groups.without(id))
  @remove(:groups, Int(id))
}

fn Tables.put(edit self, table: Table, number: RecordNumber, words: Words) {
  was_faithful = @doubt()
  @store.put(table, number, words)
  @is_faithful = was_faithful
}

fn Tables.remove(edit self, table: Table, number: RecordNumber) {
  was_faithful = @doubt()
  @store.remove(table, number)
  @is_faithful = was_faithful
}

pub fn Tables.find_or_add_type(edit self, name: TypeName) -> TypeId {
  claim @is_faithful == (old @is_faithful and succeeds)
  claim if succeeds { @types.find(name) == result }

  was_faithful = @doubt()
  id = @types.find_or_add(edit @store, name)
  @is_faithful = was_faithful
  id
}

// Returns the node that has this name.
pub fn Tables.find_owner(edit self, name: NodeName) -> NodeId? {
  claim @is_faithful == (old @is_faithful and succeeds and result == @owners.get(name))
  claim if @is_faithful and succeeds {
    (result is not some(owner) or @nodes.has(owner))
      and every id: NodeId { (@names.get(id) == name) == (result == id) }
  }

  was_faithful = @doubt()
  found = @look_up(name)
  @is_faithful = proof_only(was_faithful and found == @owners.get(name))
  found
}

fn Tables.look_up(edit self, name: NodeName) -> NodeId? {
  if @found_owners.get(name) is some(id) { return id }

  id = try node_names.find(edit @store, name)
  if @found_owners.size >= @store.tuning.max_cached_names { @found_owners.clear() }
  @found_owners[name] = id
  id
}

// These take the node as it's stored.
pub fn Tables.name_of(edit self, id: NodeId, node: Node) -> NodeName? {
  proved require if @is_faithful { @nodes.get(id) == node }
  claim @is_faithful == (old @is_faithful and succeeds and result == @names.get(id))

  hash = try node.name_hash
  was_faithful = @doubt()
  name = node_names.name_of(edit @store, id, hash)
  @is_faithful = proof_only(was_faithful and @names.get(id) == name)
  name
}

pub fn Tables.insert_name(edit self, id: NodeId, node: Node, name: NodeName) {
  proved require if @is_faithful {
    @nodes.get(id) == node and not @names.has(id) and is_free(@names, name)
  }

  claim @is_faithful == (old @is_faithful and succeeds)
  claim if @is_faithful {
    identical(@names, (old @names).with_entry(id, name)) and is_renamed(@nodes, old @nodes, id)
  }

  was_faithful = @doubt()
  name_hash = node_names.add(edit @store, id, name)
  @put_node(id, Node { ..node, name_hash })
  @names = proof_only(@names.with_entry(id, name))
  @owners = proof_only(@owners.with_entry(name, id))
  @is_faithful = was_faithful
}

pub fn Tables.remove_name(edit self, id: NodeId, node: Node, hash: NameHash) {
  proved require if @is_faithful { @nodes.get(id) == node and node.name_hash == hash }
  claim @is_faithful == (old @is_faithful and succeeds)
  claim if @is_faithful {
    identical(@names, (old @names).without(id)) and is_renamed(@nodes, old @nodes, id)
  }

  was_faithful = @doubt()
  name = node_names.remove(edit @store, id, hash)
  _ = @found_owners.swap_remove(name)
  @put_node(id, Node { ..node, name_hash: none })
  @owners = proof_only(if @names.get(id) is some(freed) { @owners.without(freed) } else { @owners })
  @names = proof_only(@names.without(id))
  @is_faithful = was_faithful
}

pub spec fn is_free(names: Names, name: NodeName) -> Bool {
  every id: NodeId { names.get(id) != name }
}

// True if the node records differ only in this one's hash.
pub spec fn is_renamed(
  now: SpecMap<NodeId, Node>,
  before: SpecMap<NodeId, Node>,
  id: NodeId,
) -> Bool {
  before.get(id) is some(was)
    and now.get(id) is some(node)
    and identical(now, before.with_entry(id, Node { ..was, name_hash: node.name_hash }))
}

// The nodes whose regrouping has begun and not finished are kept as a stack.
pub fn Tables.push_regrouping(edit self, id: NodeId) {
  claim @regrouping == old @regrouping + [id]

  @store.regrouping().push(Int(id))
  @regrouping = proof_only(@regrouping + [id])
}

pub fn Tables.pop_regrouping(edit self) {
  claim @regrouping == (old @regrouping)[..max((old @regrouping).size - 1, 0)]

  _ = @store.regrouping().pop()
  @regrouping = proof_only(@regrouping[..max(@regrouping.size - 1, 0)])
}

pub fn Tables.last_regrouping(edit self) -> NodeId? {
  claim @is_faithful == (old @is_faithful and result == @regrouping.last())

  last = @store.regrouping().last().map(number => NodeId(number))
  @is_faithful = proof_only(@is_faithful and last == @regrouping.last())
  last
}
