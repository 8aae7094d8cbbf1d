// The store's records as nodes, edges and groups. Every read and write of the graph comes through
// here, so the list of visits can't leave one out.
import ./record_file { Damaged, RecordNumber, Words }
import ./records { Edge, EdgeId, Group, GroupId, Node, NodeId }
import ./store { Access, Store, Table, Tuning }
import ./type_names { TypeId, TypeName, TypeNames }

pub data Visit { table: Table, number: Int }

pub type Tables {
  pub readonly store: Store,
  pub readonly types: TypeNames,
  pub readonly visited: List<Visit>? = none,  // The records read since `start_visits`.
}

pub fn Tables.open(folder: Path, access: Access, tuning: Tuning) -> Tables {
  var store = Store.open(folder, access, tuning)
  types = TypeNames.load(edit store)
  Tables { store, types }
}

pub fn Tables.commit(edit self) { @store.commit() }
pub fn Tables.sync(edit self) { @store.sync() }
pub fn Tables.checkpoint(edit self) { @store.checkpoint() }
pub fn Tables.audit_free_list(edit self, table: Table) { @store.audit_free_list(table) }

pub fn Tables.start_visits(edit self) { @visited = List<Visit>() }
pub fn Tables.take_visits(edit self) -> List<Visit> { @visited.take() else panic("none started") }

// These return none if the record isn't in use.
pub fn Tables.find_node(edit self, id: NodeId) -> Node? {
  Node.of_words(try @read(:nodes, Int(id))) else fail broken(:nodes, Int(id))
}

pub fn Tables.find_edge(edit self, id: EdgeId) -> Edge? {
  Edge.of_words(try @read(:edges, Int(id))) else fail broken(:edges, Int(id))
}

pub fn Tables.find_group(edit self, id: GroupId) -> Group? {
  Group.of_words(try @read(:groups, Int(id))) else fail broken(:groups, Int(id))
}

fn Tables.read(edit self, table: Table, number: RecordNumber) -> Words? {
  if edit @visited is some(visited) { visited.push(Visit { table, number }) }
  @store.get(table, number)
}

pub fn broken(table: Table, number: Int) -> Damaged {
  Damaged { problem: "{table.noun} {number} is missing or malformed" }
}

pub fn Tables.insert_node(edit self, node: Node) -> NodeId {
  NodeId(@store.insert(:nodes, node.words()))
}

pub fn Tables.insert_edge(edit self, edge: Edge) -> EdgeId {
  EdgeId(@store.insert(:edges, edge.words()))
}

pub fn Tables.insert_group(edit self, group: Group) -> GroupId {
  GroupId(@store.insert(:groups, group.words()))
}

pub fn Tables.put_node(edit self, id: NodeId, node: Node) {
  @store.put(:nodes, Int(id), node.words())
}

pub fn Tables.put_edge(edit self, id: EdgeId, edge: Edge) {
  @store.put(:edges, Int(id), edge.words())
}

pub fn Tables.put_group(edit self, id: GroupId, group: Group) {
  @store.put(:groups, Int(id), group.words())
}

pub fn Tables.remove_node(edit self, id: NodeId) { @store.remove(:nodes, Int(id)) }
pub fn Tables.remove_edge(edit self, id: EdgeId) { @store.remove(:edges, Int(id)) }
pub fn Tables.remove_group(edit self, id: GroupId) { @store.remove(:groups, Int(id)) }

pub fn Tables.find_or_add_type(edit self, name: TypeName) -> TypeId {
  @types.find_or_add(edit @store, name)
}

// The nodes whose regrouping has begun and not finished are kept as a stack.
pub fn Tables.push_regrouping(edit self, id: NodeId) { @store.regrouping().push(Int(id)) }
pub fn Tables.pop_regrouping(edit self) { _ = @store.regrouping().pop() }
pub fn Tables.last_regrouping(edit self) -> NodeId? { NodeId(try @store.regrouping().last()) }
