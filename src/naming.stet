// Giving nodes names, and finding nodes by them.
part of graph

// A node as a command gives it.
pub type NodeRef = number(NodeId) | name(NodeName)

pub NodeRef is Shown {
  fn text(self) -> Text {
    match self {
      :number(id) => "{id}"
      :name(name) => name
    }
  }
}

pub NodeRef is FromText {
  misfit = "must be a number from 1 to 2147483647, or a valid name"

  fn read(text: Str) -> NodeRef? { NodeRef.parse(text) }
}

pub fn NodeRef.parse(text: Str) -> NodeRef? {
  if text.to_int() is some(number) { return :number(try NodeId.of(number)) }
  :name(try NodeName.of(text))
}

// Everything else works on numbers, so it can't matter how a node was given. Whether a number has
// a node is left to whatever uses it.
pub fn Graph.resolve(edit self, node: NodeRef) -> NodeId {
  match node {
    :number(id) => id
    :name(name) => @linker.tables.find_owner(name) else fail Refusal.no_name(name)
  }
}

// A node is shown by its name if it has one. It's damage if there's no such node.
pub fn Graph.label(edit self, id: NodeId) -> NodeRef {
  node = @linker.node(id)
  if @linker.tables.name_of(id, node) is some(name) { :name(name) } else { :number(id) }
}

pub fn Graph.has_names(self) -> Bool { @linker.tables.store.usage(:names).live > 0 }

// Lists every node in order of number, with its name.
pub fn Graph.nodes(edit self) -> List<(NodeId, NodeName?)> {
  var listed = List<(NodeId, NodeName?)>()
  for number in 1..=@linker.tables.store.usage(:nodes).allocated {
    id = NodeId(number)
    node = @linker.tables.find_node(id) else continue
    listed.push((id, @linker.tables.name_of(id, node)))
  }

  listed
}

// Names or renames a node.
pub fn Graph.name_node(edit self, id: NodeId, name: NodeName) {
  require @access is :writable

  _ = @linker.given_node(id)
  if @linker.tables.find_owner(name) is some(owner) {
    if owner == id { return }
    fail Refusal.name_taken(name, owner)
  }

  @linker.free_name(id)
  @linker.give_name(id, name)
  @linker.commit()
}

// Adds an edge, and in the same commit a node for each name that no node has.
pub fn Graph.add_edge_creating(
  edit self,
  source: NodeRef,
  type_name: TypeName,
  target: NodeRef,
) -> EdgeId {
  require @access is :writable

  // A write can't be undone, so any refusal has to come first.
  if source is :number(id) { _ = @linker.given_node(id) }
  if target is :number(id) { _ = @linker.given_node(id) }

  source_id = @linker.find_or_add_node(source)
  target_id = @linker.find_or_add_node(target)
  @add_edge(source_id, type_name, target_id)
}

fn Linker.find_or_add_node(edit self, node: NodeRef) -> NodeId {
  match node {
    :number(id) => id
    :name(name) => @tables.find_owner(name) else @add_node(name)
  }
}

fn Linker.give_name(edit self, id: NodeId, name: NodeName) {
  node = @node(id)
  @tables.insert_name(id, node, name)
}

fn Linker.free_name(edit self, id: NodeId) {
  node = @node(id)
  @tables.remove_name(id, node)
}
