// Giving nodes names, and finding nodes by them.
part of graph

// A node as a command gives it.
pub type NodeRef = number(NodeId) | name(NodeName)

pub NodeRef is Shown {
  fn text(self) -> Text {
    match self {
      :number(id) => "{id}"
      :name(name) => name
    }
  }
}

pub NodeRef is FromText {
  misfit = "must be a number from 1 to 2147483647, or a valid name"

  fn read(text: Str) -> NodeRef? { NodeRef.parse(text) }
}

pub fn NodeRef.parse(text: Str) -> NodeRef? {
  if text.to_int() is some(number) { return :number(try NodeId.of(number)) }
  :name(try NodeName.of(text))
}

// Everything else works on numbers, so it can't matter how a node was given. Whether a number has
// a node is left to whatever uses it.
pub fn Graph.resolve(edit self, node: NodeRef) -> NodeId {
  claim Store.write never called
  claim identical(@edges(), old @edges()) and identical(@names(), old @names())
  claim if @is_faithful() {
    if node is :name(name) and is_free(@names(), name) {
      fails Refusal
    } else {
      succeeds and stands_for(@names(), node, result)
    }
  }

  match node {
    :number(id) => id
    :name(name) => @linker.tables.find_owner(name) else fail Refusal.no_name(name)
  }
}

// A node is shown by its name if it has one. It's damage if there's no such node.
pub fn Graph.label(edit self, id: NodeId) -> NodeRef {
  claim if @is_faithful() and @has_node(id) {
    succeeds and stands_for(@names(), result, id) and (result is :name(_)) == @names().has(id)
  }

  node = @linker.node(id)
  if @linker.tables.name_of(id, node) is some(name) { :name(name) } else { :number(id) }
}

pub fn Graph.has_names(self) -> Bool { @linker.tables.store.usage(:names).live > 0 }

// Lists every node in order of number, with its name.
pub fn Graph.nodes(edit self) -> List<(NodeId, NodeName?)> {
  var listed = List<(NodeId, NodeName?)>()
  for number in 1..=@linker.tables.store.usage(:nodes).allocated {
    id = NodeId(number)
    node = @linker.tables.find_node(id) else continue
    listed.push((id, @linker.tables.name_of(id, node)))
  }

  listed
}

// Names or renames a node.
pub fn Graph.name_node(edit self, id: NodeId, name: NodeName) {
  require @turn.access is :writable
  claim if succeeds { has_committed_writes() }
  claim if fails Refusal { Store.write never called }
  claim Store.commit.calls.size <= 1
  claim if @is_faithful() {
    if (old self).has_node(id) and (is_free(old @names(), name) or (old @names()).get(id) == name) {
      succeeds
    } else {
      fails Refusal
    }
  }

  // That node has this name in place of any other, and nothing else changes.
  claim identical(@edges(), old @edges())
  claim if @is_faithful() and succeeds {
    is_named(@names(), old @names(), id, name)
      and every node: NodeId { @has_node(node) == (old self).has_node(node) }
  }

  _ = @linker.given_node(id)
  if @linker.tables.find_owner(name) is some(owner) {
    if owner == id { return }
    fail Refusal.name_taken(name, owner)
  }

  @linker.free_name(id)
  @linker.give_name(id, name)
  @linker.commit()
}

// Adds an edge, and in the same commit a node for each name that no node has.
pub fn Graph.add_edge_creating(
  edit self,
  source: NodeRef,
  type_name: TypeName,
  target: NodeRef,
) -> EdgeId {
  require @turn.access is :writable
  claim if succeeds { Store.commit returned _ and has_committed_writes() }
  claim if fails Refusal { Store.write never called }
  claim if @is_faithful() {
    if (old self).lacks_number(source) or (old self).lacks_number(target) {
      fails Refusal
    } else {
      succeeds
    }
  }

  // The new nodes and the edge are all in the first commit.
  claim before Linker.add_node(_, _) { Store.commit never called }
  claim before Store.commit(_) { Linker.link_edge returned _ }

  // One edge is added, between the nodes that were given. No other node is added or named.
  claim if @is_faithful() and succeeds {
    not (old @edges()).has(result)
      and @edges().get(result) is some(edge)
      and identical(@edges(), (old @edges()).with_entry(result, edge))
      and @linker.tables.types.find(type_name) == edge.type_id
      and stands_for(@names(), source, edge.source)
      and stands_for(@names(), target, edge.target)
      and every id: NodeId {
        if (old self).has_node(id) {
          @has_node(id) and @names().get(id) == (old @names()).get(id)
        } else {
          @has_node(id) == (id == edge.source or id == edge.target)
        }
      }
  }

  // A write can't be undone, so any refusal has to come first.
  if source is :number(id) { _ = @linker.given_node(id) }
  if target is :number(id) { _ = @linker.given_node(id) }

  source_id = @linker.find_or_add_node(source)
  target_id = @linker.find_or_add_node(target)
  @add_edge(source_id, type_name, target_id) catch Refusal(refusal) {
    fail Damaged { problem: "{refusal}, though it was just there" }
  }
}

fn Linker.find_or_add_node(edit self, node: NodeRef) -> NodeId {
  proved require if @is_faithful() {
    @is_sound() and (node is not :number(id) or @tables.nodes.has(id))
  }

  claim if @is_faithful() {
    succeeds and @is_sound() and stands_for(@tables.names, node, result) and every id: NodeId {
      if (old @tables.nodes).has(id) {
        @tables.nodes.has(id) and @tables.names.get(id) == (old @tables.names).get(id)
      } else {
        @tables.nodes.has(id) == (id == result)
      }
    }
  }

  match node {
    :number(id) => id
    :name(name) => @tables.find_owner(name) else @add_node(name)
  }
}

fn Linker.give_name(edit self, id: NodeId, name: NodeName) {
  proved require if @is_faithful() {
    @is_sound()
      and @tables.nodes.has(id)
      and not @tables.names.has(id)
      and is_free(@tables.names, name)
  }

  claim if @is_faithful() {
    succeeds
      and @is_sound()
      and is_named(@tables.names, old @tables.names, id, name)
      and every node: NodeId { @tables.nodes.has(node) == (old @tables.nodes).has(node) }
  }

  node = @node(id)
  @tables.insert_name(id, node, name)
  proof if @is_faithful() { renamed_node_is_sound(old self, self, id) }
}

fn Linker.free_name(edit self, id: NodeId) {
  proved require if @is_faithful() { @is_sound() and @tables.nodes.has(id) }
  claim if @is_faithful() {
    succeeds
      and @is_sound()
      and is_named(@tables.names, old @tables.names, id, none)
      and every node: NodeId { @tables.nodes.has(node) == (old @tables.nodes).has(node) }
  }

  node = @node(id)
  hash = node.name_hash else return
  @tables.remove_name(id, node, hash)
  proof if @is_faithful() { renamed_node_is_sound(old self, self, id) }
}

// True if a node now has this name, or none, and every other has what it had.
spec fn is_named(now: Names, before: Names, id: NodeId, name: NodeName?) -> Bool {
  now.get(id) == name and every other: NodeId { other == id or now.get(other) == before.get(other) }
}

spec fn stands_for(names: Names, node: NodeRef, id: NodeId) -> Bool {
  match node {
    :number(number) => number == id
    :name(name) => names.get(id) == name
  }
}

spec fn Graph.lacks_number(self, node: NodeRef) -> Bool {
  node is :number(id) and not @has_node(id)
}
