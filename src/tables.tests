import system { FakeDisk }
import ./records { Link }
import ./store { Settings }

with Fs, Disk, FileInfo, FileControl = FakeDisk.new()

// The same as a Picture, in a form that a test can use.
data Model {
  nodes: Map<NodeId, Node> = Map(),
  edges: Map<EdgeId, Edge> = Map(),
  groups: Map<GroupId, Group> = Map(),
  regrouping: List<NodeId> = [],
}

type Few = Int where 1 <= it <= 4
type Record = node(Node) | edge(Edge) | group(Group)
type Ending = dropped | synced | checkpointed

type Step =
  | insert(Record)
  | put(Few, Record)
  | remove(Few, Table)
  | add_type(TypeName)
  | push_regrouping(NodeId)
  | pop_regrouping
  | commit
  | reopen(Ending)

fn open_tables(access: turns.Access) -> Tables {
  Tables.open(turns.Turn.wait("db", access), Tuning { max_clean_pages: 1 }, proof_only(Picture {}))
}

fn take_step(edit tables: Tables, edit model: Model, step: Step) {
  match step {
    :insert(:node(node)) => expect model.nodes.put(tables.insert_node(node), node) is none
    :insert(:edge(edge)) => expect model.edges.put(tables.insert_edge(edge), edge) is none
    :insert(:group(group)) => expect model.groups.put(tables.insert_group(group), group) is none
    :put(number, :node(node)) => if model.nodes.has(NodeId(number)) {
      tables.put_node(NodeId(number), node)
      model.nodes[NodeId(number)] = node
    }
    :put(number, :edge(edge)) => if model.edges.has(EdgeId(number)) {
      tables.put_edge(EdgeId(number), edge)
      model.edges[EdgeId(number)] = edge
    }
    :put(number, :group(group)) => if model.groups.has(GroupId(number)) {
      tables.put_group(GroupId(number), group)
      model.groups[GroupId(number)] = group
    }
    :remove(number, :nodes) => if model.nodes.swap_remove(NodeId(number)) is not none {
      tables.remove_node(NodeId(number))
    }
    :remove(number, :edges) => if model.edges.swap_remove(EdgeId(number)) is not none {
      tables.remove_edge(EdgeId(number))
    }
    :remove(number, :groups) => if model.groups.swap_remove(GroupId(number)) is not none {
      tables.remove_group(GroupId(number))
    }
    :add_type(name) => {
      id = tables.find_or_add_type(name)
      expect tables.types.name(id) == name
    }
    :push_regrouping(id) => {
      tables.push_regrouping(id)
      model.regrouping.push(id)
    }
    :pop_regrouping => {
      tables.pop_regrouping()
      _ = model.regrouping.pop()
    }
    :remove(_, :types | :names | :buckets) | :commit | :reopen(_) => {}
  }
}

fn expect_faithful(edit tables: Tables, model: Model) {
  tables.store.audit()
  for table in Table.all {
    for number in 1..=tables.store.usage(table).allocated + 1 {
      expect tables.find_node(NodeId(number)) == model.nodes.get(NodeId(number))
      expect tables.find_edge(EdgeId(number)) == model.edges.get(EdgeId(number))
      expect tables.find_group(GroupId(number)) == model.groups.get(GroupId(number))
    }
  }

  expect tables.last_regrouping() == model.regrouping.last()
}

// This is what the graph's proofs take for granted.
test "a store is faithful to what's written, and opens as its last synced commit left it" (
  steps: List<Step>,
) {
  store.create("db", Settings {})
  var tables = open_tables(:writable), model = Model {}, committed = Model {}, saved = Model {}

  // With these, most steps find a record to work on.
  seeds: List<Record> = [
    :node(Node {}),
    :edge(Edge { type_id: 1, links: [Link { node: 1 }; 2] }),
    :group(Group { type_id: 1, node: 1, next: none }),
  ]

  for step in seeds.flat_map(record => List.filled(3, Step.insert(record))) + [:commit] + steps {
    take_step(edit tables, edit model, step)
    if step is :commit | :reopen(:checkpointed) {
      tables.commit()
      committed = model
    }

    if step is :reopen(ending) {
      if ending is :synced { tables.sync() }
      if ending is :checkpointed { tables.checkpoint() }
      if ending is not :dropped { saved = committed }
      _ = take tables
      (model, committed) = (saved, saved)

      var reader = open_tables(:read_only)
      expect_faithful(edit reader, model)
      _ = take reader
      tables = open_tables(:writable)
    }

    expect_faithful(edit tables, model)
  }
}
