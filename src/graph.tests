import io
import random
import system { FakeDisk }
import ./helpers { open_store }
import ./store { Settings }

with Fs, Disk, FileInfo, FileControl = FakeDisk.new()

// The cache is as small as it can be, so that pages keep being dropped and read again.
fn open_graph(access: turns.Access) -> Graph {
  Graph.open(Turn.wait("db", access), Tuning { max_clean_pages: 1 })
}

fn new_graph(settings: Settings) -> Graph {
  store.create("db", settings)
  open_graph(:writable)
}

// The model is a plain list of edges, which every question searches from start to end.
data ModelEdge { id: EdgeId, source: NodeId, type_name: Text, target: NodeId }
data Model { nodes: List<NodeId> = [], edges: List<ModelEdge> = [], crowded: Set<NodeId> = Set() }

fn Model.neighbors(self, node: NodeId, filter: Filter) -> List<(EdgeId, Direction, Text, NodeId)> {
  var found = List<(EdgeId, Direction, Text, NodeId)>()
  for edge in @edges.sorted_by(edge => edge.id) {
    if filter.type_name is some(name) and name != edge.type_name { continue }
    if edge.source == node and filter.direction != :incoming {
      found.push((edge.id, :outgoing, edge.type_name, edge.target))
    }

    if edge.target == node and filter.direction != :outgoing {
      found.push((edge.id, :incoming, edge.type_name, edge.source))
    }
  }

  found
}

fn every_filter() -> List<Filter> {
  names: List<TypeName?> = [none, "a", "b", "c"]
  directions: List<Direction?> = [none, :outgoing, :incoming]
  names.flat_map(type_name => directions.map(direction => Filter { type_name, direction }))
}

fn expect_agreement(edit graph: Graph, model: Model) {
  totals = graph.audit()
  expect totals.nodes == model.nodes.size and totals.edges == model.edges.size

  for id in model.nodes {
    node = graph.given_node(id)
    expect node.count(:outgoing) == model.edges.count(edge => edge.source == id)
    expect node.count(:incoming) == model.edges.count(edge => edge.target == id)
    expect node.is_crowded == model.crowded.has(id)

    for filter in every_filter() {
      found = graph.neighbors(id, filter)
      listed = found.neighbors.map(
        it => (it.end.edge, it.end.direction, Text(graph.type_name(it.type_id)), it.node)
      )

      expect listed == model.neighbors(id, filter)

      // A regrouped node reads the edges that it lists, and no others.
      if node.layout() is :regrouped {
        walked = found.visited.filter(visit => visit.table is :edges).map(visit => visit.number)
        expect walked.sorted() == listed.map(it => Int(it.0))
      }
    }
  }
}

// With so few nodes and types, loops and parallel edges are common.
type Few = Int where 1 <= it <= 4
type Threshold = Int where 1 <= it <= 12
type Kind = a | b | c

type Step =
  | add_node
  | delete_node(Few)
  | add_edges(source: Few, kind: Kind, target: Few, count: Few)
  | delete_edge(pick: u8)
  | retype_edge(pick: u8, kind: Kind)
  | reopen(after_checkpoint: Bool)

fn take_step(edit graph: Graph, edit model: Model, step: Step) {
  match step {
    :add_node => {
      id = graph.add_node()
      expect not model.nodes.has(id)
      model.nodes.push(id)
    }
    :delete_node(number) => {
      id = NodeId(number)
      if not model.nodes.has(id) {
        expect graph.delete_node(id) fails Refusal.no_node(_)
        return
      }

      count_before = model.edges.size
      _ = model.crowded.swap_remove(id)
      model.nodes.retain(node => node != id)
      model.edges.retain(edge => edge.source != id and edge.target != id)
      expect graph.delete_node(id) == count_before - model.edges.size
    }
    :add_edges(from, kind, to, count) => for _ in 0..count {
      (source, target) = (NodeId(from), NodeId(to))
      if not model.nodes.has(source) or not model.nodes.has(target) {
        expect graph.add_edge(source, kind.name, target) fails Refusal.no_node(_)
        return
      }

      id = graph.add_edge(source, kind.name, target)
      expect not model.edges.any(edge => edge.id == id)
      model.edges.push(ModelEdge { id, source, type_name: kind.name, target })
      for node in [source, target] {
        if model.neighbors(node, Filter {}).size
            >= graph.linker.tables.store.settings().crowded_at {
          model.crowded.add(node)
          expect graph.given_node(node).layout() is :regrouped
        }
      }
    }
    :delete_edge(pick) => if not model.edges.is_empty() {
      id = model.edges.remove(Int(pick) % model.edges.size).id
      graph.delete_edge(id)
      expect graph.delete_edge(id) fails Refusal.no_edge(_)
      expect graph.retype_edge(id, "a") fails Refusal.no_edge(_)
    }
    :retype_edge(pick, kind) => if not model.edges.is_empty() {
      at = Int(pick) % model.edges.size
      model.edges[at].type_name = kind.name
      graph.retype_edge(model.edges[at].id, kind.name)
    }
    :reopen(_) => {}
  }
}

test "a graph agrees with a plain list of edges" (
  steps: List<Step>,
  crowded_at: Threshold,
  step_size: Few,
) {
  var graph = new_graph(Settings { crowded_at, step_size }), model = Model {}
  for _ in 0..3 { take_step(edit graph, edit model, :add_node) }
  for step in steps {
    take_step(edit graph, edit model, step)
    if step is :reopen(after_checkpoint) {
      if after_checkpoint { graph.checkpoint() } else { graph.sync() }
      _ = take graph
      graph = open_graph(:writable)
    }

    expect_agreement(edit graph, model)
  }
}

// Generated lists of steps are short, so this one grows chains across several pages.
test "a long run agrees with the plain list too" {
  set_time_limit(120s)
  var graph = new_graph(Settings {}), model = Model {}, rng = random.new(each(1, 2))
  for _ in 0..4 { take_step(edit graph, edit model, :add_node) }
  for turn in 1..=600 {
    [source, target, count] = List.filled_by(3, _ => 1 + rng.below(4)) else panic("there are three")
    step: Step = if rng.below(2) == 0 {
      :add_edges(source, Kind.all[rng.below(3)], target, count)
    } else {
      :delete_edge(u8(rng.below(256)))
    }

    take_step(edit graph, edit model, step)
    take_step(edit graph, edit model, :retype_edge(u8(rng.below(256)), Kind.all[rng.below(3)]))
    if turn % 150 == 0 {
      take_step(edit graph, edit model, :delete_node(source))
      take_step(edit graph, edit model, :add_node)
      graph.checkpoint()
      expect_agreement(edit graph, model)
    }
  }

  expect graph.linker.tables.store.usage(:edges).allocated > 128
}

// Each node is mixed or regrouped, and type c is new. Groups are made, shared and emptied.
test "any edge can be given any type, and then its old one again" {
  var graph = new_graph(Settings { crowded_at: each(1, 5, 50) }), model = Model {}
  steps: List<Step> = [
    :add_node,
    :add_node,
    :add_edges(1, :a, 2, 3),
    :add_edges(1, :b, 1, 1),
    :add_edges(2, :a, 1, 1),
  ]

  for step in steps { take_step(edit graph, edit model, step) }
  pick = u8(each(0..5))
  old_kind = Kind.from_name(model.edges[Int(pick)].type_name) else panic("it came from a Kind")
  for kind in [each(Kind.all), old_kind] {
    take_step(edit graph, edit model, :retype_edge(pick, kind))
    expect_agreement(edit graph, model)
  }
}

// The last edge crowds both of its nodes, and the journal is then cut short at every fifth byte.
test "a regrouping that stops anywhere can be read, and the next writer finishes it" {
  set_time_limit(120s)
  var graph = new_graph(Settings { crowded_at: 5, step_size: 2 }), before = Model {}
  steps: List<Step> = [
    :add_node,
    :add_node,
    :add_edges(1, :a, 2, 2),
    :add_edges(1, :b, 1, 1),
    :add_edges(2, :c, 2, 1),
  ]

  for step in steps { take_step(edit graph, edit before, step) }
  graph.checkpoint()
  start = Fs.files["db/journal"].size

  // The crash comes before the sync has finished, so there's no new receipt.
  old_receipt = copy Fs.files["db/receipt"]
  var after = copy before
  take_step(edit graph, edit after, :add_edges(2, :b, 1, 1))
  graph.sync()
  _ = take graph

  files = copy Fs.files
  var layouts_seen = List<(Layout, Layout)>()
  for size in start..files["db/journal"].size + 5 by 5 {
    Fs.files = files
    Fs.files["db/journal"].truncate(size)
    Fs.files["db/receipt"] = old_receipt

    var reader = open_graph(:read_only)
    model = if reader.audit().edges == after.edges.size { after } else { before }
    expect_agreement(edit reader, model)
    layouts_seen.push_unique((reader.given_node(1).layout(), reader.given_node(2).layout()))
    _ = take reader

    var writer = open_graph(:writable)
    expect_agreement(edit writer, model)
    expect model.crowded.all(id => writer.given_node(id).layout() is :regrouped)
  }

  expect layouts_seen == [
    (:mixed, :mixed),
    (:regrouping, :regrouping),
    (:regrouped, :regrouping),
    (:regrouped, :regrouped),
  ]
}

// Node 1 is regrouped, and node 2 isn't. There's a loop, parallel edges, and a free node and edge.
fn sample_graph() -> Graph {
  var graph = new_graph(Settings { crowded_at: 5 })
  [one, two, three] = List.filled_by(3, _ => graph.add_node()) else panic("there are three")
  _ = graph.add_edge(one, "a", two)
  _ = graph.add_edge(one, "a", two)
  _ = graph.add_edge(one, "b", one)
  _ = graph.add_edge(two, "b", one)
  _ = graph.add_edge(three, "a", one)
  _ = graph.delete_node(three)
  graph
}

// Pauses a graph, and resumes it in a new turn.
fn resumed(take graph: Graph) -> Graph {
  graph.sync()
  paused = graph.pause()
  :resumed(kept) = paused.resume(Turn.wait("db", :writable)) else panic("nobody else has been here")
  kept
}

test "a sync looks at the files, unless a resumed turn has nothing to save" {
  (is_resumed, has_change) = (each(false, true), each(false, true))
  var graph = sample_graph()
  if is_resumed { graph = resumed(graph) } else { graph.sync() }
  if each(false, true) { _ = graph.audit() }
  if has_change { _ = graph.add_node() }

  io.remove("db/types")
  if is_resumed and not has_change {
    graph.sync()
  } else {
    expect graph.sync() fails io.Error { reason: :changed, .. }
  }
}

test "only the first audit after each pause reads the journal again" {
  var graph = sample_graph()
  for _ in 0..each(1, 2) {
    _ = graph.audit()
    graph = resumed(graph)
  }

  if each(false, true) {
    _ = graph.audit()
    Fs.files["db/journal"][30] ^= 1
    expect graph.audit().edges == 4
  } else {
    Fs.files["db/journal"][30] ^= 1
    expect graph.audit() fails Damaged { .. }
  }
}

// Closes a graph, and returns its store for a test to tamper with.
fn into_store(take graph: Graph) -> Store {
  graph.sync()
  _ = take graph
  open_store(:writable)
}

fn audit_of(take store: Store) -> Totals {
  store.commit()
  store.sync()
  _ = take store
  var graph = open_graph(:read_only)
  graph.audit()
}

// These changes have good checksums, as a bug's would.
test "the audit notices a change to any link or count" {
  var store = into_store(sample_graph())
  (table, number, index) = each(
    (Table.nodes, each(1, 2), each(1..5)),
    (Table.groups, each(1, 2), each(1..7)),
    (Table.edges, each(1..=4), each(1..7)),
  )

  var words = store.get(table, number) else panic("the sample has it")
  value = u32(each(0..12))
  if words[index] == value { return }
  words[index] = value
  store.put(table, number, words)
  expect audit_of(store) fails Damaged { .. }
}

test "the audit notices an edge that's linked at only one end" {
  var graph = sample_graph()
  graph.linker.detach(End { edge: 1, direction: each(Direction.all) }, graph.linker.edge(1))
  expect graph.audit() fails Damaged { problem: "edge 1 can't be reached from one of its ends" }
}

test "the audit notices a record that was freed twice" {
  var store = into_store(sample_graph())
  store.remove(:edges, 5)
  expect audit_of(store) fails Damaged { problem: "the free list of the edges file is wrong" }
}
