// The commands, and what each one prints.
import cli
import ./graph { Filter, Graph, NodeRef, Refusal, has_committed_writes }
import ./node_names { NodeName }
import ./records { EdgeId }
import ./store { Settings, Store }
import ./turns { Access }
import ./type_names { TypeName }

pub type Command =
  | init(Settings)                            // create an empty store
  | add_node(name: NodeName?)                 // add a node, and print its number
  | name_node(node: NodeRef, name: NodeName)  // name or rename a node
  | delete_node(node: NodeRef)                // delete a node and its edges
  // add an edge, and print its number
  | add_edge(source: NodeRef, type: TypeName, target: NodeRef, EdgeOptions)
  | retype_edge(edge: EdgeId, type: TypeName)  // change an edge's type
  | delete_edge(edge: EdgeId)                  // delete an edge
  | nodes                                      // list every node, with its name
  | neighbors(node: NodeRef, Filter)           // list a node's neighbors, and the records visited
  | counts(node: NodeRef)                      // print the edge counts that a node stores
  | check                                      // check every record, link, count and name
  | batch                                      // run a command from each line of standard input

pub Command is cli.Cli

pub data EdgeOptions {
  create: Bool = false,  // first add a node for each name that no node has
}

pub EdgeOptions is cli.Cli

// Reads a line of a batch just as the command line would be read.
pub fn parse(words: [Str]) -> Command {
  parse_plain_change(words) else cli.parse<Command>("edges", words)
}

// The general parser takes longer than adding an edge does, so the lines of a bulk load skip it.
fn parse_plain_change(words: [Str]) -> Command? {
  match words {
    ["add-node"] => :add_node(none)
    ["add-node", name] => :add_node(try NodeName.of(name))
    ["add-edge", source, type_name, target] | ["add-edge", source, type_name, target, "--create"]
      if not type_name.starts_with("-") => :add_edge(
        try NodeRef.parse(source),
        try TypeName.of(type_name),
        try NodeRef.parse(target),
        EdgeOptions { create: words.size == 5 },
      )
    ["retype-edge", edge, type_name] if not type_name.starts_with("-") =>
      :retype_edge(try EdgeId.of(try edge.parse_digits(10)), try TypeName.of(type_name))
    ["delete-edge", edge] => :delete_edge(try EdgeId.of(try edge.parse_digits(10)))
    else => none
  }
}

pub fn Command.access(self) -> Access {
  match self {
    :init(_) | :batch | :add_node(_) | :name_node(_, _) | :delete_node(_) => :writable
    :add_edge(_, _, _, _) | :retype_edge(_, _) | :delete_edge(_) => :writable
    :nodes | :neighbors(_, _) | :counts(_) | :check => :read_only
  }
}

// Runs a command on an open graph, and adds its answer to `out`.
pub fn execute(edit graph: Graph, command: Command, edit out: Text) {
  claim if succeeds { has_committed_writes() }
  claim if fails Refusal { Store.write never called }

  match command {
    :init(_) | :batch => panic("the callers handle the commands that open a store")
    :add_node(name) => out.add("{graph.add_node(name)}\n")
    :name_node(given, name) => {
      id = graph.resolve(given)
      graph.name_node(id, name)
      out.add("node {id} is {name}\n")
    }
    :delete_node(given) => {
      id = graph.resolve(given)
      _ = graph.given_node(id)
      label = graph.label(id)
      edge_count = graph.delete_node(id)
      out.add("deleted node {label} and {edge_count.with_noun("edge", "edges")}\n")
    }
    :add_edge(source, type_name, target, options) => if options.create {
      out.add("{graph.add_edge_creating(source, type_name, target)}\n")
    } else {
      (source_id, target_id) = (graph.resolve(source), graph.resolve(target))
      out.add("{graph.add_edge(source_id, type_name, target_id)}\n")
    }
    :retype_edge(id, type_name) => {
      // The names are read first, so that a damaged one stops the change.
      (source_id, target_id) = graph.edge_nodes(id)
      (source, target) = (graph.label(source_id), graph.label(target_id))
      graph.retype_edge(id, type_name)
      out.add("edge {id} is {source} {type_name} {target}\n")
    }
    :delete_edge(id) => {
      graph.delete_edge(id)
      out.add("deleted edge {id}\n")
    }
    :nodes => for (id, name) in graph.nodes() {
      out.add(if name is some(text) { "{id} {text}\n" } else { "{id}\n" })
    }
    :neighbors(given, filter) => print_neighbors(edit graph, given, filter, edit out)
    :counts(given) => {
      id = graph.resolve(given)
      node = graph.given_node(id)
      label = graph.label(id)
      out.add("node {label}: {node.counts[0]} out, {node.counts[1]} in, {node.layout().name}\n")
    }
    :check => {
      totals = graph.audit()
      out.add("ok: {totals.nodes.with_noun("node", "nodes")}, ")
      out.add("{totals.edges.with_noun("edge", "edges")}, ")
      out.add("{totals.groups.with_noun("group", "groups")}\n")
    }
  }
}

fn print_neighbors(edit graph: Graph, given: NodeRef, filter: Filter, edit out: Text) {
  id = graph.resolve(given)
  found = graph.neighbors(id, filter)
  for neighbor in found.neighbors {
    // A store with no names is spared reading each far node.
    label: NodeRef = if graph.has_names() {
      graph.label(neighbor.node)
    } else {
      :number(neighbor.node)
    }

    type_name = graph.type_name(neighbor.type_id)
    out.add("{neighbor.end.direction.word} {type_name} node {label} edge {neighbor.end.edge}\n")
  }

  out.add("visited {found.visited.size.with_noun("record", "records")}:")
  for index, visit in found.visited {
    out.add("{if index == 0 { "" } else { "," }} {visit.table.noun} {visit.number}")
  }

  out.add("\n")
}
