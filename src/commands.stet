// The commands, and what each one prints.
import cli
import ./graph { Filter, Graph }
import ./records { EdgeId, NodeId }
import ./store { Access, Settings }
import ./type_names { TypeName }

pub type Command =
  | init(Settings)  // create an empty store
  | add_node  // add a node, and print its number
  | delete_node(node: NodeId)  // delete a node and its edges
  | add_edge(source: NodeId, type: TypeName, target: NodeId)  // add an edge, and print its number
  | delete_edge(edge: EdgeId)  // delete an edge
  | neighbors(node: NodeId, Filter)  // list a node's neighbors, and the records visited
  | counts(node: NodeId)  // print the edge counts that a node stores
  | check  // check every record, link and count
  | batch  // run a command from each line of standard input

pub Command is cli.Cli

// Reads a line of a batch just as the command line would be read.
pub fn parse(words: [Str]) -> Command {
  parse_plain_change(words) else cli.parse<Command>("edges", words)
}

// The general parser takes longer than adding an edge does, so the lines of a bulk load skip it.
fn parse_plain_change(words: [Str]) -> Command? {
  match words {
    ["add-node"] => :add_node
    ["add-edge", source, type_name, target] if not type_name.starts_with("-") => :add_edge(
      try NodeId.of(try source.parse_digits(10)),
      try TypeName.of(type_name),
      try NodeId.of(try target.parse_digits(10)),
    )
    ["delete-edge", edge] => :delete_edge(try EdgeId.of(try edge.parse_digits(10)))
    else => none
  }
}

pub fn Command.access(self) -> Access {
  match self {
    :init(_) | :batch | :add_node | :delete_node(_) | :add_edge(_, _, _) | :delete_edge(_) =>
      :writable
    :neighbors(_, _) | :counts(_) | :check => :read_only
  }
}

// Runs a command on an open graph, and adds its answer to `out`.
pub fn execute(edit graph: Graph, command: Command, edit out: Text) {
  match command {
    :init(_) | :batch => panic("the callers handle the commands that open a store")
    :add_node => out.add("{graph.add_node()}\n")
    :delete_node(id) => {
      edge_count = graph.delete_node(id)
      out.add("deleted node {id} and {edge_count.with_noun("edge", "edges")}\n")
    }
    :add_edge(source, type_name, target) => out.add("{graph.add_edge(source, type_name, target)}\n")
    :delete_edge(id) => {
      graph.delete_edge(id)
      out.add("deleted edge {id}\n")
    }
    :neighbors(id, filter) => print_neighbors(edit graph, id, filter, edit out)
    :counts(id) => {
      node = graph.given_node(id)
      out.add("node {id}: {node.counts[0]} out, {node.counts[1]} in, {node.layout().name}\n")
    }
    :check => {
      totals = graph.audit()
      out.add("ok: {totals.nodes.with_noun("node", "nodes")}, ")
      out.add("{totals.edges.with_noun("edge", "edges")}, ")
      out.add("{totals.groups.with_noun("group", "groups")}\n")
    }
  }
}

fn print_neighbors(edit graph: Graph, id: NodeId, filter: Filter, edit out: Text) {
  found = graph.neighbors(id, filter)
  for neighbor in found.neighbors {
    type_name = graph.type_name(neighbor.type_id)
    out.add(
      "{neighbor.end.direction.word} {type_name} node {neighbor.node} edge {neighbor.end.edge}\n"
    )
  }

  out.add("visited {found.visited.size.with_noun("record", "records")}:")
  for index, visit in found.visited {
    out.add("{if index == 0 { "" } else { "," }} {visit.table.noun} {visit.number}")
  }

  out.add("\n")
}
