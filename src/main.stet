// edges STORE COMMAND
import cli
import io
import system
import ./commands { Command }
import ./graph { Graph, Refusal }
import ./record_file { Damaged }
import ./store

// Keeps a graph in the folder STORE, with each edge linked into a list at both of its ends.
data Options { store: cli.File, command: Command }

Options is cli.Cli { store as "STORE", command as "COMMAND" }

table Exit | code: u8 {
  refused  | 1
  io_error | 3
  damaged  | 4
}

fn main() -> u8 {
  options = cli.read<Options>("edges") catch e { return cli.report(e) }
  run(options.store.path(), options.command) catch e {
    return match e {
      Refusal(refusal) => report(:refused, "{refusal}")
      store.NoStore(_) => report(:refused, "there's no store in that folder. Make one with init")
      store.AlreadyExists(_) => report(:refused, "that folder already has a store's files")
      store.TableFull(full) => report(:io_error, "the {full.table.name} file can't hold any more")
      io.Error(error) => report(:io_error, "{error}")
      Damaged(damage) => report(:damaged, "the store is damaged: {damage.problem}")
    }
  }

  0
}

fn run(folder: Path, command: Command) {
  match command {
    :init(settings) => store.create(folder, settings)

    // The answer is printed after the store is unlocked, so that a slow reader holds nobody up.
    else => io.write_stdout(run_one(folder, command))
  }
}

// Returns the command's answer once its change is durable.
fn run_one(folder: Path, command: Command) -> Text {
  var graph = Graph.open(folder, command.access()), answer = ""
  commands.execute(edit graph, command, edit answer)
  if command.access() is :writable {
    graph.sync()
    close(graph)
  }

  answer
}

// The journal already has every change, so a failure here loses nothing.
fn close(take graph: Graph) {
  graph.checkpoint() catch e {
    Log.line("edges: saved, but only in the journal for now: {e}")
  }
}

fn report(exit: Exit, message: Str) -> u8 {
  io.report(exit.code, "edges: {system.unquoted_line(message)}")
}
