// Commands and batches that use one store at the same time.
import server/scenarios {
  CommandResult, HostProcess, check_concurrent, kill, power_loss, run_command, start_command, wait,
}
import ./steps {
  NameChange, add_sample_graph, answer, graph_questions, name_questions, send, with_named_store,
  with_store,
}

table Concurrent | arguments: Str {
  add_edge       | "db add-edge 1 hates 2"
  retype_edge    | "db retype-edge 1 hates"
  delete_edge    | "db delete-edge 1"
  delete_node    | "db delete-node 2"
  read           | "db neighbors 1"
}

test "two commands at once act as if one ran after the other" (
  first: Concurrent,
  second: Concurrent,
) with scenarios {
  set_time_limit(120s)
  with_store("--crowded-at 6", () => {
    add_sample_graph()
    check_concurrent(first.arguments, second.arguments, reads: graph_questions)
  })
}

test "two changes to the names at once act as if one ran after the other" (
  first: NameChange,
  second: NameChange,
) with scenarios {
  set_time_limit(120s)
  with_named_store(() => {
    check_concurrent(first.arguments, second.arguments, reads: name_questions)
  })
}

test "a batch takes no lock until it has input, and answers before it waits for more"
    with scenarios {
  with_store("", () => {
    process = start_command("db batch")
    wait(1s)
    expect answer("add-node") == "1\n"

    process.type_text("add-node\nadd-")
    wait(1s)
    expect process.stdout() == "2\n"
    power_loss()
    expect answer("check") == "ok: 2 nodes, 0 edges, 0 groups\n"
  })
}

type Small = Int where 1 <= it <= 4

type Line =
  | add_node
  | delete_node(Small)
  | add_edge(Small, Small, Small)
  | retype_edge(Small, Small)
  | delete_edge(Small)
  | neighbors(Small)
  | counts(Small)
  | name_node(Small, Small)
  | create_edge(Small, Small)
  | delete_named(Small)

fn Line.words(self) -> Text {
  match self {
    :add_node => "add-node"
    :delete_node(node) => "delete-node {node}"
    :add_edge(source, type_number, target) => "add-edge {source} type{type_number} {target}"
    :retype_edge(edge, type_number) => "retype-edge {edge} type{type_number}"
    :delete_edge(edge) => "delete-edge {edge}"
    :neighbors(node) => "neighbors {node}"
    :counts(node) => "counts {node}"
    :name_node(node, name) => "name-node {node} name{name}"
    :create_edge(source, target) => "add-edge name{source} type1 name{target} --create"
    :delete_named(name) => "delete-node name{name}"
  }
}

// A batch that's kept open. It has been sent `line`, and waits for its newline.
type OpenBatch { process: HostProcess, line: Text = "", answers: Text = "" }

fn OpenBatch.new() -> OpenBatch { OpenBatch { process: start_command("db batch") } }

fn OpenBatch.begin_line(edit self, line: Line) {
  if not @line.is_empty() { @finish_line() }
  @line = line.words()
  @process.type_text(@line)
}

// The store in the folder model gets each line as a command of its own, with nothing else running.
fn OpenBatch.finish_line(edit self) {
  expected = if @line.is_empty() { CommandResult {} } else { run_command("model {@line}") }
  @answers.add(expected.stdout)
  @line.clear()
  @process.type_text("\n")
  wait(1s)
  expect @process.stdout() == @answers
  expect @process.exit_code() == if expected.exit_code == 0 { none } else { expected.exit_code }
  if expected.exit_code != 0 { self = OpenBatch() }
}

type Which = Int where 0 <= it <= 1
type Step = command(Line) | send(Which, Line) | begin(Which, Line) | kill(Which)
type Steps = List<Step> where it.size <= 16

test "commands and waiting batches take turns a line at a time, and none waits over a second" (
  steps: Steps,
) with scenarios {
  set_time_limit(120s)
  with_store("--crowded-at 3 --step-size 1", () => {
    expect run_command("model init --crowded-at 3 --step-size 1") == CommandResult {}
    var batches = [OpenBatch(), OpenBatch()]
    for which in [0, 1, 0, 1] {
      batches[which].begin_line(:add_node)
      batches[which].finish_line()
    }

    for step in steps {
      match step {
        :command(line) => {
          expected = run_command("model {line.words()}")
          process = start_command("db {line.words()}")
          expect process.wait_for_exit(1s) == expected.exit_code
          expect process.stdout() == expected.stdout
        }
        :send(which, line) => {
          batches[which].begin_line(line)
          batches[which].finish_line()
        }
        :begin(which, line) => batches[which].begin_line(line)
        :kill(which) => {
          batches[which].process.signal(:kill)
          batches[which] = OpenBatch()
        }
      }
    }

    for edit batch in batches {
      batch.finish_line()
      batch.process.close_input()
      expect batch.process.wait_for_exit(1s) == 0
    }

    power_loss()
    for question in ["check", "nodes", "neighbors 1", "neighbors 2", "neighbors 3", "neighbors 4"] {
      expect run_command("db {question}") == run_command("model {question}")
    }
  })
}
