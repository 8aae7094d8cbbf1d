// What the scenes share: running commands on the store in db, and the stores that they start with.
import server/scenarios {
  CommandResult, HostProcess, check_all_or_nothing, run_command, wait, write_file,
}
import ../main { with_machine }

pub fn refused(message: Str) -> CommandResult {
  CommandResult { exit_code: 1, stderr: "edges: {message}\n" }
}

// Runs a command that has to succeed, and returns what it prints.
pub fn answer(command: Str) -> Text {
  outcome = run_command("db {command}")
  expect outcome.exit_code == 0 and outcome.stderr == ""
  outcome.stdout
}

pub fn expect_batch(lines: [Text], answers: [Text], exit_code: u8 = 0, error: Str = "") {
  outcome = run_command("db batch", lines.join("\n") + "\n")
  expect outcome.stdout == answers.join("\n") + "\n" and outcome.exit_code == exit_code
  expect outcome.stderr.contains(error) and outcome.stderr.is_empty() == error.is_empty()
}

// Gives an open batch some lines, and time to answer them.
pub fn send(batch: HostProcess, lines: Str) {
  batch.type_text(lines)
  wait(1s)
}

// The lines of a node's neighbors, without the records visited.
pub fn neighbor_lines(node: Int) -> List<Text> {
  answer("neighbors {node}")
    .lines()
    .filter(line => not line.starts_with("visited"))
    .map(x => Text(x))
}

// The answers to these show the state of the sample graph, and of the named store.
pub const graph_questions: List<Text> = [
  "db check", "db counts 1", "db neighbors 1", "db neighbors 2",
]

pub const name_questions: List<Text> = ["db check", "db nodes", "db neighbors ann"]

// Each journal has a random salt, so no two are the same, and nor are their receipts.
const salted_files: List<Text> = ["db/journal", "db/receipt"]

pub fn expect_all_or_nothing(arguments: Str, reads: [Text]) {
  check_all_or_nothing(arguments, reads: reads, ignored_files: salted_files)
}

// Runs a scene on a machine that has an empty store in the folder db.
pub fn with_store(settings: Str, scene: fn()) {
  with_machine(() => {
    expect run_command("db init {settings}") == CommandResult {}
    scene()
  })
}

// Node 1 has two parallel edges to node 2, a loop, and an edge from node 3.
pub fn add_sample_graph() {
  for _ in 0..3 { _ = answer("add-node") }
  for index, edge in ["1 knows 2", "1 knows 2", "1 likes 1", "3 likes 1"] {
    expect answer("add-edge {edge}") == "{index + 1}\n"
  }
}

// With ann's, this name's five records fill the first row of buckets, so one more splits it.
pub const long_name: Text = "b".repeat(80)

// Ann knows the node with the long name, and one more edge crowds either of them.
pub fn with_named_store(scene: fn()) {
  with_store("--crowded-at 2", () => {
    _ = answer("add-edge ann knows {long_name} --create")
    scene()
  })
}

// Each kind of change to the names of that store.
pub table NameChange | arguments: Str {
  add_node           | "db add-node cy"
  rename             | "db name-node 1 cy"
  delete_node        | "db delete-node ann"
  create_edge        | "db add-edge cy likes di --create"
}

// The program wrote these before nodes had names. Each has the sample graph, crowded at 5, and a
// kill left most of the second in its journal.
const closed_old_store = embed "../../test/old_stores/closed/"
const killed_old_store = embed "../../test/old_stores/killed/"

pub fn copy_old_store(was_killed: Bool) {
  if was_killed {
    for (name, contents) in killed_old_store { write_file("db/{name}", contents) }
  } else {
    for (name, contents) in closed_old_store { write_file("db/{name}", contents) }
  }
}

pub fn with_old_store(was_killed: Bool, scene: fn()) {
  with_machine(() => {
    copy_old_store(was_killed)
    scene()
  })
}
