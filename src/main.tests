// These tests run the real main on a simulated machine.
import server/scenarios { CommandResult, run_command }

// Runs a scene on a machine that has an empty store in the folder db.
fn with_store(settings: Str, scene: fn()) {
  scenarios.run(main, autostart: false, () => {
    expect run_command("db init {settings}") == CommandResult {}
    scene()
  })
}

// Runs a command that has to succeed, and returns what it prints.
fn answer(command: Str) -> Text {
  outcome = run_command("db {command}")
  expect outcome.exit_code == 0 and outcome.stderr == ""
  outcome.stdout
}

fn refused(message: Str) -> CommandResult {
  CommandResult { exit_code: 1, stderr: "edges: {message}\n" }
}

test "nodes are added and deleted, and a deleted node's number is used again" with scenarios {
  with_store("", () => {
    expect answer("add-node") == "1\n"
    expect answer("add-node") == "2\n"
    expect answer("counts 1") == "node 1: 0 out, 0 in\n"
    expect answer("delete-node 1") == "deleted node 1\n"
    expect run_command("db counts 1") == refused("there's no node 1")
    expect run_command("db delete-node 1") == refused("there's no node 1")
    expect answer("add-node") == "1\n"
  })
}

test "only init makes a store, and only once" with scenarios {
  with_store("", () => {
    expect run_command("db init") == refused("that folder already has a store's files")
    expect run_command("other add-node")
      == refused("there's no store in that folder. Make one with init")
  })
}

test "a mistaken command line exits with 2" with scenarios {
  with_store("", () => {
    for command in ["", "grow", "counts 0", "counts 2147483648", "counts x", "init --step-size 0"] {
      expect run_command("db {command}").exit_code == 2
    }
  })
}
