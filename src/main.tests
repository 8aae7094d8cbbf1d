// A scene runs the real main on a simulated machine. Those here are about the command as a whole,
// and scenes/ has a file for each other subject.
import server/scenarios { run_command, start_command }
import ./scenes/files { harm }
import ./scenes/steps { answer, expect_batch, refused, with_store }

pub fn with_machine(scene: fn()) { scenarios.run(main, autostart: false, scene) }

// `other_programs` is called with the name of any program but main that the scene starts.
pub fn with_programs(other_programs: concurrent fn(Str) -> u8, scene: fn()) {
  scenarios.run(main, autostart: false, other_programs: other_programs, scene)
}

test "only init makes a store, and only once" with scenarios {
  with_store("", () => {
    expect run_command("db init") == refused("that folder already has a store's files")
    expect run_command("other add-node")
      == refused("there's no store in that folder. Make one with init")
  })
}

test "a mistaken command line exits with 2" with scenarios {
  with_store("", () => {
    for command in [
      "", "grow", "counts 0", "counts 2147483648", "counts +x", "init --step-size 0",
    ] {
      expect run_command("db {command}").exit_code == 2
    }
  })
}

test "a reader that goes away ends the tool quietly" with scenarios {
  with_store("", () => {
    process = start_command("db check")
    process.close_output()
    expect process.wait_for_exit(1m) == 141 and process.stderr() == ""
  })
}

test "a store is made, loaded and changed, and then outlives a bad receipt but not a bad journal"
    with scenarios {
  with_machine(() => {
    expect run_command("db counts 1")
      == refused("there's no store in that folder. Make one with init")
    expect answer("init --crowded-at 3 --step-size 1") == ""
    expect run_command("db init") == refused("that folder already has a store's files")

    expect_batch(
      [
        "\u{feff}add-edge ann knows bob --create\r",
        "add-edge bob likes ann\r",
        "add-edge ann knows cy --create\r",
        "counts ann\r",
        "retype-edge 1 likes\r",
        "neighbors ann --type likes --direction in\r",
        "check\r",
      ],
      [
        "1",
        "2",
        "3",
        "node ann: 2 out, 1 in, regrouped",
        "edge 1 is ann likes bob",
        "in likes node bob edge 2",
        "visited 4 records: node 1, group 1, group 2, edge 2",
        "ok: 3 nodes, 3 edges, 2 groups",
      ],
    )

    expect_batch(
      [
        "retype-edge 3 -- -x",
        "neighbors +1 --type=-x",
        "neighbors ann --type knows",
        "neighbors ann --type never",
        "check",
      ],
      [
        "edge 3 is ann -x cy",
        "out -x node cy edge 3",
        "visited 4 records: node 1, group 2, group 1, edge 3",
        "visited 2 records: node 1, group 2",
        "visited 1 record: node 1",
        "ok: 3 nodes, 3 edges, 2 groups",
      ],
    )

    expect_batch(
      [
        "delete-edge 1",
        "delete-edge 3",
        "add-edge cy knows bob",
        "add-edge cy knows cy",
        "counts ann",
        "counts cy",
        "init",
        "add-node",
      ],
      [
        "deleted edge 1",
        "deleted edge 3",
        "3",
        "1",
        "node ann: 0 out, 1 in, regrouped",
        "node cy: 2 out, 1 in, regrouped",
      ],
      exit_code: 2,
      error: "line 7: ",
    )

    harm("receipt", :rewritten(copy "junk".bytes))
    expect answer("check") == "ok: 3 nodes, 3 edges, 2 groups\n"
    harm("journal", :rewritten(copy "junk".bytes))
    outcome = run_command("db add-node")
    expect outcome.exit_code == 4 and outcome.stdout == "" and outcome.stderr.contains("damaged")
  })
}
