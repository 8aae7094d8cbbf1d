// These tests run the real main on a simulated machine.
import server/scenarios { run_command, start_command }
import ./scenes/files { harm, record_files, store_files }
import ./scenes/steps { add_sample_graph, answer, expect_batch, refused, with_store }

pub fn with_machine(scene: fn()) { scenarios.run(main, autostart: false, scene) }

// `other_programs` is called with the name of any program but main that the scene starts.
pub fn with_programs(other_programs: concurrent fn(Str) -> u8, scene: fn()) {
  scenarios.run(main, autostart: false, other_programs: other_programs, scene)
}

test "nodes are added and deleted, and a deleted node's number is used again" with scenarios {
  with_store("", () => {
    expect answer("add-node") == "1\n"
    expect answer("add-node") == "2\n"
    expect answer("counts 1") == "node 1: 0 out, 0 in, mixed\n"
    expect answer("delete-node 1") == "deleted node 1 and 0 edges\n"
    expect run_command("db counts 1") == refused("there's no node 1")
    expect run_command("db delete-node 1") == refused("there's no node 1")
    expect answer("add-node") == "1\n"
  })
}

test "loops and parallel edges are counted as they come and go" with scenarios {
  with_store("", () => {
    add_sample_graph()
    expect answer("counts 1") == "node 1: 3 out, 2 in, mixed\n"
    expect answer("delete-edge 2") == "deleted edge 2\n"
    expect answer("counts 2") == "node 2: 0 out, 1 in, mixed\n"
    expect answer("delete-node 1") == "deleted node 1 and 3 edges\n"
    expect answer("counts 2") == "node 2: 0 out, 0 in, mixed\n"
    expect answer("counts 3") == "node 3: 0 out, 0 in, mixed\n"
  })
}

test "neighbors are listed with the records visited" with scenarios {
  with_store("", () => {
    add_sample_graph()
    visited = "visited 6 records: node 1, edge 4, edge 3, edge 3, edge 2, edge 1\n"
    knows = "out knows node 2 edge 1\nout knows node 2 edge 2\n"
    likes_in = "in likes node 1 edge 3\nin likes node 3 edge 4\n"
    expect answer("neighbors 1") == "{knows}out likes node 1 edge 3\n{likes_in}{visited}"
    expect answer("neighbors 1 --type knows") == knows + visited
    expect answer("neighbors 1 --direction in") == likes_in + visited
    expect answer("neighbors 1 --type hates") == "visited 1 record: node 1\n"
    expect run_command("db neighbors 4") == refused("there's no node 4")
  })
}

test "a crowded node is regrouped, and a question then walks only the chains it needs"
    with scenarios {
  with_store("--crowded-at 5", () => {
    add_sample_graph()
    expect answer("counts 1") == "node 1: 3 out, 2 in, regrouped\n"
    expect answer("counts 2") == "node 2: 0 out, 2 in, mixed\n"
    expect answer("neighbors 1 --type knows") == """
      out knows node 2 edge 1
      out knows node 2 edge 2
      visited 4 records: node 1, group 2, edge 1, edge 2

      """
    expect answer("neighbors 1 --type likes --direction out") == """
      out likes node 1 edge 3
      visited 4 records: node 1, group 2, group 1, edge 3

      """

    for edge in 1..=4 { _ = answer("delete-edge {edge}") }
    expect answer("counts 1") == "node 1: 0 out, 0 in, regrouped\n"
    expect answer("check") == "ok: 3 nodes, 0 edges, 0 groups\n"
  })
}

test "a refused command changes nothing" with scenarios {
  with_store("", () => {
    add_sample_graph()
    before = store_files()
    expect run_command("db add-edge 1 new 4") == refused("there's no node 4")
    expect run_command("db add-edge 4 new 1") == refused("there's no node 4")
    expect run_command("db delete-edge 5") == refused("there's no edge 5")
    expect run_command("db retype-edge 5 new") == refused("there's no edge 5")
    expect run_command("db add-edge 1 'two words' 2").exit_code == 2
    expect run_command("db retype-edge 1 'two words'").exit_code == 2
    expect store_files() == before
  })
}

test "only init makes a store, and only once" with scenarios {
  with_store("", () => {
    expect run_command("db init") == refused("that folder already has a store's files")
    expect run_command("other add-node")
      == refused("there's no store in that folder. Make one with init")
  })
}

test "a mistaken command line exits with 2" with scenarios {
  with_store("", () => {
    for command in [
      "", "grow", "counts 0", "counts 2147483648", "counts +x", "init --step-size 0",
    ] {
      expect run_command("db {command}").exit_code == 2
    }
  })
}

test "a reader that goes away ends the tool quietly" with scenarios {
  with_store("", () => {
    process = start_command("db check")
    process.close_output()
    expect process.wait_for_exit(1m) == 141 and process.stderr() == ""
  })
}

test "a node is found and shown by its name, until it's renamed or deleted" with scenarios {
  with_store("", () => {
    expect answer("nodes") == ""
    expect run_command("db counts x") == refused("there's no node named x")
    expect answer("add-node ann") == "1\n" and answer("add-node") == "2\n"
    expect answer("add-edge ann knows 2") == "1\n"
    expect answer("name-node 2 bob") == "node 2 is bob\n"
    expect answer("name-node bob rob") == "node 2 is rob\n"
    expect run_command("db neighbors bob") == refused("there's no node named bob")
    expect answer("neighbors 1") == "out knows node rob edge 1\nvisited 2 records: node 1, edge 1\n"
    expect answer("counts 2") == "node rob: 0 out, 1 in, mixed\n"

    expect answer("delete-node ann") == "deleted node ann and 1 edge\n"
    expect answer("add-node") == "1\n" and answer("nodes") == "1\n2 rob\n"
    expect run_command("db counts ann") == refused("there's no node named ann")
  })
}

test "a name that's taken or unknown is refused, and nothing changes" with scenarios {
  with_store("", () => {
    long = "é".repeat(127) + "x"
    for name in ["ann", "bob"] { _ = answer("add-node {name}") }
    before = store_files()
    expect run_command("db add-node ann") == refused("node 1 already has the name ann")
    expect run_command("db name-node bob ann") == refused("node 1 already has the name ann")
    expect run_command("db name-node 3 ann") == refused("there's no node 3")
    expect run_command("db add-edge ann new Bob") == refused("there's no node named Bob")
    expect run_command("db add-edge 3 new Bob") == refused("there's no node named Bob")
    expect run_command("db add-edge cy new 3 --create") == refused("there's no node 3")
    expect run_command("db add-edge 3 new cy --create") == refused("there's no node 3")
    expect run_command("db delete-node {long}") == refused("there's no node named {long}")
    expect store_files() == before
  })
}

test "a word that can't be a name is a mistake" with scenarios {
  with_store("", () => {
    _ = answer("add-node")
    words: List<Text> = [
      "a\u{7}",
      "a\u{a0}b",
      "-a",
      "+a",
      "-1",
      "0",
      "9".repeat(30),
      "x".repeat(256),
    ]
    for word in words {
      for command in [
        "add-node",
        "name-node 1",
        "counts",
        "add-edge 1 is",
        "add-edge --create a is",
      ] {
        expect run_command("db {command} -- {word}").exit_code == 2
        expect run_command("db batch", "{command} {word}\n").exit_code == 2
      }
    }

    for command in ["add-node 1", "add-node +1", "name-node 1 007"] {
      expect run_command("db {command}").exit_code == 2
    }

    expect answer("counts +1") == answer("counts 001") and answer("nodes") == "1\n"
  })
}

test "a graph is loaded, asked about and changed by name" with scenarios {
  with_store("--crowded-at 4", () => {
    long = "é".repeat(127) + "x"
    expect_batch(
      [
        "nodes",
        "add-node ann",
        "add-node",
        "add-node bob",
        "add-edge ann knows bob",
        "add-edge 2 likes ann",
        "neighbors ann",
        "counts 3",
        "nodes",
      ],
      [
        "1",
        "2",
        "3",
        "1",
        "2",
        "out knows node bob edge 1",
        "in likes node 2 edge 2",
        "visited 3 records: node 1, edge 2, edge 1",
        "node bob: 0 out, 1 in, mixed",
        "1 ann",
        "2",
        "3 bob",
      ],
    )

    expect_batch(
      [
        "add-edge Ann knows 7up --create",
        "add-edge knows knows knows --create",
        "add-edge ann likes 1 --create",
        "counts ann",
        "neighbors ann --type knows",
        "nodes",
      ],
      [
        "3",
        "4",
        "5",
        "node ann: 2 out, 2 in, regrouped",
        "out knows node bob edge 1",
        "visited 3 records: node 1, group 2, edge 1",
        "1 ann",
        "2",
        "3 bob",
        "4 Ann",
        "5 7up",
        "6 knows",
      ],
    )

    expect run_command("db add-edge zoë knows 99 --create") == refused("there's no node 99")
    expect_batch(
      [
        "check", "name-node 2 zoë", "name-node bob rob", "name-node rob rob", "add-node bob",
        "name-node zoë 7up",
      ],
      ["ok: 6 nodes, 5 edges, 2 groups", "node 2 is zoë", "node 3 is rob", "node 3 is rob", "7"],
      exit_code: 1,
      error: "line 6: node 5 already has the name 7up",
    )

    expect_batch(
      ["neighbors zoë", "delete-node 3", "add-node", "nodes", "counts rob"],
      [
        "out likes node ann edge 2",
        "visited 2 records: node 2, edge 2",
        "deleted node rob and 1 edge",
        "3",
        "1 ann",
        "2 zoë",
        "3",
        "4 Ann",
        "5 7up",
        "6 knows",
        "7 bob",
      ],
      exit_code: 1,
      error: "line 5: there's no node named rob",
    )

    expect_batch(
      ["add-node rob", "check", "add-node rob"],
      ["8", "ok: 8 nodes, 4 edges, 1 group"],
      exit_code: 1,
      error: "line 3: node 8 already has the name rob",
    )

    expect_batch(
      ["add-node {long}", "counts {long}", "add-node 007"],
      ["9", "node {long}: 0 out, 0 in, mixed"],
      exit_code: 2,
      error: "line 3: NAME",
    )
  })
}

test "an edge's type is changed, alone or in a batch" with scenarios {
  with_store("", () => {
    expect_batch(["add-edge ann knwos bob --create"], ["1"])
    expect answer("retype-edge 1 knows") == "edge 1 is ann knows bob\n"
    expect_batch(
      ["neighbors ann --type knows", "neighbors bob", "neighbors bob --type knwos"],
      [
        "out knows node bob edge 1",
        "visited 2 records: node 1, edge 1",
        "in knows node ann edge 1",
        "visited 2 records: node 2, edge 1",
        "visited 2 records: node 2, edge 1",
      ],
    )

    expect_batch(
      [
        "add-node",
        "add-edge ann knows 3",
        "add-edge ann knows 3",
        "retype-edge 3 likes",
        "retype-edge 3 likes",
        "neighbors 3",
      ],
      [
        "3",
        "2",
        "3",
        "edge 3 is ann likes 3",
        "edge 3 is ann likes 3",
        "in knows node ann edge 2",
        "in likes node ann edge 3",
        "visited 3 records: node 3, edge 3, edge 2",
      ],
    )

    expect_batch(
      [
        "add-edge bob likes bob",
        "retype-edge 4 admires",
        "neighbors bob --type admires",
        "counts bob",
      ],
      [
        "4",
        "edge 4 is bob admires bob",
        "out admires node bob edge 4",
        "in admires node bob edge 4",
        "visited 4 records: node 2, edge 4, edge 4, edge 1",
        "node bob: 1 out, 2 in, mixed",
      ],
    )

    expect_batch(
      ["retype-edge 2 likes", "delete-edge 2", "retype-edge 1 likes", "retype-edge 2 knows"],
      ["edge 2 is ann likes 3", "deleted edge 2", "edge 1 is ann likes bob"],
      exit_code: 1,
      error: "line 4: there's no edge 2",
    )

    expect_batch(
      ["add-edge bob knows ann", "check", "retype-edge 1"],
      ["2", "ok: 3 nodes, 4 edges, 0 groups"],
      exit_code: 2,
      error: "line 3: ",
    )
  })
}

test "an edge can be given just the types that add-edge takes" with scenarios {
  with_store("", () => {
    add_sample_graph()
    types: List<Text> = ["7", "-x", "help", "é".repeat(200)]
    for word in types {
      expect answer("retype-edge 4 -- {word}") == "edge 4 is 3 {word} 1\n"
      expect answer("neighbors 3 --type={word}").starts_with("out {word} node 1 edge 4\n")
    }

    before = record_files()
    for operands in ["", "1", "new", "0 new", "2147483648 new", "1 -x", "1 a b", "1 a\u{7}"] {
      expect run_command("db retype-edge {operands}").exit_code == 2
      expect run_command("db batch", "retype-edge {operands}\n").exit_code == 2
    }

    expect record_files() == before
    expect run_command("--help").stdout.contains("retype-edge EDGE TYPE")
  })
}

test "giving an edge the type that it has changes no record" with scenarios {
  with_store(each("", "--crowded-at 5"), () => {
    add_sample_graph()
    before = record_files()
    expect answer("retype-edge 1 knows") == "edge 1 is 1 knows 2\n"
    expect record_files() == before
  })
}

test "a store is made, loaded and changed, and then outlives a bad receipt but not a bad journal"
    with scenarios {
  with_machine(() => {
    expect run_command("db counts 1")
      == refused("there's no store in that folder. Make one with init")
    expect answer("init --crowded-at 3 --step-size 1") == ""
    expect run_command("db init") == refused("that folder already has a store's files")

    expect_batch(
      [
        "\u{feff}add-edge ann knows bob --create\r",
        "add-edge bob likes ann\r",
        "add-edge ann knows cy --create\r",
        "counts ann\r",
        "retype-edge 1 likes\r",
        "neighbors ann --type likes --direction in\r",
        "check\r",
      ],
      [
        "1",
        "2",
        "3",
        "node ann: 2 out, 1 in, regrouped",
        "edge 1 is ann likes bob",
        "in likes node bob edge 2",
        "visited 4 records: node 1, group 1, group 2, edge 2",
        "ok: 3 nodes, 3 edges, 2 groups",
      ],
    )

    expect_batch(
      [
        "retype-edge 3 -- -x",
        "neighbors +1 --type=-x",
        "neighbors ann --type knows",
        "neighbors ann --type never",
        "check",
      ],
      [
        "edge 3 is ann -x cy",
        "out -x node cy edge 3",
        "visited 4 records: node 1, group 2, group 1, edge 3",
        "visited 2 records: node 1, group 2",
        "visited 1 record: node 1",
        "ok: 3 nodes, 3 edges, 2 groups",
      ],
    )

    expect_batch(
      [
        "delete-edge 1",
        "delete-edge 3",
        "add-edge cy knows bob",
        "add-edge cy knows cy",
        "counts ann",
        "counts cy",
        "init",
        "add-node",
      ],
      [
        "deleted edge 1",
        "deleted edge 3",
        "3",
        "1",
        "node ann: 0 out, 1 in, regrouped",
        "node cy: 2 out, 1 in, regrouped",
      ],
      exit_code: 2,
      error: "line 7: ",
    )

    harm("receipt", :rewritten(copy "junk".bytes))
    expect answer("check") == "ok: 3 nodes, 3 edges, 2 groups\n"
    harm("journal", :rewritten(copy "junk".bytes))
    outcome = run_command("db add-node")
    expect outcome.exit_code == 4 and outcome.stdout == "" and outcome.stderr.contains("damaged")
  })
}
