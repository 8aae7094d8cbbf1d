// Naming nodes, and using their names.
import server/scenarios { run_command }
import ./files { store_files }
import ./steps { answer, expect_batch, refused, with_store }

test "a node is found and shown by its name, until it's renamed or deleted" with scenarios {
  with_store("", () => {
    expect answer("nodes") == ""
    expect run_command("db counts x") == refused("there's no node named x")
    expect answer("add-node ann") == "1\n" and answer("add-node") == "2\n"
    expect answer("add-edge ann knows 2") == "1\n"
    expect answer("name-node 2 bob") == "node 2 is bob\n"
    expect answer("name-node bob rob") == "node 2 is rob\n"
    expect run_command("db neighbors bob") == refused("there's no node named bob")
    expect answer("neighbors 1") == "out knows node rob edge 1\nvisited 2 records: node 1, edge 1\n"
    expect answer("counts 2") == "node rob: 0 out, 1 in, mixed\n"

    expect answer("delete-node ann") == "deleted node ann and 1 edge\n"
    expect answer("add-node") == "1\n" and answer("nodes") == "1\n2 rob\n"
    expect run_command("db counts ann") == refused("there's no node named ann")
  })
}

test "a name that's taken or unknown is refused, and nothing changes" with scenarios {
  with_store("", () => {
    long = "é".repeat(127) + "x"
    for name in ["ann", "bob"] { _ = answer("add-node {name}") }
    before = store_files()
    expect run_command("db add-node ann") == refused("node 1 already has the name ann")
    expect run_command("db name-node bob ann") == refused("node 1 already has the name ann")
    expect run_command("db name-node 3 ann") == refused("there's no node 3")
    expect run_command("db add-edge ann new Bob") == refused("there's no node named Bob")
    expect run_command("db add-edge 3 new Bob") == refused("there's no node named Bob")
    expect run_command("db add-edge cy new 3 --create") == refused("there's no node 3")
    expect run_command("db add-edge 3 new cy --create") == refused("there's no node 3")
    expect run_command("db delete-node {long}") == refused("there's no node named {long}")
    expect store_files() == before
  })
}

test "a word that can't be a name is a mistake" with scenarios {
  with_store("", () => {
    _ = answer("add-node")
    words: List<Text> = [
      "a\u{7}",
      "a\u{a0}b",
      "-a",
      "+a",
      "-1",
      "0",
      "9".repeat(30),
      "x".repeat(256),
    ]
    for word in words {
      for command in [
        "add-node",
        "name-node 1",
        "counts",
        "add-edge 1 is",
        "add-edge --create a is",
      ] {
        expect run_command("db {command} -- {word}").exit_code == 2
        expect run_command("db batch", "{command} {word}\n").exit_code == 2
      }
    }

    for command in ["add-node 1", "add-node +1", "name-node 1 007"] {
      expect run_command("db {command}").exit_code == 2
    }

    expect answer("counts +1") == answer("counts 001") and answer("nodes") == "1\n"
  })
}

test "a graph is loaded, asked about and changed by name" with scenarios {
  with_store("--crowded-at 4", () => {
    long = "é".repeat(127) + "x"
    expect_batch(
      [
        "nodes",
        "add-node ann",
        "add-node",
        "add-node bob",
        "add-edge ann knows bob",
        "add-edge 2 likes ann",
        "neighbors ann",
        "counts 3",
        "nodes",
      ],
      [
        "1",
        "2",
        "3",
        "1",
        "2",
        "out knows node bob edge 1",
        "in likes node 2 edge 2",
        "visited 3 records: node 1, edge 2, edge 1",
        "node bob: 0 out, 1 in, mixed",
        "1 ann",
        "2",
        "3 bob",
      ],
    )

    expect_batch(
      [
        "add-edge Ann knows 7up --create",
        "add-edge knows knows knows --create",
        "add-edge ann likes 1 --create",
        "counts ann",
        "neighbors ann --type knows",
        "nodes",
      ],
      [
        "3",
        "4",
        "5",
        "node ann: 2 out, 2 in, regrouped",
        "out knows node bob edge 1",
        "visited 3 records: node 1, group 2, edge 1",
        "1 ann",
        "2",
        "3 bob",
        "4 Ann",
        "5 7up",
        "6 knows",
      ],
    )

    expect run_command("db add-edge zoë knows 99 --create") == refused("there's no node 99")
    expect_batch(
      [
        "check", "name-node 2 zoë", "name-node bob rob", "name-node rob rob", "add-node bob",
        "name-node zoë 7up",
      ],
      ["ok: 6 nodes, 5 edges, 2 groups", "node 2 is zoë", "node 3 is rob", "node 3 is rob", "7"],
      exit_code: 1,
      error: "line 6: node 5 already has the name 7up",
    )

    expect_batch(
      ["neighbors zoë", "delete-node 3", "add-node", "nodes", "counts rob"],
      [
        "out likes node ann edge 2",
        "visited 2 records: node 2, edge 2",
        "deleted node rob and 1 edge",
        "3",
        "1 ann",
        "2 zoë",
        "3",
        "4 Ann",
        "5 7up",
        "6 knows",
        "7 bob",
      ],
      exit_code: 1,
      error: "line 5: there's no node named rob",
    )

    expect_batch(
      ["add-node rob", "check", "add-node rob"],
      ["8", "ok: 8 nodes, 4 edges, 1 group"],
      exit_code: 1,
      error: "line 3: node 8 already has the name rob",
    )

    expect_batch(
      ["add-node {long}", "counts {long}", "add-node 007"],
      ["9", "node {long}: 0 out, 0 in, mixed"],
      exit_code: 2,
      error: "line 3: NAME",
    )
  })
}
