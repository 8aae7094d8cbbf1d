// Adding, deleting and following edges, and changing their types.
import server/scenarios { run_command }
import ./files { record_files, store_files }
import ./steps { add_sample_graph, answer, expect_batch, refused, with_store }

test "nodes are added and deleted, and a deleted node's number is used again" with scenarios {
  with_store("", () => {
    expect answer("add-node") == "1\n"
    expect answer("add-node") == "2\n"
    expect answer("counts 1") == "node 1: 0 out, 0 in, mixed\n"
    expect answer("delete-node 1") == "deleted node 1 and 0 edges\n"
    expect run_command("db counts 1") == refused("there's no node 1")
    expect run_command("db delete-node 1") == refused("there's no node 1")
    expect answer("add-node") == "1\n"
  })
}

test "loops and parallel edges are counted as they come and go" with scenarios {
  with_store("", () => {
    add_sample_graph()
    expect answer("counts 1") == "node 1: 3 out, 2 in, mixed\n"
    expect answer("delete-edge 2") == "deleted edge 2\n"
    expect answer("counts 2") == "node 2: 0 out, 1 in, mixed\n"
    expect answer("delete-node 1") == "deleted node 1 and 3 edges\n"
    expect answer("counts 2") == "node 2: 0 out, 0 in, mixed\n"
    expect answer("counts 3") == "node 3: 0 out, 0 in, mixed\n"
  })
}

test "neighbors are listed with the records visited" with scenarios {
  with_store("", () => {
    add_sample_graph()
    visited = "visited 6 records: node 1, edge 4, edge 3, edge 3, edge 2, edge 1\n"
    knows = "out knows node 2 edge 1\nout knows node 2 edge 2\n"
    likes_in = "in likes node 1 edge 3\nin likes node 3 edge 4\n"
    expect answer("neighbors 1") == "{knows}out likes node 1 edge 3\n{likes_in}{visited}"
    expect answer("neighbors 1 --type knows") == knows + visited
    expect answer("neighbors 1 --direction in") == likes_in + visited
    expect answer("neighbors 1 --type hates") == "visited 1 record: node 1\n"
    expect run_command("db neighbors 4") == refused("there's no node 4")
  })
}

test "a crowded node is regrouped, and a question then walks only the chains it needs"
    with scenarios {
  with_store("--crowded-at 5", () => {
    add_sample_graph()
    expect answer("counts 1") == "node 1: 3 out, 2 in, regrouped\n"
    expect answer("counts 2") == "node 2: 0 out, 2 in, mixed\n"
    expect answer("neighbors 1 --type knows") == """
      out knows node 2 edge 1
      out knows node 2 edge 2
      visited 4 records: node 1, group 2, edge 1, edge 2

      """
    expect answer("neighbors 1 --type likes --direction out") == """
      out likes node 1 edge 3
      visited 4 records: node 1, group 2, group 1, edge 3

      """

    for edge in 1..=4 { _ = answer("delete-edge {edge}") }
    expect answer("counts 1") == "node 1: 0 out, 0 in, regrouped\n"
    expect answer("check") == "ok: 3 nodes, 0 edges, 0 groups\n"
  })
}

test "a refused command changes nothing" with scenarios {
  with_store("", () => {
    add_sample_graph()
    before = store_files()
    expect run_command("db add-edge 1 new 4") == refused("there's no node 4")
    expect run_command("db add-edge 4 new 1") == refused("there's no node 4")
    expect run_command("db delete-edge 5") == refused("there's no edge 5")
    expect run_command("db retype-edge 5 new") == refused("there's no edge 5")
    expect run_command("db add-edge 1 'two words' 2").exit_code == 2
    expect run_command("db retype-edge 1 'two words'").exit_code == 2
    expect store_files() == before
  })
}

test "an edge's type is changed, alone or in a batch" with scenarios {
  with_store("", () => {
    expect_batch(["add-edge ann knwos bob --create"], ["1"])
    expect answer("retype-edge 1 knows") == "edge 1 is ann knows bob\n"
    expect_batch(
      ["neighbors ann --type knows", "neighbors bob", "neighbors bob --type knwos"],
      [
        "out knows node bob edge 1",
        "visited 2 records: node 1, edge 1",
        "in knows node ann edge 1",
        "visited 2 records: node 2, edge 1",
        "visited 2 records: node 2, edge 1",
      ],
    )

    expect_batch(
      [
        "add-node",
        "add-edge ann knows 3",
        "add-edge ann knows 3",
        "retype-edge 3 likes",
        "retype-edge 3 likes",
        "neighbors 3",
      ],
      [
        "3",
        "2",
        "3",
        "edge 3 is ann likes 3",
        "edge 3 is ann likes 3",
        "in knows node ann edge 2",
        "in likes node ann edge 3",
        "visited 3 records: node 3, edge 3, edge 2",
      ],
    )

    expect_batch(
      [
        "add-edge bob likes bob",
        "retype-edge 4 admires",
        "neighbors bob --type admires",
        "counts bob",
      ],
      [
        "4",
        "edge 4 is bob admires bob",
        "out admires node bob edge 4",
        "in admires node bob edge 4",
        "visited 4 records: node 2, edge 4, edge 4, edge 1",
        "node bob: 1 out, 2 in, mixed",
      ],
    )

    expect_batch(
      ["retype-edge 2 likes", "delete-edge 2", "retype-edge 1 likes", "retype-edge 2 knows"],
      ["edge 2 is ann likes 3", "deleted edge 2", "edge 1 is ann likes bob"],
      exit_code: 1,
      error: "line 4: there's no edge 2",
    )

    expect_batch(
      ["add-edge bob knows ann", "check", "retype-edge 1"],
      ["2", "ok: 3 nodes, 4 edges, 0 groups"],
      exit_code: 2,
      error: "line 3: ",
    )
  })
}

test "an edge can be given just the types that add-edge takes" with scenarios {
  with_store("", () => {
    add_sample_graph()
    types: List<Text> = ["7", "-x", "help", "é".repeat(200)]
    for word in types {
      expect answer("retype-edge 4 -- {word}") == "edge 4 is 3 {word} 1\n"
      expect answer("neighbors 3 --type={word}").starts_with("out {word} node 1 edge 4\n")
    }

    before = record_files()
    for operands in ["", "1", "new", "0 new", "2147483648 new", "1 -x", "1 a b", "1 a\u{7}"] {
      expect run_command("db retype-edge {operands}").exit_code == 2
      expect run_command("db batch", "retype-edge {operands}\n").exit_code == 2
    }

    expect record_files() == before
    expect run_command("--help").stdout.contains("retype-edge EDGE TYPE")
  })
}

test "giving an edge the type that it has changes no record" with scenarios {
  with_store(each("", "--crowded-at 5"), () => {
    add_sample_graph()
    before = record_files()
    expect answer("retype-edge 1 knows") == "edge 1 is 1 knows 2\n"
    expect record_files() == before
  })
}
