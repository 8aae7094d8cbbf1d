// Damage to a store's files, whether a new command finds it or a batch that was waiting.
import server/scenarios {
  CommandResult, HostProcess, kill, power_loss, read_file_bytes, run_command, start_command, wait,
  write_file,
}
import ../helpers { all_files_but, file_names }
import ../main { with_machine }
import ./files { contents_of, harm, record_files, store_files }
import ./steps {
  add_sample_graph, answer, copy_old_store, expect_batch, long_name, send, with_named_store,
  with_store,
}

test "damage to any file is reported" with scenarios {
  name = each("journal", "nodes", "edges", "groups", "types")
  with_store("--crowded-at 5", () => {
    add_sample_graph()
    expect answer("check") == "ok: 3 nodes, 4 edges, 2 groups\n"

    size = contents_of(name).size
    harm(name, each(:cut_to(size - 1), :flipped(30)))
    before = contents_of(name)
    for command in ["check", "neighbors 1", "delete-node 1", "retype-edge 1 likes"] {
      outcome = run_command("db {command}")
      expect outcome.exit_code == 4 and outcome.stdout == ""
      expect outcome.stderr.starts_with("edges: the store is damaged: ")
    }

    expect contents_of(name) == before
  })
}

// A command that doesn't read the damaged record may still work, but then it has to be right.
test "whichever record is damaged, a command reports it or gives the true answer" with scenarios {
  set_time_limit(120s)
  (name, number) = each(
    ("nodes", each(1..=3)),
    ("edges", each(1..=4)),
    ("groups", each(1, 2)),
    ("types", each(1, 2)),
  )
  word = each(0..8)
  with_store("--crowded-at 5", () => {
    add_sample_graph()
    questions = [
      "counts 1",
      "neighbors 1",
      "neighbors 1 --type likes",
      "neighbors 2",
      "neighbors 3",
    ]
    answers = questions.map(question => answer(question))

    harm(name, :flipped(32 * (number - 1) + 4 * word))
    message = "edges: the store is damaged: record {number} of the {name} file has a bad checksum\n"
    reported = CommandResult { exit_code: 4, stderr: message }
    expect run_command("db check") == reported
    for index, question in questions {
      outcome = run_command("db {question}")
      expect outcome == reported or outcome == CommandResult { stdout: answers[index] }
    }
  })
}

test "damage to a name is reported, and doesn't pass for a name that's free" with scenarios {
  set_time_limit(120s)
  (file, number) = each(("nodes", 2), ("buckets", 1), ("names", each(2..=6)))
  with_named_store(() => {
    (start, zeros) = (32 * (number - 1), List.filled(32, u8(0)))
    harm(file, each(:flipped(start + 20), :overwritten(start, zeros), :cut_to(start), :removed))

    before = store_files()
    by_name = ["counts", "add-node", "name-node 1", "add-edge --create cy is"]
    by_number: List<Text> = [
      "check",
      "nodes",
      "counts 2",
      "neighbors 1",
      "delete-node 2",
      "retype-edge 1 likes",
    ]
    for command in by_name.map(words => "{words} {long_name}") + by_number {
      outcome = run_command("db {command}")
      expect outcome.exit_code == 4 and outcome.stdout == ""
    }

    expect store_files() == before
  })
}

test "a store that has lost its journal or a record file is reported as damaged" with scenarios {
  name = each(all_files_but("receipt"))
  with_store("", () => {
    add_sample_graph()
    harm(name, :removed)
    lost = if name == "journal" { "the journal" } else { "the {name} file" }
    expect run_command("db counts 1")
      == CommandResult { exit_code: 4, stderr: "edges: the store is damaged: {lost} is missing\n" }
  })
}

test "damage to the journal that a crash left is reported, and doesn't pass for a torn end"
    with scenarios {
  (is_power_cut, quarters) = (each(true, false), each(1..=4))
  with_store("", () => {
    process = start_command("db batch")
    for line in 0..22 {
      process.type_text(if line < 2 { "add-node\n" } else { "add-edge 1 knows 2\n" })
      wait(1s)
    }

    expect process.stdout().lines().size == 22
    if is_power_cut { power_loss() } else { kill() }
    expect answer("check") == "ok: 2 nodes, 20 edges, 0 groups\n"

    harm("journal", :flipped(contents_of("journal").size * quarters / 4 - 1))
    before = store_files()
    for command in ["check", "neighbors 1", "add-node"] {
      outcome = run_command("db {command}")
      expect outcome.exit_code == 4 and outcome.stdout == ""
      expect outcome.stderr.starts_with("edges: the store is damaged: the journal has lost changes")
    }

    expect store_files() == before
  })
}

test "a journal that's older than the record files is reported, and they aren't cut to fit it"
    with scenarios {
  with_store("", () => {
    _ = answer("add-node")
    older = contents_of("journal")
    for _ in 0..3 { _ = answer("add-node") }
    harm("journal", :rewritten(older))

    before = store_files()
    message =
      "edges: the store is damaged: the nodes file has more records than the journal knows of\n"
    for command in ["check", "counts 3", "add-node"] {
      expect run_command("db {command}") == CommandResult { exit_code: 4, stderr: message }
    }

    expect store_files() == before
  })
}

test "a journal from before the first name doesn't pass for a restored backup" with scenarios {
  with_machine(() => {
    if each(false, true) {
      copy_old_store(was_killed: false)
    } else {
      for command in ["init", "add-node"] { _ = answer(command) }
    }

    older = contents_of("journal")
    _ = answer("name-node 1 ann")
    harm("journal", :rewritten(older))

    before = store_files()
    for command in ["check", "nodes", "counts ann", "counts 1", "add-node ann"] {
      expect run_command("db {command}").exit_code == 4
    }

    expect store_files() == before
  })
}

test "a batch whose store is removed while it waits exits with 3" with scenarios {
  with_store("", () => {
    batch = start_command("db batch")
    send(batch, "add-node\n")
    for name in file_names { harm(name, :removed) }
    send(batch, "add-node\n")
    expect batch.exit_code() == 3 and store_files().all(file => file is none)
  })
}

// Returns a batch that has checked a store of 1,000 edges, and waits for its next line.
fn batch_that_has_checked() -> HostProcess {
  input = "add-node\nadd-node\n{"add-edge 1 a 2\n".repeat(1000)}"
  expect run_command("db batch", input).exit_code == 0

  batch = start_command("db batch")
  send(batch, "check\n")
  expect batch.stdout() == "ok: 2 nodes, 1,000 edges, 2 groups\n"
  batch
}

test "a batch exits with 4 if a record file was cut or has grown while it waited" with scenarios {
  with_store("", () => {
    batch = batch_that_has_checked()
    harm("edges", each(:cut_to(3200), :grown_by(3200)))

    before = store_files()
    send(batch, each("check\n", "add-edge 1 c 2\n", "\n", "nonsense\n"))
    expect batch.exit_code() == 4 and batch.stdout().lines().size == 1
    expect store_files() == before
  })
}

test "a batch's check reports a record that was overwritten while it waited" with scenarios {
  with_store("", () => {
    batch = batch_that_has_checked()
    harm("edges", :overwritten(100, ['X']))

    send(batch, "check\n")
    expect batch.exit_code() == 4 and batch.stderr() == run_command("db check").stderr
  })
}

test "a batch writes a new receipt if the old one was removed while it waited" with scenarios {
  with_store("", () => {
    batch = start_command("db batch")
    send(batch, "add-node\n")
    harm("receipt", :removed)
    send(batch, "add-node\n")
    expect batch.stdout() == "1\n2\n" and read_file_bytes("db/receipt")?.size == 12
  })
}

// Returns a batch that has every page in its cache, and perhaps some changes in the journal.
fn batch_with_full_cache() -> HostProcess {
  _ = answer("add-edge cy likes ann --create")
  batch = start_command("db batch")
  send(batch, "check\n{each("", "add-edge bob hates di --create\n")}")
  batch
}

// The batch has to take `line` just as a new command does, on a copy of the store.
fn expect_same_as_new_command(batch: HostProcess, line: Str) {
  (files, printed) = (store_files(), batch.stdout())
  for index, name in file_names {
    if files[index] is some(contents) { write_file("model/{name}", contents) }
  }

  expected = run_command("model {line}")
  send(batch, "{line}\n")
  batch.close_input()
  expect batch.wait_for_exit(1s) == expected.exit_code
  expect batch.stdout() == printed + expected.stdout and batch.stderr() == expected.stderr
  expect run_command("db check") == run_command("model check")
}

test "whatever befalls a file while a batch waits, its next line goes as a new command would"
    with scenarios {
  set_time_limit(120s)
  name = each(file_names)
  with_named_store(() => {
    _ = answer("name-node 2 bob")
    older = contents_of(name)
    batch = batch_with_full_cache()
    size = contents_of(name).size
    harm(
      name,
      each(
        :flipped(each(0, size * 3 / 4)),
        :cut_to(each(size - 1, 0)),
        :grown_by(each(32, 3200)),
        :rewritten(older),
        :swapped_for_copy,
        :removed,
      ),
    )

    expect_same_as_new_command(batch, each("check", "neighbors 1", "add-edge 1 is 2"))

    // A batch is a writer, so it recovers the store even for a question.
    _ = run_command("model batch")
    expect record_files() == file_names[2..].map(file => read_file_bytes("model/{file}"))
  })
}

test "wherever a bit has rotted, a batch's check gives a new command's verdict" with scenarios {
  (name, quarters) = (each(file_names), each(0..4))
  with_named_store(() => {
    _ = answer("name-node 2 bob")
    batch = batch_with_full_cache()
    harm(name, :rotted(contents_of(name).size * quarters / 4))
    expect_same_as_new_command(batch, "check")
  })
}

test "a batch's check sees the lines before it, and an emptied file stops the next batch"
    with scenarios {
  with_store("", () => {
    expect_batch(
      [
        "add-edge ann knows bob --create",
        "check",
        "add-edge ann likes cy --create",
        "add-edge bob knows cy",
        "check",
      ],
      ["1", "ok: 2 nodes, 1 edge, 0 groups", "2", "3", "ok: 3 nodes, 3 edges, 0 groups"],
    )

    expect answer("neighbors ann --direction out") == """
      out knows node bob edge 1
      out likes node cy edge 2
      visited 3 records: node 1, edge 2, edge 1

      """
    expect_batch(
      ["delete-edge 1", "delete-edge 2", "check", "counts cy"],
      [
        "deleted edge 1",
        "deleted edge 2",
        "ok: 3 nodes, 1 edge, 0 groups",
        "node cy: 0 out, 1 in, mixed",
      ],
    )

    harm("edges", :cut_to(0))
    message = "edges: the store is damaged: the edges file is too short\n"
    reported = CommandResult { exit_code: 4, stderr: message }
    expect run_command("db batch", "counts cy\n") == reported
    expect run_command("db batch", "add-edge ann knows bob\n") == reported
    expect run_command("db check") == reported
  })
}
