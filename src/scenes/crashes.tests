// Kills, power cuts and failing disks.
import server/scenarios { power_loss, run_command, start_command }
import ../main { with_machine, with_programs }
import ../session
import ../store
import ./steps {
  NameChange, add_sample_graph, answer, copy_old_store, expect_all_or_nothing, graph_questions,
  name_questions, neighbor_lines, send, with_named_store, with_old_store, with_store,
}

test "whatever fails, init makes a whole store or none" with scenarios {
  with_machine(() => { expect_all_or_nothing("db init", reads: ["db check"]) })
}

test "whatever fails, a change is made completely or not at all" with scenarios {
  set_time_limit(120s)
  command = each("add-node", "add-edge 2 hates 1", "delete-edge 3", "delete-node 1")
  with_store("--crowded-at 5", () => {
    add_sample_graph()

    expect_all_or_nothing("db {command}", reads: graph_questions)
  })
}

// Edge 1 is at a regrouped node and a mixed one, and edge 3 is a loop.
test "whatever fails, an edge has its old type or its new one, at both ends" with scenarios {
  set_time_limit(120s)
  command = each("retype-edge 1 hates", "retype-edge 3 knows")
  with_store("--crowded-at 5", () => {
    add_sample_graph()
    expect_all_or_nothing("db {command}", reads: graph_questions)
  })
}

test "whatever fails, a change to the names is made completely or not at all" with scenarios {
  set_time_limit(120s)
  change = each(NameChange.all)
  with_named_store(() => {
    expect_all_or_nothing(change.arguments, reads: name_questions)
  })
}

test "whatever fails, an old store gets its first name completely or not at all" with scenarios {
  set_time_limit(120s)
  with_old_store(was_killed: false, () => {
    if each(false, true) {
      _ = answer("add-edge ann knows bob --create")
      copy_old_store(was_killed: false)
    }

    expect_all_or_nothing("db name-node 2 ann", reads: name_questions)
  })
}

test "whatever fails while a node is regrouped, its edges stay at both ends" with scenarios {
  with_store("--crowded-at 6 --step-size 2", () => {
    add_sample_graph()
    before = neighbor_lines(1)
    outcome = simulate(() => run_command("db add-edge 1 hates 3"))

    is_added = neighbor_lines(3).has("in hates node 1 edge 5")
    expect is_added or (outcome.exit_code != 0 and outcome.stdout == "")
    expected = if is_added { before + ["out hates node 3 edge 5"] } else { before }
    expect neighbor_lines(1) == expected and answer("check").starts_with("ok")

    _ = answer("add-node")
    power_loss()
    expect neighbor_lines(1) == expected and answer("check").starts_with("ok")
    expect answer("counts 1").ends_with(if is_added { "regrouped\n" } else { "mixed\n" })
  })
}

test "whatever fails, a batch keeps a prefix of its lines, with all that it answered"
    with scenarios {
  with_store("--crowded-at 3 --step-size 1", () => {
    _ = answer("add-node")
    outcome = simulate(() => run_command("db batch", "add-edge 1 is 1\n".repeat(3)))
    power_loss()

    expect answer("check").starts_with("ok")
    lines = neighbor_lines(1)
    kept = lines.size / 2
    expect outcome.stdout.count("\n") <= kept and (outcome.exit_code != 0 or kept == 3)
    expect lines
      == List.filled_by(2 * kept, i => "{["out", "in"][i % 2]} is node 1 edge {i / 2 + 1}")
  })
}

// Runs a batch that makes a checkpoint after every sync.
fn eager_batch(_name: Str) -> u8 {
  session.run_batch("db", store.Tuning { checkpoint_pages: 1 }) catch _ { return 1 }
  0
}

test "whatever fails, a batch that goes on after a checkpoint keeps what it answered"
    with scenarios {
  // The blanks are more than one read takes in, so the two edges are synced separately.
  input = "add-edge 1 is 1\n{" ".repeat(5000)}add-edge 1 has 1\n"
  with_programs(eager_batch, () => {
    _ = answer("init --crowded-at 3")
    _ = answer("add-node")
    outcome = simulate(() => run_command("", input, program: "eager"))
    power_loss()

    expect answer("check").starts_with("ok")
    kept = neighbor_lines(1).size / 2
    expect outcome.stdout.count("\n") <= kept and (outcome.exit_code != 0 or kept == 2)
  })
}

test "wherever another command is killed, a waiting batch recovers the store" with scenarios {
  with_store("--crowded-at 6 --step-size 2", () => {
    add_sample_graph()
    batch = start_command("db batch")
    send(batch, each("counts 2\n", "add-node\n"))
    before = batch.stdout()
    outcome = simulate(only: [:process_crash, :error], () => run_command("db add-edge 1 hates 3"))
    if batch.exit_code() is not none { return }  // The batch was killed in its place.

    is_added = neighbor_lines(3).has("in hates node 1 edge 5")
    expect is_added or outcome.stdout == ""
    send(batch, "counts 1\nadd-edge 2 hates 3\n")
    after = if is_added { "4 out, 2 in, regrouped\n6\n" } else { "3 out, 2 in, mixed\n5\n" }
    expect batch.stdout() == "{before}node 1: {after}"

    power_loss()
    expect answer("check").starts_with("ok")
    expect answer("counts 2") == "node 2: 1 out, 2 in, mixed\n"
  })
}
