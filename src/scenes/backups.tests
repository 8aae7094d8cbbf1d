// Restoring a backup while a batch waits. test/backup.py tries README.md's commands.
import server/scenarios { power_loss, read_file_bytes, start_command, wait }
import ./files { harm, restore, store_files }
import ./steps { add_sample_graph, answer, send, with_store }

test "a backup that's restored while a batch waits for input is left as it is" with scenarios {
  with_store("", () => {
    add_sample_graph()
    backup = store_files()
    _ = answer("delete-node 1")

    process = start_command("db batch")
    process.type_text("counts 2\n")
    wait(1s)
    restore(backup)
    process.close_input()
    exit_code = process.wait_for_exit(1m)

    expect answer("check") == "ok: 3 nodes, 4 edges, 0 groups\n" and store_files() == backup
    expect exit_code == 0
  })
}

test "whenever a backup was made, a waiting batch goes on with it once it's restored"
    with scenarios {
  with_store("", () => {
    if each(false, true) { _ = answer("add-node") }
    if each(false, true) and read_file_bytes("db/receipt") is not none { harm("receipt", :removed) }

    batch = start_command("db batch")
    for _ in 0..each(0..=2) { send(batch, each("check\n", "add-node\n")) }
    backup = store_files()
    expected = answer("check")
    for _ in 0..each(0..=2) { send(batch, "add-node\n") }

    restore(backup)
    before = batch.stdout()
    send(batch, "check\n")
    expect batch.stdout() == before + expected

    send(batch, "add-node\ncheck\n")
    power_loss()
    expect batch.stdout().ends_with(answer("check")) and answer("check") != expected
  })
}

test "after a restore, two batches still take turns, and tell journals of one size apart"
    with scenarios {
  with_store("", () => {
    add_sample_graph()
    original = store_files()
    (first, second) = (start_command("db batch"), start_command("db batch"))
    send(first, "add-edge 2 knows 3\n")
    backup = store_files()

    restore(original)
    send(second, "add-edge 3 knows 2\n")
    expect second.stdout() == "5\n" and store_files()[0]?.size == backup[0]?.size
    if each(false, true) {
      send(first, "counts 3\n")
      expect first.stdout() == "5\nnode 3: 2 out, 0 in, mixed\n"
    } else {
      restore(backup)
      send(second, "counts 3\n")
      expect second.stdout() == "5\nnode 3: 1 out, 1 in, mixed\n"
    }
  })
}

test "a backup brings back just the names that it had, even for a waiting batch" with scenarios {
  with_store("", () => {
    batch = start_command("db batch")
    if each(false, true) { send(batch, "add-node ann\n") } else { _ = answer("add-node ann") }
    backup = store_files()
    _ = answer("name-node ann bob")
    send(batch, "add-node ann\ncounts ann\ncounts bob\n")

    restore(backup)
    before = batch.stdout()
    send(batch, "nodes\nname-node ann bob\ncheck\n")
    expect batch.stdout() == "{before}1 ann\nnode 1 is bob\nok: 1 node, 0 edges, 0 groups\n"
  })
}
