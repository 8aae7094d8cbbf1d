// Stores that were written before nodes had names.
import server/scenarios { power_loss, read_file_bytes, run_command, start_command }
import ./steps { answer, copy_old_store, neighbor_lines, refused, send, with_old_store }

test "a store from before names opens, and needs no name files" with scenarios {
  with_old_store(was_killed: each(false, true), () => {
    expect answer("check") == "ok: 3 nodes, 4 edges, 2 groups\n"
    expect answer("add-node") == "4\n"
    expect answer("check") == "ok: 4 nodes, 4 edges, 2 groups\n"
    expect read_file_bytes("db/names") is none
  })
}

test "an edge of a store from before names can be given another type" with scenarios {
  with_old_store(was_killed: each(false, true), () => {
    expect answer("retype-edge 4 hates") == "edge 4 is 3 hates 1\n"
    expect neighbor_lines(3) == ["out hates node 1 edge 4"]
    expect answer("check") == "ok: 3 nodes, 4 edges, 3 groups\n"
  })
}

test "the nodes of an old store can be named, and restoring it takes the names away"
    with scenarios {
  was_killed = each(false, true)
  with_old_store(was_killed, () => {
    batch = start_command("db batch")
    send(batch, "check\n")
    expect answer("name-node 1 ann") == "node 1 is ann\n"
    if each(false, true) {
      send(batch, "add-edge ann knows {"b".repeat(200)} --create\n")
    }

    expect answer("counts ann").starts_with("node ann: ")

    copy_old_store(was_killed)
    expect answer("nodes") == "1\n2\n3\n" and answer("check") == "ok: 3 nodes, 4 edges, 2 groups\n"
    expect run_command("db counts ann") == refused("there's no node named ann")

    send(batch, "name-node 2 ann\n")
    expect batch.stdout().ends_with("node 2 is ann\n")
    power_loss()
    expect answer("add-node") == "4\n" and answer("nodes") == "1\n2 ann\n3\n4\n"
    expect answer("check") == "ok: 4 nodes, 4 edges, 2 groups\n"
  })
}

test "after a wait, a batch's check counts the changes just before it, and keeps them"
    with scenarios {
  with_old_store(was_killed: each(false, true), () => {
    batch = start_command("db batch")
    send(batch, "add-node\n")
    send(batch, "add-edge ann hates 4 --create\ncheck\ndelete-edge 1\n")
    batch.close_input()
    expect batch.wait_for_exit(1s) == 0
    expect batch.stdout() == "4\n5\nok: 5 nodes, 5 edges, 2 groups\ndeleted edge 1\n"
    expect answer("check") == "ok: 5 nodes, 4 edges, 2 groups\n"
  })
}
