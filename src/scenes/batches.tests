// How a batch reads its lines, and where it stops.
import server/scenarios { CommandResult, run_command }
import ./steps { answer, refused, with_store }

test "a batch answers each line, and later lines see the earlier ones" with scenarios {
  with_store("", () => {
    input = "add-node\n\n  add-edge 1 is 1\r\nneighbors 1 --direction in\ndelete-edge 1\n"
    expect run_command("db batch", input).stdout == """
      1
      1
      in is node 1 edge 1
      visited 3 records: node 1, edge 1, edge 1
      deleted edge 1

      """
    expect answer("batch") == ""
    expect answer("check") == "ok: 1 node, 0 edges, 0 groups\n"
  })
}

test "a batch stops at a bad line, and keeps the lines before it" with scenarios {
  (line, exit_code) = each(
    (copy "delete-edge 1".bytes, 1),
    (copy "add-edge 1".bytes, 2),
    (copy "init".bytes, 2),
    (copy "batch".bytes, 2),
    (copy "--help".bytes, 2),
    (List.filled(1, u8(0xff)), 2),
  )

  with_store("", () => {
    outcome = run_command("db batch", concat(["add-node\n", line, "\nadd-node\n"]))
    expect outcome.exit_code == exit_code and outcome.stdout == "1\n"
    expect outcome.stderr.starts_with("edges: line 2: ")
    expect answer("check") == "ok: 1 node, 0 edges, 0 groups\n"
  })
}

fn cut_off(line_number: Int, stdout: Str) -> CommandResult {
  stderr = "edges: line {line_number}: it has no newline, so it may have been cut off\n"
  CommandResult { exit_code: 2, stdout, stderr }
}

test "a last line with no newline isn't run" with scenarios {
  with_store("--crowded-at 3", () => {
    input = "{"add-node\n".repeat(12)}add-edge 1 knows 12\ndelete-node 1"
    expect run_command("db batch", input)
      == cut_off(14, "1\n2\n3\n4\n5\n6\n7\n8\n9\n10\n11\n12\n1\n")
    expect run_command("db batch", "counts 1\ncheck\n")
      == CommandResult { stdout: "node 1: 1 out, 0 in, mixed\nok: 12 nodes, 1 edge, 0 groups\n" }
    expect run_command("db batch", "add-edge 1 likes 1") == cut_off(1, "")
    expect run_command("db batch", "counts 1\n\ncounts 12")
      == cut_off(3, "node 1: 1 out, 0 in, mixed\n")
    expect run_command("db batch", "add-edge 1 likes 1\ncounts 1\n  ")
      == CommandResult { stdout: "2\nnode 1: 2 out, 1 in, regrouped\n" }
    expect run_command("db batch", "delete-node 99\ndelete-node 1")
      == refused("line 1: there's no node 99")
    expect run_command("db batch", "delete-node 12\ncheck\n")
      == CommandResult { stdout: "deleted node 12 and 1 edge\nok: 11 nodes, 1 edge, 1 group\n" }
  })
}

test "wherever its input is cut, a batch does just what the whole lines ask" with scenarios {
  script = "\u{feff}add-node\n \nadd-edge 1 né 1\r\n counts 1\ndelete-edge 1\ndelete-node 1\n"
  input = script.bytes[..each(0..=script.size)]
  whole = input[..input.find_last('\n').map(at => at + 1) else 0]
  is_rest_blank = input[whole.size..].utf8() is some(rest) and rest.is_blank()

  with_store("", () => {
    expect run_command("other init") == CommandResult {}
    expected = run_command("other batch", whole)
    expect expected.exit_code == 0

    line_number = whole.count(byte => byte == '\n') + 1
    expect run_command("db batch", input)
      == if is_rest_blank { expected } else { cut_off(line_number, expected.stdout) }
    expect answer("check") == run_command("other check").stdout
  })
}
