// Moving a crowded node's ends from its mixed chain into groups.
//
// The transaction that crowds a node also lists it in the store's header. Each step is then a
// transaction of its own, and the last one takes the node off the list. Between steps every end is
// on exactly one of the node's chains, so a reader can use a store that a crash left there. A
// writer finishes the steps before it does anything else, so no other change meets a half-moved
// node.
part of graph

fn Linker.mark_if_crowded(edit self, id: NodeId) {
  node = @node(id)
  if node.is_crowded or node.end_count() < @tables.store.settings().crowded_at { return }

  @tables.put_node(id, Node { ..node, is_crowded: true })
  @tables.push_regrouping(id)
}

fn Linker.finish_regrouping(edit self) {
  while @tables.last_regrouping() is some(id) {
    if @move_some_ends(id) is :regrouped { @tables.pop_regrouping() }
    @tables.commit()
  }
}

// Takes one step, and returns the layout that it leaves.
fn Linker.move_some_ends(edit self, id: NodeId) -> Layout {
  var node = @node(id)
  if node.layout() is not :regrouping { fail not_regrouping(id) }

  for _ in 0..@tables.store.settings().step_size {
    end = node.mixed else break
    @unlink(:mixed(id), edit node.mixed, end)
    @join_group(id, edit node, end, @edge(end.edge).type_id)
  }

  @tables.put_node(id, node)
  node.layout()
}

fn not_regrouping(id: NodeId) -> Damaged {
  Damaged { problem: "node {id} and the journal disagree on whether it's being regrouped" }
}
