// Moving a crowded node's ends from its mixed chain into groups.
//
// The transaction that crowds a node also lists it in the store's header. Each step is then a
// transaction of its own, and the last one takes the node off the list. Between steps every end is
// on exactly one of the node's chains, so a reader can use a store that a crash left there. A
// writer finishes the steps before it does anything else, so no other change meets a half-moved
// node.
part of graph

fn Linker.mark_if_crowded(edit self, id: NodeId) {
  proved require if @is_faithful() { @is_sound() and @tables.nodes.has(id) }
  claim if @is_faithful() {
    succeeds and @is_sound() and has_same_counts(@tables.nodes, old @tables.nodes)
  }

  claim if @is_faithful() {
    every other: NodeId {
      is_marked(@tables.nodes, other)
        == (is_marked(old @tables.nodes, other)
          or (other == id and end_total(@tables.nodes, id) >= @tables.crowded_at))
    }
  }

  node = @node(id)
  if node.is_crowded or node.end_count() < @tables.crowded_at { return }

  proof if @is_faithful() {
    counted_node_has_ends(self, id, node)
    node_stays_coherent(self, node, self, Node { ..node, is_crowded: true }, id)
  }

  @tables.put_node(id, Node { ..node, is_crowded: true })
  @tables.push_regrouping(id)
}

// It leaves `plain` alone, so no step loses, repeats or changes an edge.
fn Linker.finish_regrouping(edit self) {
  proved require if @is_faithful() { @is_sound() }
  claim identical(@plain, old @plain)
  claim if succeeds { has_committed_writes() }
  claim if @is_faithful() {
    succeeds
      and @is_sound()
      and @tables.regrouping.is_empty()
      and has_same_marks(@tables.nodes, old @tables.nodes)
      and has_same_counts(@tables.nodes, old @tables.nodes)
  }

  while @tables.last_regrouping() is some(id) {
    invariant if @is_faithful() {
      (old self).is_faithful()
        and @is_sound()
        and has_same_counts(@tables.nodes, old @tables.nodes)
        and has_same_marks(@tables.nodes, old @tables.nodes)
    }

    if @move_some_ends(id) is :regrouped { @tables.pop_regrouping() }
    @commit()
  }
}

// Takes one step, and returns the layout that it leaves.
fn Linker.move_some_ends(edit self, id: NodeId) -> Layout {
  proved require if @is_faithful() {
    @is_coherent()
      and has_both_ends(@plain, @chains)
      and layout_of(@tables.nodes, id) == :regrouping
  }

  claim if @is_faithful() {
    succeeds
      and @is_coherent()
      and has_both_ends(@plain, @chains)
      and has_same_counts(@tables.nodes, old @tables.nodes)
      and result is not :mixed
      and every other: NodeId {
        layout_of(@tables.nodes, other)
          == if other == id { some(result) } else { layout_of(old @tables.nodes, other) }
      }
  }

  var node = @node(id)
  if node.layout() is not :regrouping { fail not_regrouping(id) }

  spec was = node
  for _ in 0..@tables.store.settings().step_size {
    invariant if @is_faithful() {
      (old self).is_faithful()
        and @is_coherent_with(id, node)
        and has_both_ends(@plain, @chains)
        and node.is_crowded
        and node.counts == was.counts
        and node.name_hash == was.name_hash
    }

    end = node.mixed else break
    @move_end(id, edit node, end)
  }

  @tables.put_node(id, node)
  node.layout()
}

fn Linker.move_end(edit self, id: NodeId, edit node: Node, end: End) {
  proved require if @is_faithful() {
    @is_coherent_with(id, node) and node.is_crowded and node.mixed == end
  }

  claim if @is_faithful() {
    succeeds
      and @is_coherent_with(id, node)
      and node.is_crowded
      and node.counts == (old node).counts
      and node.name_hash == (old node).name_hash
      and every other: End { @chains.homes.has(other) == (old @chains).homes.has(other) }
  }

  proof if @is_faithful() { home_of(@chains, @plain, @tables.edges, end) }

  @unlink(:mixed(id), edit node.mixed, end)
  proof if @is_faithful() {
    node_stays_coherent(old self, old node, self, node, id)
    home_of(@chains, @plain, @tables.edges, end)
  }

  @join_group(id, edit node, end, @edge(end.edge).type_id)
}

fn not_regrouping(id: NodeId) -> Damaged {
  Damaged { problem: "node {id} and the journal disagree on whether it's being regrouped" }
}
