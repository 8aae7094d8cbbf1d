// A graph in a store. Each change is a transaction, and is durable once the store has been synced.
import ./records { Node, NodeId }
import ./store { Access, Store, Tuning }

// A change or a question that's refused has changed nothing, so the Graph can still be used. After
// any other failure it has to be dropped.
pub type Refusal = no_node(NodeId)

pub Refusal is Shown {
  fn text(self) -> Text {
    match self {
      :no_node(id) => "there's no node {id}"
    }
  }
}

pub type Graph { store: Store }

pub fn Graph.open(folder: Path, access: Access, tuning: Tuning = Tuning {}) -> Graph {
  Graph { store: Store.open(folder, access, tuning) }
}

pub fn Graph.sync(edit self) { @store.sync() }
pub fn Graph.checkpoint(edit self) { @store.checkpoint() }

pub fn Graph.add_node(edit self) -> NodeId {
  id = NodeId(@store.insert(:nodes, Node {}.words()))
  @store.commit()
  id
}

pub fn Graph.delete_node(edit self, id: NodeId) {
  _ = @named_node(id)
  @store.remove(:nodes, Int(id))
  @store.commit()
}

// Reads a node that the user named.
pub fn Graph.named_node(edit self, id: NodeId) -> Node {
  Node.of_words(@store.get(:nodes, Int(id)) else fail Refusal.no_node(id))
}
