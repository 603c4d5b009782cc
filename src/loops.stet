// Finds the link loops on disk. Folders that can all reach each other count as one loop, however
// many links join them, and so do links that only lead to each other.
import graph
import ./snapshot { Id, Snapshot }

// `links` has each loop's links, and `loop_of` has each such link's position in `links`.
pub data Loops { links: List<List<Id>>, loop_of: Map<Id, Size> }

pub fn find(disk: Snapshot) -> Loops {
  links = folder_loops(disk) + rings(disk)
  var loop_of = Map<Id, Size>()
  for number, members in links {
    for link in members { loop_of[link] = number }
  }

  Loops { links, loop_of }
}

fn folder_loops(disk: Snapshot) -> List<List<Id>> {
  var nodes = List<Id>(), edges = List<(Id, Id)>()
  for id: Id, node in disk.nodes {
    (target, _) = disk.follow(id) else continue
    if disk.nodes[target].kind is not :folder { continue }
    nodes.push(id)
    if node.parent is some(parent) and disk.nodes[parent].kind is :folder {
      edges.push((parent, id))
    }

    if target != id { edges.push((id, target)) }
  }

  graph.strongly_connected_components(nodes, edges)
    .filter(group => group.size > 1)
    .map(group => group.filter(id => disk.nodes[id].kind is :link(_)))
}

fn rings(disk: Snapshot) -> List<List<Id>> {
  var by_ring = Map<Id, List<Id>>()
  for id: Id, node in disk.nodes {
    if node.kind is :link(:ring(ring)) { by_ring.get_or_insert(ring, []).push(id) }
  }

  by_ring.values()
}
