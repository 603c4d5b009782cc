// Finds the link loops on disk. Folders that can all reach each other count as one loop, however
// many links join them, and so do links that only lead to each other.
import graph
import ./rules { Settings }
import ./snapshot { Id, Snapshot }

// `links` has each loop's links, and `loop_of` has each such link's position in `links`.
// `loop_around` has the same for each folder that's in a loop.
pub data Loops { links: List<List<Id>>, loop_of: Map<Id, Size>, loop_around: Map<Id, Size> }

// Each group has one loop's links and folders.
fn Loops.new(disk: Snapshot, groups: [List<Id>]) -> Loops {
  var loop_of = Map<Id, Size>(), loop_around = Map<Id, Size>()
  for number, group in groups {
    for id in group {
      if disk.nodes[id].kind is :link(_) { loop_of[id] = number } else { loop_around[id] = number }
    }
  }

  Loops { links: groups.map(group => group.filter(id => loop_of.has(id))), loop_of, loop_around }
}

// The loops to report. A link back to a folder that holds it is a loop by itself, and is no part of
// any other.
pub fn find(disk: Snapshot) -> Loops {
  var folders = List<Id>()
  for id: Id, node in disk.nodes {
    if node.kind is :folder { folders.push(id) }
  }

  var upward = Set<Id>(), other_targets = Set<Id>()
  for link, _ in Loops(disk, folder_loops(disk, folders, _ => true)).loop_of {
    (target, _) = disk.follow(link) else panic("a loop's link leads to a folder")
    if disk.is_within(link, target) { upward.add(link) } else { other_targets.add(target) }
  }

  remaining = folder_loops(disk, other_targets.keys(), entry => not upward.has(entry))
  Loops(disk, upward.map(link => List.filled(1, link)) + remaining + rings(disk))
}

// The loops that the addresses of a mapping of `root` can go round. A denied name cuts a loop.
pub fn served_from(disk: Snapshot, root: Id, settings: Settings) -> Loops {
  Loops(disk, folder_loops(disk, [root], entry => settings.denial(disk.nodes[entry].name) is none))
}

// The links and folders of each loop in and below these folders.
fn folder_loops(disk: Snapshot, folders: [Id], is_followed: fn(Id) -> Bool) -> List<List<Id>> {
  var waiting = copy folders, nodes = Set.of(folders), edges = List<(Id, Id)>()
  while waiting.pop() is some(folder) {
    for _, entry in disk.nodes[folder].entries {
      (target, _) = disk.follow(entry) else continue
      if disk.nodes[target].kind is not :folder or not is_followed(entry) { continue }
      if not nodes.has(target) { waiting.push(target) }
      nodes.extend([entry, target])
      edges.push((folder, entry))
      if target != entry { edges.push((entry, target)) }
    }
  }

  graph.strongly_connected_components(nodes.keys(), edges).filter(group => group.size > 1)
}

fn rings(disk: Snapshot) -> List<List<Id>> {
  var by_ring = Map<Id, List<Id>>()
  for id: Id, node in disk.nodes {
    if node.kind is :link(:ring(ring)) { by_ring.get_or_insert(ring, []).push(id) }
  }

  by_ring.values()
}
