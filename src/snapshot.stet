// What the scan saw on disk, and how Linux would look a name up there.
import system

// Linux refuses a path that takes more links than this (ELOOP), or is longer (ENAMETOOLONG).
pub const max_links = 40
const max_path_bytes = 4095

pub type Id = index of Snapshot.nodes

// Where a link, or the path of a mapped folder, leads.
pub type Lead =
  | reaches(node: Id, links: Size)  // never a link; `links` is how many were followed to get there
  | missing(Text)                   // the real path of the first name on the way that isn't there
  | nowhere                         // through something that isn't a folder
  | too_many_links
  | barred(Id)     // through a folder that the server may not enter
  | ring(Id)       // back to this link by way of links alone; the Id is the same for the whole ring
  | into_ring(Id)  // to a ring that this link isn't part of, which has that Id

pub type Kind =
  | file
  | folder
  | link(Lead)
  | special        // a pipe, a socket or a device, which isn't served
  | unknown(Text)  // why the scan couldn't look at it, or inside it

// What the server's account may do with a file or a folder.
pub data Rights { may_read: Bool = true, may_enter: Bool = true }

// One name in the real tree, where a link is a node of its own. Only / has no parent.
pub data Node {
  parent: Id?,
  name: Text,
  kind: Kind,
  rights: Rights = Rights {},
  entries: Map<Text, Id> = Map(),  // empty if the server may not enter the folder
}

pub data Snapshot { nodes: List<Node> }

// How far the lookup of a path has got, and how much of Linux's limits it has used.
pub data Position { node: Id, links: Size, path_bytes: Size }

// Whether a lookup can go on from here wherever it can from `other`.
pub fn Position.is_as_good_as(self, other: Position) -> Bool {
  @node == other.node and @links <= other.links and @path_bytes <= other.path_bytes
}

// Looks up one more name, following it if it's a link. What's below an unknown node is unknown too.
pub fn Snapshot.step(self, from: Position, name: Str) -> Position? {
  if @nodes[from.node].kind is :unknown(_) { return from }
  if @nodes[from.node].kind is not :folder or not @nodes[from.node].rights.may_enter { return none }
  entry = try @nodes[from.node].entries.get(name)
  (node, followed) = try @follow(entry)
  links = from.links + followed
  path_bytes = from.path_bytes + 1 + name_bytes(name)
  if links > max_links or path_bytes > max_path_bytes { return none }
  Position { node, links, path_bytes }
}

// As `step`, but returns none unless the name leads to a folder.
pub fn Snapshot.step_into(self, from: Position, name: Str) -> Position? {
  at = try @step(from, name)
  if @nodes[at.node].kind is :folder { at } else { none }
}

pub spec fn Snapshot.is_folder(self, id: Id) -> Bool {
  @nodes.get(Int(id)) is some(node) and node.kind is :folder
}

// Returns what an entry stands for, and the number of links that it takes to get there.
pub fn Snapshot.follow(self, entry: Id) -> (Id, Size)? {
  match @nodes[entry].kind {
    :link(:reaches(node, links)) => (node, links)
    :link(_) => none
    else => (entry, 0)
  }
}

// Returns the node's absolute path, which has no links before its last name.
pub fn Snapshot.path(self, id: Id) -> Text {
  var names = List<Str>(), at = id
  while @nodes[at].parent is some(parent) {
    names.push(@nodes[at].name)
    at = parent
  }

  names.reverse()
  "/" + names.join("/")
}

// Whether the node is that folder, or is below it in the real tree.
pub fn Snapshot.is_within(self, id: Id, folder: Id) -> Bool {
  var at = id
  while at != folder { at = @nodes[at].parent else return false }
  true
}

// The real path of what a link leads to, or of what would have to be created for it to lead on.
pub fn Snapshot.place(self, lead: Lead) -> Text? {
  match lead {
    :reaches(node, _) => @path(node)
    :missing(path) => path
    :nowhere | :too_many_links | :barred(_) | :ring(_) | :into_ring(_) => none
  }
}

pub fn path_in(folder: Str, name: Str) -> Text { "{folder.trim_suffix("/")}/{name}" }

// A name that isn't UTF-8 is shorter on disk than it is as text.
pub fn name_bytes(name: Str) -> Size {
  if name.is_ascii() { name.size } else { system.raw_name_bytes(name).size }
}
