// The forward direction: what the server answers for an address. This is the one definition of the
// server's behavior, and the survey asks it about every address before listing one.
part proofs/site

import ./address { Address, Names, longest_prefix }
import ./rules { Mapping, Rule, Settings }
import ./snapshot { Id, Lead, Position, Snapshot, name_bytes }

// A mapping, and where its folder is. `path` is that folder as the server would spell it, and
// `place` is as `Snapshot.place` gives it. That's exact unless the path goes on past something that
// couldn't be seen.
pub data Mount { mapping: Mapping, path: Text, place: Text?, is_exact: Bool, lead: Lead }

// The mounts are keyed by prefix, in the order of the rules file.
pub data Site { disk: Snapshot, mounts: Map<Names, Mount> }

// How an address reaches its page.
pub type ServedBy = name | index | extension

// `name` is the entry that the server opens, which may be a link to `node`.
pub data Page { node: Id, name: Text, served_by: ServedBy }

pub type Answer =
  | page(Page)
  | listing(Id)
  | redirect  // to the same address with a slash
  | denied(Rule)
  | barred(Id)  // by the permissions of this file or folder
  | not_found
  | unknown(Id)  // the answer depends on something that the scan couldn't see

// Whether the server opens the entry of this name as a page.
pub fn Answer.opens(self, name: Text) -> Bool { self is :page(page) and page.name == name }

pub fn Site.mount_for(self, names: [Text]) -> read Mount? {
  size = try longest_prefix(@mounts, names)
  @mounts[names[..size]]
}

pub fn Site.resolve(self, wanted: Address) -> Answer {
  // The mapping with the longest matching prefix answers alone, even when it has nothing there.
  claim every size in 0..=wanted.names.size {
    if is_longest_match(@mounts, wanted.names, size) {
      @answer(@mounts[wanted.names[..size]], wanted.names[size..], wanted.ends_in_slash) returns _
        and result
          == @answer(@mounts[wanted.names[..size]], wanted.names[size..], wanted.ends_in_slash)
    }
  }

  claim if result is not :not_found {
    any size in 0..=wanted.names.size { @mounts.has(wanted.names[..size]) }
  }

  size = longest_prefix(@mounts, wanted.names) else return :not_found
  @answer(@mounts[wanted.names[..size]], wanted.names[size..], wanted.ends_in_slash)
}

pub spec fn is_longest_match(mounts: Map<Names, Mount>, names: [Text], size: Int) -> Bool {
  0 <= size <= names.size
    and mounts.has(names[..size])
    and every longer in size + 1..=names.size { not mounts.has(names[..longer]) }
}

// Returns none if the mapping's folder isn't there, or isn't a folder.
pub fn Site.root(self, mount: Mount) -> Position? {
  :reaches(node, links) = mount.lead else return none
  if @disk.nodes[node].kind is :file | :special { return none }
  Position { node, links, path_bytes: name_bytes(mount.path) }
}

// This is none unless the name is that of a folder which the server would go on into.
pub spec fn Site.subfolder(self, settings: Settings, folder: Position, name: Str) -> Position? {
  at = @disk.step(folder, name) else return none
  if @disk.is_folder(at.node) and settings.denial(name) is none { at } else { none }
}

pub spec fn Site.top_folder(self, mount: Mount) -> Position? {
  at = @root(mount) else return none
  if @disk.is_folder(at.node) { at } else { none }
}

// The folder that a mapping reaches by the names that follow its prefix.
pub spec fn folder_at(site: Site, mount: Mount, rest: [Text]) -> Position? {
  decreases rest.size
  claim if result is some(at) { site.disk.is_folder(at.node) }
  claim if result is not none { site.top_folder(mount) is not none }
  claim if result is not none {
    every name in rest { mount.mapping.settings.denial(name) is none }
  }

  if rest.size == 0 { return site.top_folder(mount) }
  above = folder_at(site, mount, rest[..rest.size - 1]) else return none
  site.subfolder(mount.mapping.settings, above, rest[rest.size - 1])
}

// What one mapping answers for the names that follow its prefix.
pub fn Site.answer(self, mount: Mount, rest: [Text], ends_in_slash: Bool) -> Answer {
  // What's shown is just what the folder that the names lead to has for the last of them.
  spec folders = if ends_in_slash { rest.size } else { rest.size - 1 }
  claim if result is :page(_) | :listing(_) {
    folders >= 0
      and folder_at(self, mount, rest[..folders]) is some(at)
      and @answer_in(mount.mapping.settings, at, rest.get(folders)) returns _
      and result == @answer_in(mount.mapping.settings, at, rest.get(folders))
  }

  claim if folders >= 0
      and folder_at(self, mount, rest[..folders]) is some(at)
      and (ends_in_slash or mount.mapping.settings.denial(rest[folders]) is none) {
    result == @answer_in(mount.mapping.settings, at, rest.get(folders))
  }

  settings = mount.mapping.settings
  for name in rest {
    if settings.denial(name) is some(rule) { return :denied(rule) }
  }

  var folder = @root(mount) else return :not_found
  if @disk.nodes[folder.node].kind is :unknown(_) { return :unknown(folder.node) }
  if rest.is_empty() and not ends_in_slash { return :redirect }
  depth = if ends_in_slash { rest.size } else { rest.size - 1 }
  for i, name in rest[..depth] {
    invariant if folder_at(self, mount, rest[..i]) is some(at) { at == folder }
    invariant if @disk.is_folder(folder.node) { folder_at(self, mount, rest[..i]) == folder }

    proof folders_above(self, mount, rest[..depth], i + 1)
    prove settings.denial(name) is none
    if not @disk.nodes[folder.node].rights.may_enter { return :barred(folder.node) }
    folder = @disk.step(folder, name) else return :not_found
  }

  match @disk.nodes[folder.node].kind {
    :folder => @answer_in(settings, folder, rest.get(depth))
    :unknown(_) => :unknown(folder.node)
    :file | :link(_) | :special => :not_found
  }
}

// The file of this name, if it isn't denied and the server may read it.
pub spec fn Site.open_file(self, settings: Settings, folder: Position, name: Str) -> Id? {
  at = @disk.step(folder, name) else return none
  node = @disk.nodes.get(Int(at.node)) else return none
  if node.kind is :file
      and node.rights.may_read
      and settings.denial(name) returns _
      and settings.denial(name) is none {
    at.node
  } else {
    none
  }
}

pub spec fn Site.shows_listing(self, settings: Settings, folder: Id) -> Bool {
  node = @disk.nodes.get(Int(folder)) else return false
  settings.shows_listings
    and node.rights.may_enter
    and node.rights.may_read
    and every name in settings.index_names {
      @page_behind(settings, folder, name) returns _
        and @page_behind(settings, folder, name) is none
    }
}

// The answer for the last name of an address, or for none if the address ends with the folder.
pub fn Site.answer_in(self, settings: Settings, folder: Position, last: read Text?) -> Answer {
  // A name leads only to the file of that name, or of that name and one of the extensions.
  claim if last is some(name) and result is :page(page) {
    page.name == name or any extension in settings.extensions { page.name == name + extension }
  }

  // A denied name is never opened, even as an index page or through an extension.
  claim if result is :page(page) { settings.denial(page.name) is none }
  claim if last is some(name) and result is :page(_) | :listing(_) { settings.denial(name) is none }

  // A page is a file that may be fetched, and every such file is served by its own name.
  claim if result is :page(page) { @open_file(settings, folder, page.name) == page.node }
  claim if last is some(name) and @open_file(settings, folder, name) is some(node) {
    result is :page(page) and page.node == node and page.name == name
  }

  // Whether a folder shows a listing doesn't depend on the way to it.
  claim if result is :listing(node) { node == folder.node }
  claim if @disk.is_folder(folder.node) {
    (result is :listing(_)) == (last is none and @shows_listing(settings, folder.node))
  }

  rights = @disk.nodes[folder.node].rights
  if not rights.may_enter { return :barred(folder.node) }
  if last is some(name) {
    if settings.denial(name) is some(rule) { return :denied(rule) }
    if @try_page(settings, folder, name, :name) is some(found) { return found }
    if @disk.step(folder, name) is some(at) and @disk.nodes[at.node].kind is :folder {
      return :redirect
    }

    for extension in settings.extensions {
      if @try_page(settings, folder, name + extension, :extension) is some(found) { return found }
    }

    return :not_found
  }

  for name in settings.index_names {
    if @try_page(settings, folder, name, :index) is some(found) { return found }
  }

  if not settings.shows_listings { return :denied(settings.listing_rule) }

  // An index page that's out of reach of Linux's limits is no reason to show the folder's names.
  if settings.index_names.any(name => @page_behind(settings, folder.node, name) is not none) {
    return :not_found
  }

  if rights.may_read { :listing(folder.node) } else { :barred(folder.node) }
}

// Returns none if the name isn't that of a file which may be served, so that the server tries on.
fn Site.try_page(
  self,
  settings: Settings,
  folder: Position,
  name: Str,
  served_by: ServedBy,
) -> Answer? {
  if settings.denial(name) is not none { return none }
  at = try @disk.step(folder, name)
  match @disk.nodes[at.node].kind {
    :file if not @disk.nodes[at.node].rights.may_read => :barred(at.node)
    :file => :page(Page { node: at.node, name, served_by })
    :unknown(_) => :unknown(at.node)
    :folder | :link(_) | :special => none
  }
}

// The file that a name leads to, or may for all that the scan saw, if Linux had no limits.
fn Site.page_behind(self, settings: Settings, folder: Id, name: Str) -> Id? {
  if settings.denial(name) is not none { return none }
  (node, _) = try @disk.follow(try @disk.nodes[folder].entries.get(name))
  if @disk.nodes[node].kind is :file | :unknown(_) { node } else { none }
}
