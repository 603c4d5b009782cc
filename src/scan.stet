// Reads the web folders into a Snapshot. Each real folder is listed once, however many links lead
// to it, and nothing here recurses, so neither a loop nor a long chain of links can stop the scan.
import file_details
import io
import system
import unix { FileInfo, Metadata }
import ./access { Account, Grant, Permissions }
import ./rules { Rules }
import ./site { Mount, Site }
import ./snapshot { Id, Kind, Lead, Node, Rights, Snapshot, max_links, name_bytes, path_in }

const max_name_bytes = 255  // Linux's NAME_MAX, which NTFS and some others exceed

type Scanner {
  disk: Snapshot,
  account: Account?,
  // The targets of the links whose Lead isn't known yet.
  unresolved: Map<Id, Text> = Map(),
  has_stopped_short: Bool = false,  // of a path's end, at something unknown
}

// `base` is the absolute path of the folder that the rules' relative paths start from.
pub fn load_site(rules: Rules, base: Str) -> Site {
  paths = rules.mappings.map(mapping => absolute_path(base, mapping.folder))
  scanned = scan(paths, rules.account)
  Scanned { disk, leads } = take scanned
  var site = Site { disk, mounts: Map() }
  for i, mapping in rules.mappings {
    (place, is_exact) = place_of(paths[i])
    site.mounts[mapping.prefix] = Mount { mapping, path: paths[i], place, is_exact, lead: leads[i] }
  }

  site
}

fn absolute_path(base: Str, folder: Str) -> Text {
  whole: Text = if folder.starts_with("/") { folder } else { path_in(base, folder) }
  whole.trim_suffix("/")
}

// `leads` says where each of the absolute paths in `folders` leads.
data Scanned { disk: Snapshot, leads: List<Lead> }

fn scan(folders: [Text], account: Account? = none) -> Scanned {
  var scanner = Scanner(account)
  leads = folders.map(folder => scanner.locate(folder))
  scanner.list_below(leads)
  Scanned { disk: take scanner.disk, leads }
}

fn Scanner.new(account: Account?) -> Scanner {
  var scanner = Scanner { disk: Snapshot { nodes: [] }, account }
  _ = scanner.add(none, "", examine("/", account) else panic("/ always exists"))
  scanner
}

// Where a mapped folder is, even if the server's account can't get to it, and whether that's exact.
fn place_of(folder: Str) -> (Text?, Bool) {
  var scanner = Scanner(account: none)
  lead = scanner.locate(folder)
  (scanner.disk.place(lead), not scanner.has_stopped_short)
}

pub data Identity { device: Int, inode: Int }

// Returns none unless a folder can be seen at the path.
pub fn identify_folder(path: Str) -> Identity? {
  metadata = try (file_details.metadata(on_disk(path), follow: true) catch _ { none })
  if metadata.kind is not :folder { return none }
  Identity { device: metadata.device, inode: metadata.inode }
}

// A link may lead anywhere and the server follows it, so the scan has to as well.
fn on_disk(path: Str) -> Path { system.any_path(path) }

fn Scanner.top(self) -> Id { Id.at(@disk.nodes, 0) }

fn Scanner.list_below(edit self, leads: [Lead]) {
  var waiting = List<Id>(), seen = Set<Id>(), unlisted = List<(Id, Text)>()
  for lead in leads {
    if lead is :reaches(node, _) { waiting.push(node) }
  }

  while waiting.pop() is some(folder) {
    if @disk.nodes[folder].kind is not :folder or seen.has(folder) { continue }
    seen.add(folder)
    if not @disk.nodes[folder].rights.may_enter { continue }
    names = io.list_names(on_disk(@disk.path(folder))) catch e {
      unlisted.push((folder, "{e.reason}"))
      continue
    }

    var entries = Map<Text, Id>()
    for name in names {
      entry = @look_up(folder, name) else continue  // It was removed since the listing.
      entries[name] = entry
      @resolve_link(entry)
      if @disk.follow(entry) is some((node, _)) { waiting.push(node) }
    }

    // Links may have looked some names up already. This puts them all in the listing's order.
    @disk.nodes[folder].entries = entries
  }

  // This comes last, because a link can lead through a folder that can't be listed.
  for (folder, reason) in unlisted { @disk.nodes[folder].kind = :unknown(reason) }
}

// Returns the node for a name in a folder, and adds it if it's new. Returns none if it's missing.
fn Scanner.look_up(edit self, folder: Id, name: Str) -> Id? {
  // Only the disk can say that a name isn't there.
  claim if result is none { examine returned none }

  if @disk.nodes[folder].entries.get(name) is some(known) { return known }
  @add(folder, name, try examine(path_in(@disk.path(folder), name), @account))
}

// A disk that can't hold so long a name refuses to look it up, and doesn't call it missing.
fn Scanner.is_too_long(self, folder: Id, name: Str) -> Bool {
  name_bytes(name) > max_name_bytes
    and examine(path_in(@disk.path(folder), name), @account)?.kind is some(:unknown(_))
}

fn Scanner.add(edit self, parent: Id?, name: Str, found: Examined) -> Id {
  @disk.nodes.push(Node { parent, name, kind: found.kind, rights: found.rights })
  id = Id.at(@disk.nodes, @disk.nodes.size - 1)
  if parent is some(folder) { @disk.nodes[folder].entries[name] = id }
  if found.target is some(text) { @unresolved[id] = text }
  id
}

// Only a link has a target.
type Examined { kind: Kind, rights: Rights = Rights {}, target: Text? = none }

// Returns none if nothing is at the path.
fn examine(path: Str, account: Account?) -> Examined? {
  // Their links depend on which process asks, so the server wouldn't see what the scan does.
  if path is "/proc" | "/sys" {
    return Examined { kind: :unknown("it's the kernel's own folder") }
  }

  {
    file = on_disk(path)
    metadata = try file_details.metadata(file, follow: false)
    match metadata.kind {
      :file => Examined { kind: :file, rights: rights(file, metadata, account) }
      :folder => Examined { kind: :folder, rights: rights(file, metadata, account) }
      :link => Examined {
        kind: :link(:nowhere),
        target: system.decode_file_name(file_details.link_target(file)),
      }
      else => Examined { kind: :special }
    }
  } catch e {
    Examined { kind: :unknown("{e.reason}") }
  }
}

fn rights(path: Path, metadata: Metadata, account: Account?) -> Rights {
  server = account else return Rights {}
  var permissions = Permissions { owner: metadata.user, group: metadata.group, mode: metadata.mode }
  if permissions.consults_grants(server) { permissions.grants = read_grants(path, metadata) }
  Rights {
    may_read: permissions.allows(server, :read),
    may_enter: metadata.kind is not :folder or permissions.allows(server, :search),
  }
}

fn read_grants(path: Path, metadata: Metadata) -> List<Grant> {
  name = "system.posix_acl_access"
  outcome = if metadata.kind is :folder {
    FileInfo.get_attribute(io.Folder.open_to_read(path).handle, name)
  } else {
    FileInfo.get_attribute(file_details.open_regular_file(path).handle, name)
  }

  match outcome {
    :ok(bytes) => access.parse_grants(bytes, metadata.group) else fail io.error(path, :invalid)
    :failed(:missing | :unsupported) => []
    :failed(reason) => fail io.error(path, reason)
  }
}

fn Scanner.locate(edit self, path: Str) -> Lead {
  loop {
    match @trace(@top(), path, links_before: 0) {
      :done(lead) => return lead
      :needs(link) => @resolve_link(link)
    }
  }
}

// Works out a link's Lead, after those of the links on its way. Does nothing for any other node.
fn Scanner.resolve_link(edit self, link: Id) {
  if not @unresolved.has(link) { return }
  var chain: List<Id> = [link], begun = Set.of([link])
  while chain.last() is some(current) {
    folder = @disk.nodes[current].parent else panic("/ isn't a link")
    match @trace(folder, copy @unresolved[current], links_before: 1) {
      :done(lead) => {
        @set_lead(current, lead)
        _ = chain.pop()
      }
      :needs(other) if begun.has(other) => {
        start = chain.find(other) else panic("a link stays in the chain until it's resolved")
        for member in chain.split_off(start) { @set_lead(member, :ring(other)) }
      }
      :needs(other) => {
        begun.add(other)
        chain.push(other)
      }
    }
  }
}

fn Scanner.set_lead(edit self, link: Id, take lead: Lead) {
  @disk.nodes[link].kind = :link(lead)
  _ = @unresolved.swap_remove(link)
}

type Traced = done(Lead) | needs(Id)

// Follows a path as Linux does, or stops at the first link that isn't resolved yet.
fn Scanner.trace(edit self, from: Id, path: Str, links_before: Int) -> Traced {
  var at = if path.starts_with("/") { @top() } else { from }, links = links_before
  for name in path.split('/') {
    if @disk.nodes[at].kind is :unknown(_) {
      @has_stopped_short = true
      break
    }

    if @disk.nodes[at].kind is not :folder { return :done(:nowhere) }
    if name == "" { continue }
    if not @disk.nodes[at].rights.may_enter { return :done(:barred(at)) }
    if name == "." { continue }
    if name == ".." {
      at = @disk.nodes[at].parent else at
      continue
    }

    if @is_too_long(at, name) { return :done(:nowhere) }
    at = @look_up(at, name) else return :done(:missing(path_in(@disk.path(at), name)))
    if @unresolved.has(at) { return :needs(at) }
    if @disk.nodes[at].kind is :link(lead) {
      if lead is :ring(ring) { return :done(:into_ring(ring)) }
      :reaches(node, followed) = lead else return :done(lead)
      at = node
      links += followed
      if links > max_links { return :done(:too_many_links) }
    }
  }

  :done(:reaches(at, links))
}
