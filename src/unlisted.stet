// Finds the backups that are open only at addresses which a loop takes off the list. The top of
// routes.stet says how this search relates to spares and scouts.
//
// One search follows the addresses that pass no backup, round loops too. For each backup that it
// meets, another looks for just one address that's served beyond it.
import ./address { Address, Names, longest_prefix }
import ./backups
import ./exposures { Exposure }
import ./routes { Reached }
import ./rules { Rule }
import ./site { Mount, Site }
import ./snapshot { Id, Position }
import ./survey { openings, shown_by }

// Returns the open backups that aren't among those which were found at listed addresses.
pub fn open_backups(site: Site, listed: [Exposure]) -> List<Exposure> {
  var known = Set<(Names, Id)>()
  for backup in listed { known.add((backup.prefix, backup.node)) }
  above_a_prefix = routes.above_prefixes(site)
  var found = List<Exposure>()
  for prefix, mount in site.mounts {
    position = site.root(mount) else continue
    if site.disk.nodes[position.node].kind is not :folder { continue }
    var search = Search {}, lookout = Lookout {}
    search.waiting.push(Visit { names: prefix, position }, has_more_room)
    while search.next(above_a_prefix) is some(visit) {
      for name, _ in site.disk.nodes[visit.position.node].entries {
        (node, rule) = backup_at(site, mount, visit, name, known) else {
          search.enter(site, mount, visit, name)
          continue
        }

        if known.has((prefix, node)) { continue }
        address = page_address(site, mount, visit, name)
          else lookout.address_beyond(site, mount, visit, name, above_a_prefix)
          else continue
        known.add((prefix, node))
        found.push(Exposure { prefix, node, why: [rule], first: address })
      }
    }
  }

  found
}

// The backup that one more name passes. The name of a link that's a loop by itself doesn't count,
// unless the list had to pass it.
fn backup_at(
  site: Site,
  mount: Mount,
  visit: Visit,
  name: Text,
  known: Set<(Names, Id)>,
) -> (Id, Rule)? {
  target = (try site.disk.step(visit.position, name)).node
  (node, rule) = try backups.along(site, mount, visit.position.node, [name])
  is_own_loop = site.disk.nodes[node].kind is :link(_) and site.disk.is_within(node, target)
  if not is_own_loop or known.has((mount.mapping.prefix, node)) { return (node, rule) }
  backups.around(site.disk, mount.mapping.settings.backups, target, (try site.root(mount)).node)
}

// A folder's address, at which the mapping answers.
type Visit { names: Names, position: Position }

fn has_more_room(a: Visit, b: Visit) -> Bool {
  (a.position.links, a.position.path_bytes) < (b.position.links, b.position.path_bytes)
}

// As with a spare route, a visit is passed over if a clear one has reached its folder with as much
// room.
type Search { waiting: Heap<Visit> = Heap(), clear: Reached = Reached {} }

fn Search.next(edit self, above_a_prefix: Set<Names>) -> Visit? {
  loop {
    visit = try @waiting.pop(has_more_room)
    if @clear.has_as_good_as(visit.position) { continue }
    if not above_a_prefix.has(visit.names) { @clear.add(visit.position) }
    return visit
  }
}

fn Search.enter(edit self, site: Site, mount: Mount, from: Visit, name: Text) {
  position = site.disk.step_into(from.position, name) else return

  // In a dense loop nearly every name fails the first test, which is far cheaper than the second.
  if @clear.has_as_good_as(position) or mount.mapping.settings.denial(name) is not none { return }
  names = from.names + [name]
  if not site.mounts.has(names) { @waiting.push(Visit { names, position }, has_more_room) }
}

// Many backups may lead into one loop, so it remembers what it has learned. `search` has been
// through folders that serve nothing, and `rests` has what worked after a visit to each folder.
type Lookout { search: Search = Search {}, rests: Map<Id, Address> = Map() }

// An address that's served in or beyond the folder of this name.
fn Lookout.address_beyond(
  edit self,
  site: Site,
  mount: Mount,
  from: Visit,
  name: Text,
  above_a_prefix: Set<Names>,
) -> Address? {
  folder = (try site.disk.step(from.position, name)).node
  if @rests.get(folder) is some(rest) {
    again = Address { ..rest, names: from.names + [name] + rest.names }
    is_own = longest_prefix(site.mounts, again.names) == mount.mapping.prefix.size
    if is_own and shown_by(site.resolve(again)) is not none { return again }
  }

  @search.enter(site, mount, from, name)
  while @search.next(above_a_prefix) is some(visit) {
    if address_in(site, mount, visit) is some(served) {
      @rests[folder] = Address { ..served, names: copy served.names[from.names.size + 1..] }
      @search = Search {}
      return served
    }

    for inner, _ in site.disk.nodes[visit.position.node].entries {
      @search.enter(site, mount, visit, inner)
    }
  }

  none
}

// An address of a page or the listing in the visit's own folder.
fn address_in(site: Site, mount: Mount, visit: Visit) -> Address? {
  if shown_by(site.answer_in(mount.mapping.settings, visit.position, none)) is not none {
    return Address { names: visit.names, ends_in_slash: true }
  }

  for name, _ in site.disk.nodes[visit.position.node].entries {
    if page_address(site, mount, visit, name) is some(served) { return served }
  }

  none
}

// An address at which the server opens this entry of the visit's folder as a page.
fn page_address(site: Site, mount: Mount, visit: Visit, name: Text) -> Address? {
  settings = mount.mapping.settings
  for (last, _) in openings(site, settings, visit.position, name) {
    names = visit.names + [last]
    if not site.mounts.has(names) { return Address { names, ends_in_slash: false } }
  }

  if not site.answer_in(settings, visit.position, none).opens(name) { return none }
  Address { names: visit.names, ends_in_slash: true }
}
