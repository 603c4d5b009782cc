// Finds the routes into each folder below a mapping, which README.md and the reports call ways.
//
// There are too many to list them all, so two rules cut them down:
// - The rule for loops. A link loop gives a folder endlessly many addresses, and even those that
//   repeat no folder grow factorially when folders all link to each other. So an ordinary route
//   enters no folder twice, and follows at most one link of each loop.
// - The limit. Links that fan out multiply the ordinary routes too, so only `max_routes` of those
//   that pass several links are kept.
//
// Three devices keep those cuts from hiding anything:
//
//   Device      Makes up for  Keeps from being missed      Adds to the list
//   a spare     loops         pages and listings           an entry that has no address yet
//   a scout     the limit     those, and their findings    the same, or one with a new finding
//   the search  loops         backups                      nothing
//
// A spare breaks the rule for loops. It's only followed into a folder that lacks a clear route with
// as much room left under Linux's limits. A route is clear if no other mapping takes anything below
// it. A hidden spare only serves to find hidden pages, so any route with as much room will do for
// it.
//
// If the limit turns any route away, the mapping is walked again, and the routes that would be
// ordinary are scouts. A scout is passed over only where a spare would be, and then only if another
// with the same outlook had as much room. outlook.stet says what an outlook is.
//
// `Lists.add` in survey.stet decides what each kind of route adds to the list.
//
// A spare stops at a folder that has been reached, even if it has just passed a backup's name. So
// the search in unlisted.stet looks for those backups, once the list is made. Nothing does that for
// hidden pages, so a loop can still keep a page that has another address from being called hidden.
part proofs/routes

import ./address { Names }
import ./backups
import ./handover { is_handed_over }
import ./loops { Loops }
import ./outlook { Outlook, Standing }
import ./site { Mount, Site, better_goes_on, folder_at, is_longest_match, one_name_more }
import ./snapshot { Id, Position }

// How many routes that pass more than one link a mapping keeps into each folder.
pub const max_routes = 1000

pub type RouteKind = ordinary | scout | spare

pub data Route {
  names: Names,  // the folder's address, which begins with the mapping's prefix
  prefix_size: Size,
  position: Position,
  kind: RouteKind,
  is_hidden: Bool = false,  // a longer prefix takes this route's addresses
}

pub fn Route.mount(self, site: Site) -> read Mount { site.mounts[@names[..@prefix_size]] }

// `crowded` has each folder where a route was turned away, with the prefix of that route's mapping.
pub data Walk { routes: List<Route> = [], crowded: List<(Names, Id)> = [] }

// A route, with what decides whether it may go on.
type Trail {
  route: Route,
  folders: List<Id>,
  loops_used: List<Size> = [],
  links_passed: Int = 0,  // how many of its names after the prefix are links
  backup: Id? = none,     // the outermost that it has passed, if it's a scout and isn't hidden
}

// Returns none unless the trail is a scout's.
fn Trail.outlook(self, site: Site, own_loops: Loops, above_a_prefix: Set<Names>) -> Outlook? {
  if @route.kind is not :scout { return none }
  standing: Standing = if above_a_prefix.has(@route.names) {
    :above_prefix(@route.names)
  } else if @route.is_hidden {
    outlook.hidden_at(site, @route.names)
  } else {
    :clear(@backup)
  }

  Outlook { standing, progress: outlook.loop_progress(site.disk, own_loops, @folders, @loops_used) }
}

// A mapping's first walk is limited. If that turns a route away, a scouting walk follows.
type Pass = limited(Size) | scouting

// What one mapping has used of the limit in each folder. Ordinary routes arrive shortest first.
type Quota { pass: Pass, used: Map<Id, Int> = Map(), crowded: Set<Id> = Set() }

fn Quota.admits(edit self, trail: Trail) -> Bool {
  :limited(limit) = @pass else return true
  if trail.route.kind is :spare { return @crowded.is_empty() }  // Else scouting will find them.
  if trail.links_passed <= 1 { return true }
  edit used = @used.get_or_insert(trail.route.position.node, 0)
  if used == limit {
    @crowded.add(trail.route.position.node)
    return false
  }

  used += 1
  true
}

// The trails that are yet to be followed.
type Agenda { ordinary: Deque<Trail> = Deque(), others: Heap<Trail> = Heap() }

// Scouts and spares are taken in this order, so that none is followed only to be outdone by a later
// one. Scouts come first, with the fewest names first, and one backup's at a time so that few are
// waiting.
fn goes_first(a: Trail, b: Trail) -> Bool { a.rank() < b.rank() }

fn Trail.rank(self) -> (Bool, Int, Int, Int, Int) {
  backup = if @backup is some(id) { Int(id) } else { -1 }
  name_count = if @route.kind is :scout { @route.names.size } else { 0 }
  (@route.kind is :spare, backup, name_count, @route.position.links, @route.position.path_bytes)
}

fn Agenda.add(edit self, take trail: Trail) {
  claim every route: Route {
    @has(route) == ((old self).has(route) or route == old trail.route)
  }

  if trail.route.kind is :ordinary {
    @ordinary.push_back(trail)
  } else {
    @others.push(trail, goes_first)
  }
}

fn Agenda.add_within(edit self, edit quota: Quota, take trails: List<Trail>) {
  claim every route: Route {
    if @has(route) {
      (old self).has(route) or any trail in old trails { trail.route == route }
    }
  }

  claim every route: Route {
    if quota.crowded.is_empty()
        and ((old self).has(route) or any trail in old trails { trail.route == route }) {
      @has(route)
    }
  }

  claim if quota.crowded.is_empty() { (old quota).crowded.is_empty() }
  claim quota.pass == (old quota).pass
  claim if quota.pass is :scouting and (old quota).crowded.is_empty() { quota.crowded.is_empty() }

  for trail in take trails {
    if quota.admits(trail) { @add(trail) }
  }
}

fn Agenda.next(edit self) -> Trail? {
  claim every route: Route {
    (old self).has(route) == (@has(route) or (result is some(trail) and trail.route == route))
  }

  claim if result is none {
    every route: Route { not @has(route) }
  }

  @ordinary.pop_front() else @others.pop(goes_first)
}

// The positions at which routes have arrived in each folder.
pub data Reached { by_folder: Map<Id, List<Position>> = Map() }

pub fn Reached.has_as_good_as(self, position: Position) -> Bool {
  @by_folder.get(position.node) is some(known) and known.any(at => at.is_as_good_as(position))
}

pub fn Reached.add(edit self, position: Position) {
  if not @has_as_good_as(position) { @by_folder.get_or_insert(position.node, []).push(position) }
}

// Where the routes that were followed have been: all of them, the clear ones, and the scouts.
type Rivals {
  all: Reached = Reached {},
  clear: Reached = Reached {},
  scouts: Map<Outlook, Reached> = Map(),
}

fn Route.is_needless(self, rivals: Rivals, its_outlook: Outlook?) -> Bool {
  reached = if @is_hidden { rivals.all } else { rivals.clear }
  if @kind is :ordinary or not reached.has_as_good_as(@position) { return false }
  own = its_outlook else return true
  rivals.scouts.get(own) is some(alike) and alike.has_as_good_as(@position)
}

// The route's names really lead from the folder of this prefix's mapping to the route's own, and
// it's hidden just if a longer prefix matches them.
pub spec fn Route.is_real(self, site: Site, prefix: [Text], mount: Mount) -> Bool {
  @prefix_size == prefix.size
    and prefix.is_prefix_of(@names)
    and folder_at(site, mount, @names[@prefix_size..]) == @position
    and @is_hidden != is_longest_match(site.mounts, @names, @prefix_size)
}

pub spec fn is_clear(site: Site, names: [Text]) -> Bool {
  every prefix, _ in site.mounts { prefix.size <= names.size or prefix[..names.size] != names }
}

// The route has this very address, or is a clear one to the same folder with no less room left.
pub spec fn Route.stands_for(self, site: Site, names: [Text], at: Position) -> Bool {
  not @is_hidden
    and ((@names == names and @position == at)
      or (is_clear(site, @names) and @position.is_as_good_as(at)))
}

// The route is a real one of the mapping that its prefix names.
pub spec fn Route.is_in(self, site: Site) -> Bool {
  @prefix_size <= @names.size
    and site.mounts.get(@names[..@prefix_size]) is some(mount)
    and @is_real(site, @names[..@prefix_size], mount)
}

pub spec fn Route.has_prefix(self, prefix: [Text]) -> Bool {
  @prefix_size == prefix.size and prefix.is_prefix_of(@names)
}

// The folder at this address, if it's the mapping of this prefix that answers there.
pub spec fn served_folder(site: Site, prefix: [Text], mount: Mount, names: [Text]) -> Position? {
  if not prefix.is_prefix_of(names) or not is_longest_match(site.mounts, names, prefix.size) {
    return none
  }

  folder_at(site, mount, names[prefix.size..])
}

pub spec fn reaches_all(routes: [Route], site: Site, prefix: [Text], mount: Mount) -> Bool {
  every names: Names {
    if served_folder(site, prefix, mount, names) is some(at) {
      any route in routes {
        route.has_prefix(prefix) and route.stands_for(site, names, at)
      }
    }
  }
}

// Returns every mapping's routes. A mapping's ordinary routes come first, shortest first.
pub fn find(site: Site, limit: Size = max_routes) -> Walk {
  claim every route in result.routes { route.is_in(site) }

  // The walk reaches every folder that a mapping answers from, by a route of that mapping.
  claim every prefix, mount in site.mounts { reaches_all(result.routes, site, prefix, mount) }

  above_a_prefix = above_prefixes(site)
  var routes = List<Route>(), crowded = List<(Names, Id)>()
  for prefix, mount in site.mounts {
    own = routes_of(site, prefix, mount, above_a_prefix, limit)
    routes.append(own.routes)
    crowded.append(own.crowded)
  }

  Walk { routes, crowded }
}

pub fn above_prefixes(site: Site) -> Set<Names> {
  claim every prefix, _ in site.mounts {
    every size in 0..prefix.size { result.has(prefix[..size]) }
  }

  var above = Set<Names>()
  for prefix, _ in site.mounts {
    for size in 0..prefix.size { above.add(copy prefix[..size]) }
  }

  above
}

fn routes_of(
  site: Site,
  prefix: Names,
  mount: Mount,
  above_a_prefix: Set<Names>,
  limit: Size,
) -> Walk {
  proved require site.mounts.has(prefix)
  proved require every names: Names { above_a_prefix.has(names) or is_clear(site, names) }

  claim every route in result.routes { route.is_real(site, prefix, mount) }
  claim reaches_all(result.routes, site, prefix, mount)

  first = walk(site, prefix, mount, above_a_prefix, :limited(limit))
  if first.crowded.is_empty() { return first }
  second = walk(site, prefix, mount, above_a_prefix, :scouting)
  Walk {
    routes: first.routes.filter(route => route.kind is :ordinary) + second.routes,
    crowded: first.crowded,
  }
}

fn walk(site: Site, prefix: Names, mount: Mount, above_a_prefix: Set<Names>, pass: Pass) -> Walk {
  proved require site.mounts.has(prefix)
  proved require every names: Names { above_a_prefix.has(names) or is_clear(site, names) }

  claim every route in result.routes { route.is_real(site, prefix, mount) }
  claim if result.crowded.is_empty() { reaches_all(result.routes, site, prefix, mount) }
  claim if pass is :scouting { result.crowded.is_empty() }

  position = site.root(mount) else return Walk {}
  if site.disk.nodes[position.node].kind is not :folder { return Walk {} }
  own_loops = loops.served_from(site.disk, position.node, mount.mapping.settings)
  kind: RouteKind = if pass is :scouting { :scout } else { :ordinary }
  first = Route { names: prefix, prefix_size: prefix.size, position, kind }
  var quota = Quota { pass }
  var routes = List<Route>(), agenda = Agenda {}, rivals = Rivals {}
  spec start = first
  spec var met: List<Route> = [first]
  agenda.add(Trail { route: first, folders: [position.node] })
  while agenda.next() is some(trail) {
    invariant met.has(start)
    invariant every route: Route {
      if agenda.has(route) { route.is_real(site, prefix, mount) }
    }

    invariant every route in routes { has_next(route, site, mount, met) }
    invariant every route in met {
      if quota.crowded.is_empty() {
        route.is_hidden or agenda.has(route) or covers(routes, site, route.names, route.position)
      }
    }

    invariant if pass is :scouting { quota.pass is :scouting and quota.crowded.is_empty() }
    invariant every _, known in rivals.clear.by_folder {
      every at in known { is_cleared(routes, site, at) }
    }

    route = trail.route
    its_outlook = trail.outlook(site, own_loops, above_a_prefix)
    if route.is_needless(rivals, its_outlook) { continue }
    rivals.all.add(route.position)
    if not route.is_hidden and not above_a_prefix.has(route.names) {
      rivals.clear.add(route.position)
    }

    if its_outlook is some(own) {
      rivals.scouts.get_or_insert(own, Reached {}).add(route.position)
    }

    onward = trail.onward(site, prefix, mount, own_loops)
    routes.push(route)
    prove every next in onward {
      if rivals.clear.has_as_good_as(next.route.position) {
        covers(routes, site, next.route.names, next.route.position)
      }
    }

    spec met = met + onward.map(next => next.route)
    needed = onward.filter(
      next => not next.route.is_needless(rivals, next.outlook(site, own_loops, above_a_prefix))
    )
    agenda.add_within(edit quota, needed)
  }

  prove every names: Names {
    if quota.crowded.is_empty() and served_folder(site, prefix, mount, names) is some(at) {
      covers(routes, site, names, at)
    }
  } by {
    walk_is_complete(routes, site, prefix, mount, names)
  }

  Walk { routes, crowded: quota.crowded.keys().map(folder => (prefix, folder)) }
}

fn Trail.onward(self, site: Site, prefix: Names, mount: Mount, own_loops: Loops) -> List<Trail> {
  proved require @route.is_real(site, prefix, mount)
  claim every next in result { next.route.is_real(site, prefix, mount) }
  claim has_next(@route, site, mount, result.map(next => next.route))

  var trails = List<Trail>()
  for name, entry in site.disk.nodes[@route.position.node].entries {
    if @enter(site, mount, name, own_loops.loop_of.get(entry)) is some(next) { trails.push(next) }
  }

  trails
}

// Returns none if the entry isn't a folder, or there's no reason to go in.
fn Trail.enter(self, site: Site, mount: Mount, name: Text, on_loop: Size?) -> Trail? {
  claim every prefix: Names {
    if @route.is_real(site, prefix, mount) and result is some(next) {
      next.route.is_real(site, prefix, mount)
    }
  }

  claim if @route.next_folder(site, mount, name) is some(at) {
    result is some(next)
      and not next.route.is_hidden
      and next.route.names == @route.names + [name]
      and next.route.position == at
  }

  position = try site.disk.step_into(@route.position, name)
  if mount.mapping.settings.denial(name) is not none { return none }
  names = @route.names + [name]
  var is_hidden = @route.is_hidden, loops_used = @loops_used
  if site.mounts.get(names) is some(other) {
    if is_handed_over(site, position.node, other) { return none }
    is_hidden = true
  }

  is_second_link = on_loop is some(number) and @loops_used.has(number)
  if on_loop is some(number) { loops_used.push_unique(number) }
  goes_round = is_second_link or @folders.has(position.node)
  kind: RouteKind = if goes_round { :spare } else { @route.kind }
  route = Route { names, prefix_size: @route.prefix_size, position, kind, is_hidden }
  links_passed = @links_passed + if position.links > @route.position.links { 1 } else { 0 }
  var backup: Id? = none
  if kind is :scout and not is_hidden {
    backup = @backup else backups.along(site, mount, @route.position.node, [name])?.0
  }

  Trail { route, folders: @folders + [position.node], loops_used, links_passed, backup }
}
