// Finds the ways into each folder below a mapping.
//
// A link loop gives a folder endlessly many addresses, and even those that repeat no folder grow
// factorially when folders all link to each other. So an ordinary route enters no folder twice, and
// follows at most one link of each loop. A route that breaks either rule is a spare, and is only
// followed into a folder that lacks a clear route with as much room left under Linux's limits, so
// that nothing public is overlooked. A route is clear if no other mapping takes anything below it.
import ./address { Names }
import ./loops { Loops }
import ./site { Mount, Site }
import ./snapshot { Id, Position }

pub type Standing =
  | ordinary
  | spare
  | hidden  // a longer prefix takes this route's addresses

pub data Route {
  names: Names,  // the folder's address, which begins with the mapping's prefix
  prefix_size: Size,
  position: Position,
  standing: Standing,
}

pub fn Route.mount(self, site: Site) -> read Mount { site.mounts[@names[..@prefix_size]] }

// A route, with what decides whether it may go on.
type Trail { route: Route, folders: List<Id>, loops_used: List<Size> }

// Returns every mapping's routes. A mapping's shorter routes come first, and its spares come last.
pub fn find(site: Site, loops: Loops) -> List<Route> {
  var above_a_prefix = Set<Names>(), routes = List<Route>()
  for prefix, _ in site.mounts {
    for size in 0..prefix.size { above_a_prefix.add(copy prefix[..size]) }
  }

  for _, mount in site.mounts { routes.append(routes_of(site, mount, loops, above_a_prefix)) }
  routes
}

fn routes_of(site: Site, mount: Mount, loops: Loops, above_a_prefix: Set<Names>) -> List<Route> {
  position = site.root(mount) else return []
  if site.disk.nodes[position.node].kind is not :folder { return [] }
  names = mount.mapping.prefix
  first = Route { names, prefix_size: names.size, position, standing: :ordinary }
  var routes = List<Route>(), waiting = Deque<Trail>(), spares = Deque<Trail>()
  var clear = Map<Id, List<Position>>()
  waiting.push_back(Trail { route: first, folders: [position.node], loops_used: [] })
  while (waiting.pop_front() else spares.pop_front()) is some(trail) {
    route = trail.route
    folder = route.position.node
    has_clear_route =
      clear.get(folder) is some(known) and known.any(at => at.is_as_good_as(route.position))
    if route.standing is :spare and has_clear_route { continue }
    if route.standing is not :hidden
        and not has_clear_route
        and not above_a_prefix.has(route.names) {
      clear.get_or_insert(folder, []).push(route.position)
    }

    for name, entry in site.disk.nodes[folder].entries {
      next = trail.enter(site, mount, name, loops.loop_of.get(entry)) else continue
      if next.route.standing is :spare { spares.push_back(next) } else { waiting.push_back(next) }
    }

    routes.push(route)
  }

  routes
}

// Returns none if the entry isn't a folder, or there's no reason to go in.
fn Trail.enter(self, site: Site, mount: Mount, name: Str, on_loop: Size?) -> Trail? {
  position = try site.disk.step(@route.position, name)
  if site.disk.nodes[position.node].kind is not :folder { return none }
  if mount.mapping.settings.denial(name) is not none { return none }
  names = @route.names + [name]
  var standing = @route.standing, loops_used = @loops_used
  if site.mounts.get(names) is some(other) {
    // A mapping of this very folder takes it over, and hides nothing.
    if site.root(other)?.node == position.node or standing is :spare { return none }
    standing = :hidden
  }

  is_second_link = on_loop is some(number) and @loops_used.has(number)
  if on_loop is some(number) { loops_used.push_unique(number) }
  if is_second_link or @folders.has(position.node) {
    if standing is :hidden { return none }
    standing = :spare
  }

  route = Route { names, prefix_size: @route.prefix_size, position, standing }
  Trail { route, folders: @folders + [position.node], loops_used }
}
