// Why the walk misses no folder.
part of routes

spec fn Agenda.has(self, route: Route) -> Bool {
  (any trail in @ordinary { trail.route == route })
    or any trail in @others.items() { trail.route == route }
}

spec fn covers(routes: [Route], site: Site, names: [Text], at: Position) -> Bool {
  any route in routes { route.stands_for(site, names, at) }
}

spec fn is_cleared(routes: [Route], site: Site, at: Position) -> Bool {
  any route in routes {
    not route.is_hidden and route.position == at and is_clear(site, route.names)
  }
}

// The folder that one more name leads to, if the route's mapping still answers there.
spec fn Route.next_folder(self, site: Site, mount: Mount, name: Text) -> Position? {
  if @is_hidden or site.mounts.has(@names + [name]) { return none }
  site.subfolder(mount.mapping.settings, @position, name)
}

// Each route that's one name longer is among `met`.
spec fn has_next(route: Route, site: Site, mount: Mount, met: [Route]) -> Bool {
  every name: Text {
    if route.next_folder(site, mount, name) is some(at) {
      any next in met {
        not next.is_hidden and next.names == route.names + [name] and next.position == at
      }
    }
  }
}

// Each route that's one name longer has one that stands for it.
spec fn is_followed(route: Route, site: Site, mount: Mount, routes: [Route]) -> Bool {
  every name: Text {
    if route.next_folder(site, mount, name) is some(at) {
      covers(routes, site, route.names + [name], at)
    }
  }
}

// Routes that begin at the top, and have all been followed, reach every folder.
proof fn walk_is_complete(
  routes: [Route],
  site: Site,
  prefix: [Text],
  mount: Mount,
  names: [Text],
) {
  require if site.top_folder(mount) is some(top) { covers(routes, site, prefix, top) }
  require every route in routes { is_followed(route, site, mount, routes) }
  decreases names.size

  claim if served_folder(site, prefix, mount, names) is some(at) { covers(routes, site, names, at) }

  if served_folder(site, prefix, mount, names) is some(at) and names.size > prefix.size {
    (above, name) = (names[..names.size - 1], names[names.size - 1])
    prove above + [name] == names and above[prefix.size..] + [name] == names[prefix.size..]
    one_name_more(site, mount, above[prefix.size..], name)
    walk_is_complete(routes, site, prefix, mount, above)
    if served_folder(site, prefix, mount, above) is some(from)
        and routes.first_where(route => route.stands_for(site, above, from)) is some(route) {
      better_goes_on(site, mount.mapping.settings, route.position, from, name)
      prove route.next_folder(site, mount, name) is some(next)
        and next.is_as_good_as(at)
        and covers(routes, site, route.names + [name], next)
    }
  }
}
