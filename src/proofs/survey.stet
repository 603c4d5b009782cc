// Why the survey's lists are right.
part of survey

spec fn Lists.is_right(self, site: Site) -> Bool {
  (every prefix, listed in @entries {
    every entry in listed {
      site.disk.follow(entry) is some((node, _)) and shows(@served, prefix, node)
    }
  })
    and (every offer in @served {
      site.resolve(offer.address) returns _
        and site.resolve(offer.address) == offer.answer
        and offer.is_real(site)
        and not offer.is_taken(site)
    })
    and every offer in @hidden {
      site.resolve(offer.address) returns _
        and shown_by(site.resolve(offer.address)) != shown_by(offer.answer)
        and offer.answer is :page(_)
        and offer.is_real(site)
        and offer.is_taken(site)
    }
}

spec fn Offer.is_of(self, site: Site, entry: Id) -> Bool {
  site.disk.follow(entry) is some((node, _)) and shown_by(@answer) == node
}

spec fn are_real(found: [(Id, Offer)], site: Site) -> Bool {
  every pair in found { pair.1.is_real(site) and pair.1.is_of(site, pair.0) }
}

spec fn keeps(earlier: [Offer], later: [Offer]) -> Bool {
  every prefix: Names {
    every node: Id {
      if shows(earlier, prefix, node) { shows(later, prefix, node) }
    }
  }
}

spec fn is_kept(served: [Offer], site: Site, offer: Offer) -> Bool {
  if offer.prefix_size <= offer.address.names.size
      and not offer.is_taken(site)
      and shown_by(offer.answer) is some(node) {
    shows(served, offer.address.names[..offer.prefix_size], node)
  }
}

// Being optional, this has a value in a proof even if the call doesn't return.
fn known_answer(site: Site, settings: Settings, folder: Position, last: read Text?) -> Answer? {
  site.answer_in(settings, folder, last)
}

// What the route's folder shows for the last name of an address, or for none.
spec fn owed(site: Site, route: Route, last: Text?) -> Id? {
  opaque
  if route.prefix_size > route.names.size { return none }
  mount = site.mounts.get(route.names[..route.prefix_size]) else return none
  settings = mount.mapping.settings
  if last is some(name) {
    if site.open_file(settings, route.position, name) is some(node) { return node }
    if name is "" | "." | ".." { return none }
  } else if site.shows_listing(settings, route.position.node) {
    return route.position.node
  }

  answer = known_answer(site, settings, route.position, last) else return none
  shown_by(answer)
}

// The name of the entry that the server opens for the last name of an address.
spec fn opened_for(site: Site, settings: Settings, folder: Position, last: Text) -> Text? {
  opaque
  if site.open_file(settings, folder, last) is not none { return last }
  if last is "" | "." | ".." { return none }
  if known_answer(site, settings, folder, last) is some(:page(page)) { page.name } else { none }
}

spec fn names_with(route: Route, last: Text?) -> [Text] {
  if last is some(name) { route.names + [name] } else { route.names }
}

spec fn is_offered(found: [(Id, Offer)], site: Site, route: Route, last: Text?) -> Bool {
  if owed(site, route, last) is some(node) {
    any pair in found {
      pair.1.address.names == names_with(route, last)
        and pair.1.prefix_size == route.prefix_size
        and shown_by(pair.1.answer) == node
    }
  }
}

// All that the route's mapping answers with in the route's folder is in the list.
spec fn is_listed(served: [Offer], site: Site, route: Route) -> Bool {
  every last: Text? {
    if owed(site, route, last) is some(node)
        and is_longest_match(site.mounts, names_with(route, last), route.prefix_size) {
      shows(served, route.names[..route.prefix_size], node)
    }
  }
}

proof fn routes_suffice(served: [Offer], site: Site, all_routes: [Route], wanted: Address) {
  require every prefix, mount in site.mounts { reaches_all(all_routes, site, prefix, mount) }
  require every route in all_routes { route.is_in(site) and is_listed(served, site, route) }

  claim is_accounted_for(served, site, wanted)

  if site.resolve(wanted) returns answer {
    prove every size in 0..=wanted.names.size {
      if can_be_asked(wanted)
          and is_longest_match(site.mounts, wanted.names, size)
          and shown_by(answer) is some(node) {
        shows(served, wanted.names[..size], node)
      }
    } by {
      prefix = wanted.names[..size]
      mount = site.mounts[prefix]
      folders = if wanted.ends_in_slash { wanted.names.size } else { wanted.names.size - 1 }
      names = wanted.names[..folders]
      prove size <= folders and names[size..] == wanted.names[size..][..folders - size]
      prove served_folder(site, prefix, mount, names) is not none
      if served_folder(site, prefix, mount, names) is some(at)
          and all_routes.first_where(
            route => route.has_prefix(prefix) and route.stands_for(site, names, at)
          ) is some(route) {
        stand_in_suffices(served, site, route, names, at, wanted.names.get(folders), answer)
      }
    }
  }
}

// If a route stands for a folder's address, its list has what that address leads on to.
proof fn stand_in_suffices(
  served: [Offer],
  site: Site,
  route: Route,
  names: [Text],
  at: Position,
  last: Text?,
  answer: Answer,
) {
  require route.is_in(site), is_listed(served, site, route), route.stands_for(site, names, at)
  require if last is some(name) { not site.mounts.has(names + [name]) }
  require known_answer(
    site,
    site.mounts[route.names[..route.prefix_size]].mapping.settings,
    at,
    last,
  ) == answer

  claim if shown_by(answer) is some(node) and last is not some("" | "." | "..") {
    shows(served, route.names[..route.prefix_size], node)
  }

  if not is_clear(site, route.names) {
    prove is_longest_match(site.mounts, names_with(route, last), route.prefix_size)
  } else if answer is :page(page) {
    // With more room the same last name may open another file, but this one has its own name too.
    prove owed(site, route, page.name) == page.node
  }
}
