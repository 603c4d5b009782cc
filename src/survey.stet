// The backward direction: from each file to the addresses that reach it.
part proofs/survey

import ./address { Address, Names }
import ./backups
import ./routes { Route, RouteKind, Walk, is_clear, reaches_all, served_folder }
import ./rules { Mapping, Rule, Settings }
import ./site { Answer, Page, Site, is_longest_match }
import ./snapshot { Id, Position }

// An address, and the page or listing that the mapping of its first `prefix_size` names has for it.
pub data Offer { address: Address, prefix_size: Size, answer: Answer }

pub fn Offer.prefix(self) -> Names { copy @address.names[..@prefix_size] }

pub fn Offer.mapping(self, site: Site) -> read Mapping {
  site.mounts[@address.names[..@prefix_size]].mapping
}

// The path that the server opens, below the mapping's folder.
fn Offer.names_on_disk(self) -> Names {
  var names = copy @address.names[@prefix_size..]
  if not @address.ends_in_slash { _ = names.pop() }
  if @answer is :page(page) { names.push(page.name) }
  names
}

// The outermost backup between the mapping's folder and what's offered.
pub fn Offer.backup(self, site: Site) -> (Id, Rule)? {
  mount = site.mounts[@address.names[..@prefix_size]]
  root = site.root(mount) else panic("a mapping that serves has a folder")
  backups.along(site, mount, root.node, @names_on_disk())
}

// The file or folder that the offer shows.
pub fn Offer.node(self) -> Id {
  shown_by(@answer) else panic("an offer is a page or a listing")
}

pub fn shown_by(answer: Answer) -> Id? {
  match answer {
    :page(page) => page.node
    :listing(folder) => folder
    :redirect | :denied(_) | :barred(_) | :not_found | :unknown(_) => none
  }
}

pub type Survey {
  pub readonly site: Site,
  pub readonly routes: List<Route>,
  pub readonly crowded: List<(Names, Id)>,  // as in a Walk
  pub readonly served: List<Offer>,
  pub readonly hidden: List<Offer>,
}
  // Every listed address resolves forward to exactly what's shown.
  claim every offer in @served { @site.resolve(offer.address) == offer.answer }
  // It's put down to the mapping that answers it.
  claim every offer in @served { offer.is_real(@site) and not offer.is_taken(@site) }
  // Whatever any address shows is listed, under the mapping that answers that address.
  claim every wanted: Address { is_accounted_for(@served, @site, wanted) }
  // A page is hidden only at an address that doesn't lead to it.
  claim every offer in @hidden {
    shown_by(@site.resolve(offer.address)) != shown_by(offer.answer)
  }
  // Its own mapping would serve it there, but one with a longer prefix takes the address.
  claim every offer in @hidden {
    offer.answer is :page(_) and offer.is_real(@site) and offer.is_taken(@site)
  }

pub spec fn is_accounted_for(served: [Offer], site: Site, wanted: Address) -> Bool {
  if site.resolve(wanted) returns answer {
    every size in 0..=wanted.names.size {
      if can_be_asked(wanted)
          and is_longest_match(site.mounts, wanted.names, size)
          and shown_by(answer) is some(node) {
        shows(served, wanted.names[..size], node)
      }
    }
  }
}

// A server reads a path that ends in one of these names as ending in a slash.
pub spec fn can_be_asked(wanted: Address) -> Bool {
  wanted.ends_in_slash or (wanted.names.last() is some(name) and name is not "" | "." | "..")
}

pub spec fn shows(served: [Offer], prefix: [Text], node: Id) -> Bool {
  any offer in served { offer.has_prefix(prefix) and shown_by(offer.answer) == node }
}

pub spec fn Offer.has_prefix(self, prefix: [Text]) -> Bool {
  @prefix_size == prefix.size and prefix.is_prefix_of(@address.names)
}

// The offer's mapping, if it were the only one, would show just this at the offer's address.
pub spec fn Offer.is_real(self, site: Site) -> Bool {
  @prefix_size <= @address.names.size
    and site.mounts.get(@address.names[..@prefix_size]) is some(mount)
    and shown_by(@answer) is not none
    and (if site.answer(mount, @address.names[@prefix_size..], @address.ends_in_slash) returns own {
      own == @answer
    })
}

// Another mapping has a longer prefix of the offer's address.
pub spec fn Offer.is_taken(self, site: Site) -> Bool {
  any size in @prefix_size + 1..=@address.names.size { site.mounts.has(@address.names[..size]) }
}

pub fn Survey.new(take site: Site, limit: Size = routes.max_routes) -> Survey {
  walk = routes.find(site, limit)
  Walk { routes: all_routes, crowded } = take walk
  var lists = Lists {}

  // Scouts and spares come last, since they only supply what the ordinary routes have missed.
  for i, route in all_routes {
    invariant every done in all_routes[..i] {
      done.kind is not :ordinary or is_listed(lists.served, site, done)
    }

    if route.kind is :ordinary { lists.add_route(site, route) }
  }

  for i, route in all_routes {
    invariant every j, done in all_routes {
      (j >= i and done.kind is not :ordinary) or is_listed(lists.served, site, done)
    }

    if route.kind is not :ordinary { lists.add_route(site, route) }
  }

  prove every wanted: Address { is_accounted_for(lists.served, site, wanted) } by {
    routes_suffice(lists.served, site, all_routes, wanted)
  }

  Survey { site, routes: all_routes, crowded, served: take lists.served, hidden: take lists.hidden }
}

// `entries` has, for each prefix, the entries that its mapping has an address for in `served`.
// `subjects` has those of its offers in either list, from when one of its scouts first needs them.
type Lists {
  served: List<Offer> = [],
  hidden: List<Offer> = [],
  entries: Map<Names, Set<Id>> = Map(),
  subjects: Map<Names, Set<Subject>> = Map(),
}

// What an offer leads to a finding about, where another offer of the same page might not.
type Subject = backup(Id) | hidden(page: Id, hiding_prefix: Names)

fn Offer.subject(self, site: Site) -> Subject? {
  answering = (site.mount_for(@address.names) else panic("its own prefix matches")).mapping.prefix
  if answering.size == @prefix_size {
    :backup((try @backup(site)).0)
  } else {
    :hidden(@node(), answering)
  }
}

// Records the subject of a scout's offer, and returns whether it has one that's new to its mapping.
fn Lists.note_subject(edit self, site: Site, offer: Offer) -> Bool {
  claim identical(self, Lists { ..old self, subjects: @subjects })

  subject = offer.subject(site) else return false
  prefix = offer.prefix()
  if not @subjects.has(prefix) {
    @subjects[prefix] =
      Set.of(subjects_of(@served, site, prefix) + subjects_of(@hidden, site, prefix))
  }

  @subjects[prefix].add(subject)
}

fn subjects_of(listed: [Offer], site: Site, prefix: Names) -> List<Subject> {
  listed.filter_map(offer => {
    if offer.address.names[..offer.prefix_size] == prefix { offer.subject(site) } else { none }
  })
}

fn Lists.add_route(edit self, site: Site, route: Route) {
  proved require @is_right(site) and route.is_in(site)
  claim @is_right(site) and keeps(old @served, @served)
  claim is_listed(@served, site, route)

  found = offers(site, route)
  spec all = found
  for i, (entry, offer) in take found {
    invariant every pair in all[..i] { is_kept(@served, site, pair.1) }

    @add(site, entry, offer, route.kind)
  }
}

// An ordinary route adds every offer. A spare adds one only if its entry has no address yet. A
// scout also adds one that leads to a new finding, but no hidden page that doesn't. routes.stet
// says why.
fn Lists.add(edit self, site: Site, entry: Id, take offer: Offer, kind: RouteKind) {
  proved require @is_right(site) and offer.is_real(site) and offer.is_of(site, entry)
  claim @is_right(site) and keeps(old @served, @served)
  claim is_kept(@served, site, old offer)

  prefix = offer.address.names[..offer.prefix_size]
  is_repeat = kind is not :ordinary and @entries.get(prefix) is some(listed) and listed.has(entry)
  if is_repeat and kind is :spare { return }
  actual = site.resolve(offer.address)
  if address.longest_prefix(site.mounts, offer.address.names) == offer.prefix_size {
    // So the next line never panics.
    prove actual == offer.answer
    if actual != offer.answer { panic("an address doesn't lead back to its own file") }
    is_new = kind is :scout and @note_subject(site, offer)
    if is_repeat and not is_new { return }
    @entries.get_or_insert(prefix, Set()).add(entry)
    @served.push(offer)
  } else if offer.answer is :page(_) and shown_by(actual) != shown_by(offer.answer) {
    if kind is not :scout or @note_subject(site, offer) { @hidden.push(offer) }
  }
}

// What the route's mapping would serve from its folder if there were no other mapping. Each offer
// comes with its entry in that folder, or with the folder itself for a listing.
fn offers(site: Site, route: Route) -> List<(Id, Offer)> {
  proved require route.is_in(site)
  claim are_real(result, site)
  claim every last: Text? { is_offered(result, site, route, last) }

  settings = route.mount(site).mapping.settings
  entries = site.disk.nodes[route.position.node].entries
  var found = List<(Id, Offer)>()

  front = offer_at(site, settings, route, none, site.answer_in(settings, route.position, none))
  if front.answer is :listing(folder) { found.push((folder, front)) }
  if front.answer is :page(page) { found.push((entries[page.name], front)) }

  for name, entry in entries {
    invariant are_real(found, site) and is_offered(found, site, route, none)
    invariant every asked: Text {
      if opened_for(site, settings, route.position, asked) is some(file) and not _rest.has(file) {
        is_offered(found, site, route, asked)
      }
    }

    offer_entry(site, settings, route, name, entry, edit found)
  }

  found
}

fn offer_entry(
  site: Site,
  settings: Settings,
  route: Route,
  name: Text,
  entry: Id,
  edit found: List<(Id, Offer)>,
) {
  proved require route.is_in(site) and settings == route.mount(site).mapping.settings
  proved require site.disk.nodes.get(Int(route.position.node)) is some(folder)
    and folder.entries.get(name) == entry
  proved require are_real(found, site)
  claim are_real(found, site)
  claim every last: Text? {
    if is_offered(old found, site, route, last) { is_offered(found, site, route, last) }
  }

  claim every last: Text {
    if opened_for(site, settings, route.position, last) == name {
      is_offered(found, site, route, last)
    }
  }

  opened = openings(site, settings, route.position, name)
  spec lasts = opened.map(pair => pair.0)
  prove every asked: Text {
    if opened_for(site, settings, route.position, asked) == name { lasts.has(asked) }
  }

  for i, (last, answer) in take opened {
    invariant every asked in lasts[..i] { is_offered(found, site, route, asked) }

    found.push((entry, offer_at(site, settings, route, last, answer)))
  }
}

fn offer_at(
  site: Site,
  settings: Settings,
  route: Route,
  take last: Text?,
  take answer: Answer,
) -> Offer {
  proved require route.is_in(site) and settings == route.mount(site).mapping.settings
  proved require known_answer(site, settings, route.position, last) == answer
  claim result.answer == old answer
  claim if shown_by(result.answer) is not none { result.is_real(site) }
  claim result.address.names == names_with(route, old last)
    and result.prefix_size == route.prefix_size
  claim if owed(site, route, old last) is some(node) { shown_by(result.answer) == node }

  ends_in_slash = last is none
  var names = List<Text>()
  names.reserve(route.names.size + 1)
  names.extend(route.names)
  if take last is some(name) { names.push(name) }
  Offer { address: Address { names, ends_in_slash }, prefix_size: route.prefix_size, answer }
}

// Each last name for which the server opens this entry of the folder as a page, with that answer.
pub fn openings(
  site: Site,
  settings: Settings,
  folder: Position,
  name: Text,
) -> List<(Text, Answer)> {
  claim every pair in result {
    known_answer(site, settings, folder, pair.0) == pair.1 and pair.1.opens(name)
  }

  claim every asked: Text {
    if opened_for(site, settings, folder, asked) == name {
      any pair in result { pair.0 == asked }
    }
  }

  lasts = last_names(settings, name)
  prove every asked: Text {
    if opened_for(site, settings, folder, asked) == name { lasts.has(asked) }
  } by {
    if asked != name and known_answer(site, settings, folder, asked) is some(:page(page)) {
      no_name_is_missed(site, settings, folder, asked, page)
    }
  }

  spec all = lasts
  var opened = List<(Text, Answer)>()
  for i, last in take lasts {
    invariant every asked in all[..i] {
      if opened_for(site, settings, folder, asked) == name {
        any pair in opened { pair.0 == asked }
      }
    }

    answer = site.answer_in(settings, folder, last)
    if answer.opens(name) { opened.push((last, answer)) }
  }

  opened
}

// The last names of the addresses that might reach a file of this name.
fn last_names(settings: Settings, file_name: Str) -> List<Text> {
  claim result.has(file_name)
  claim every extension in settings.extensions {
    if file_name.strip_suffix(extension) is some(stem) and stem is not "" | "." | ".." {
      result.has(stem)
    }
  }

  var names: List<Text> = [file_name]
  for extension in settings.extensions {
    if file_name.strip_suffix(extension) is some(stem) and stem is not "" | "." | ".." {
      names.push_unique(stem)
    }
  }

  names
}

// Working backward misses nothing: any name that the server answers with a page is among those that
// the survey tries for that page's file.
pub proof fn no_name_is_missed(
  site: Site,
  settings: Settings,
  folder: Position,
  last: Text,
  page: Page,
) {
  require last is not "" | "." | ".."
  require site.answer_in(settings, folder, last) == :page(page)

  claim last_names(settings, page.name).has(last)
}
