// What a department should know about its part of the survey.
import ./address { Names }
import ./backups
import ./exposures { Exposure, prefix_of }
import ./handover { is_wholly_handed_over }
import ./loops
import ./routes { Route, max_routes }
import ./rules { Mapping, Rule }
import ./site { Site }
import ./snapshot { Id }
import ./survey { Offer, Survey }
import ./unlisted
import ./wording

// A report has its sections in this order.
pub table Topic  | heading: Str {
  unsurveyed     | "Couldn't be surveyed, so this report is incomplete"
  backup         | "Backups and leftovers open to the public"
  hidden         | "Pages hidden by another mapping"
  hiding         | "Mappings that hide another department's pages"
  listing        | "Folders that show a raw listing"
  link_loop      | "Link loops"
  broken_link    | "Broken links"
  missing_folder | "Mappings with no folder"
}

// `subject` is usually a path. `rules` begins with the department's own mapping, and `prefixes` are
// those of the `map` lines among them.
pub data Finding {
  department: Text,
  topic: Topic,
  subject: Text,
  details: List<Text>,
  rules: List<Rule>,
  prefixes: List<Names>,
}

// What makes a finding the same from one survey to the next.
pub data FindingKey { department: Text, topic: Topic, subject: Text, prefixes: List<Names> }

pub fn Finding.key(self) -> FindingKey {
  FindingKey { department: @department, topic: @topic, subject: @subject, prefixes: @prefixes }
}

pub fn find(survey: Survey) -> List<Finding> {
  // Each raw listing and each backup in the list is put to its department, beside its `map` line.
  claim every offer in survey.served { tells_of_listing(result, survey.site, offer) }
  claim every offer in survey.served { tells_of_backup(result, survey.site, offer) }
  claim every offer in survey.served {
    tells_of_mapped_backup(result, survey.site, prefix_of(offer))
  }

  (of_backups, of_listings) = (open_backups(survey), raw_listings(survey))
  spec exposed = (of_backups, of_listings)
  found = unsurveyed(survey)
    + of_backups
    + hidden_pages(survey)
    + hiding_mappings(survey)
    + of_listings
    + bad_links(survey)
    + missing_folders(survey.site)

  // The join loses none of them.
  prove every finding in exposed.0 { found.has(finding) }
  prove every finding in exposed.1 { found.has(finding) }
  found
}

pub spec fn tells_of_listing(found: [Finding], site: Site, offer: Offer) -> Bool {
  if offer.answer is :listing(folder) { tells(found, site, prefix_of(offer), :listing, folder) }
}

pub spec fn tells_of_backup(found: [Finding], site: Site, offer: Offer) -> Bool {
  if offer.backup(site) is some((node, _)) { tells(found, site, prefix_of(offer), :backup, node) }
}

pub spec fn tells_of_mapped_backup(found: [Finding], site: Site, prefix: [Text]) -> Bool {
  if site.mounts.get(prefix) is some(mount) and backups.mapped(site, mount) is some((node, _)) {
    tells(found, site, prefix, :backup, node)
  }
}

spec fn tells(found: [Finding], site: Site, prefix: [Text], topic: Topic, node: Id) -> Bool {
  any finding in found { finding.is_about(site, prefix, topic, node) }
}

spec fn Finding.is_about(self, site: Site, prefix: [Text], topic: Topic, node: Id) -> Bool {
  site.mounts.get(prefix) is some(mount)
    and @department == mount.mapping.department
    and @topic == topic
    and @rules.first() == mount.mapping.rule
    and wording.path(site, node) returns _
    and @subject == wording.path(site, node)
}

fn Finding.new(
  mapping: Mapping,
  topic: Topic,
  subject: Str,
  details: [Text],
  others: [Rule] = [],
) -> Finding {
  Finding {
    department: mapping.department,
    topic,
    subject,
    details: copy details,
    rules: [mapping.rule] + others,
    prefixes: [mapping.prefix],
  }
}

fn Finding.beside(take self, other: Mapping) -> Finding {
  @rules.push(other.rule)
  @prefixes.push(other.prefix)
  self
}

fn exposure_findings(site: Site, topic: Topic, exposed: [Exposure]) -> List<Finding> {
  claim every exposure in exposed { tells(result, site, exposure.prefix, topic, exposure.node) }

  exposed.map(exposure => {
    subject = wording.path(site, exposure.node)
    Finding(site.mounts[exposure.prefix].mapping, topic, subject, [exposure.text()], exposure.why)
  })
}

// A backup is a mapping's own folder, or is open at a listed address, or only at unlisted ones.
fn open_backups(survey: Survey) -> List<Finding> {
  claim every offer in survey.served { tells_of_backup(result, survey.site, offer) }
  claim every offer in survey.served {
    tells_of_mapped_backup(result, survey.site, prefix_of(offer))
  }

  (mapped, inner) = (exposures.mapped_backups(survey), exposures.inner_backups(survey))
  in_loops = unlisted.open_backups(survey.site, listed: inner)
  exposure_findings(survey.site, :backup, mapped + inner + in_loops)
}

fn raw_listings(survey: Survey) -> List<Finding> {
  claim every offer in survey.served { tells_of_listing(result, survey.site, offer) }

  exposure_findings(survey.site, :listing, exposures.listings(survey))
}

fn hider(site: Site, offer: Offer) -> read Mapping {
  (site.mount_for(offer.address.names) else panic("a longer prefix hides it")).mapping
}

fn hidden_pages(survey: Survey) -> List<Finding> {
  site = survey.site
  var found = Map<(Names, Names, Id), List<Text>>(), elsewhere = Map<Id, Text?>()
  for offer in survey.hidden {
    key = (offer.mapping(site).prefix, hider(site, offer).prefix, offer.node())
    instead = wording.describe(site, site.resolve(offer.address))
    found.get_or_insert(key, []).push("{offer.address.text()} {instead}")
    elsewhere[offer.node()] = none
  }

  for offer in survey.served {
    if edit elsewhere.get(offer.node()) is some(known) and known is none {
      known = offer.address.text()
    }
  }

  found.map(((prefix, hiding_prefix, node), taken) => {
    remedy = wording.remedy(elsewhere[node])
    Finding(site.mounts[prefix].mapping, :hidden, wording.path(site, node), taken + [remedy])
      .beside(site.mounts[hiding_prefix].mapping)
  })
}

// The department that does the hiding may be the only one that can undo it.
fn hiding_mappings(survey: Survey) -> List<Finding> {
  site = survey.site
  var pages = Map<(Names, Names), Set<Id>>()
  for offer in survey.hidden {
    (loser, winner) = (offer.mapping(site), hider(site, offer))
    if loser.department == winner.department { continue }
    pages.get_or_insert((winner.prefix, loser.prefix), Set()).add(offer.node())
  }

  pages.map(((winning, losing), nodes) => {
    loser = site.mounts[losing].mapping
    subject = address.Address { names: winning, ends_in_slash: true }.text()
    detail = "hides {nodes.size.with_noun("page", "pages")} of {loser.department}"
    Finding(site.mounts[winning].mapping, :hiding, subject, [detail]).beside(loser)
  })
}

// Every mapping that leads to something unknown, or had a route turned away, is told, since each
// one's list is incomplete.
pub fn unsurveyed(survey: Survey) -> List<Finding> {
  site = survey.site
  var reached = Set<(Names, Id)>()
  for prefix, mount in site.mounts {
    if site.root(mount) is some(root) { reached.add((prefix, root.node)) }
  }

  for route in survey.routes {
    mapping = route.mount(site).mapping
    for name, entry in site.disk.nodes[route.position.node].entries {
      at = site.disk.step(route.position, name) else continue
      if site.disk.nodes[at.node].kind is :unknown(_)
          and mapping.settings.denial(name) is none
          and not is_wholly_handed_over(site, mapping.settings, route.names, name, entry) {
        reached.add((mapping.prefix, at.node))
      }
    }
  }

  unknown = reached.filter_map(((prefix, node)) => {
    :unknown(reason) = site.disk.nodes[node].kind else return none
    Finding(site.mounts[prefix].mapping, :unsurveyed, wording.path(site, node), [reason])
  })

  detail = "has more than {max_routes} ways in, so some addresses aren't listed"
  unknown + survey.crowded.map(((prefix, folder)) => {
    Finding(site.mounts[prefix].mapping, :unsurveyed, wording.path(site, folder), [detail])
  })
}

// Each loop and each broken link is reported once, to the mapping that's nearest to it.
fn bad_links(survey: Survey) -> List<Finding> {
  site = survey.site
  on_disk = loops.find(site.disk)
  var looping = Map<Size, Route>(), led_into = Map<Size, Route>(), broken = Map<Id, Route>()
  for route in survey.routes {
    for name, entry in site.disk.nodes[route.position.node].entries {
      :link(lead) = site.disk.nodes[entry].kind else continue
      if route.mount(site).mapping.settings.denial(name) is not none { continue }
      if on_disk.loop_of.get(entry) is some(number) {
        keep_nearer(site, edit looping.get_or_insert(number, route), route)
      } else if lead is not :reaches(_, _) {
        keep_nearer(site, edit broken.get_or_insert(entry, route), route)
      }

      if lead is :into_ring(ring) {
        keep_nearer(site, edit led_into.get_or_insert(on_disk.loop_of[ring], route), route)
      }
    }
  }

  // A ring that's in no mapping's folders goes to one that leads into it.
  for number, route in led_into {
    if not looping.has(number) { looping[number] = route }
  }

  looping.map((number, route) => loop_finding(site, route, on_disk.links[number]))
    + broken.map((link, route) => {
      detail = link_text(site, link)
      Finding(route.mount(site).mapping, :broken_link, wording.path(site, link), [detail])
    })
}

fn keep_nearer(site: Site, edit nearest: Route, other: Route) {
  if distance(site, other) < distance(site, nearest) { nearest = other }
}

// The links and then the folders between a mapping's own folder and the route's.
fn distance(site: Site, route: Route) -> (Int, Int) {
  own_links = (site.root(route.mount(site)) else panic("a route starts at a folder")).links
  (route.position.links - own_links, route.names.size - route.prefix_size)
}

fn loop_finding(site: Site, route: Route, links: [Id]) -> Finding {
  sorted = links.sorted_by(link => wording.path(site, link))
  others = sorted[1..].map(link => "with {wording.path(site, link)}, which {link_text(site, link)}")
  details = [link_text(site, sorted[0])] + others
  Finding(route.mount(site).mapping, :link_loop, wording.path(site, sorted[0]), details)
}

fn link_text(site: Site, link: Id) -> Text {
  :link(lead) = site.disk.nodes[link].kind else panic("only links are described")
  wording.lead(site, lead)
}

fn missing_folders(site: Site) -> List<Finding> {
  site.mounts.filter_map((_, mount) => {
    if site.root(mount) is not none { return none }
    problem: Text = if mount.lead is :reaches(_, _) {
      "isn't a folder"
    } else {
      wording.lead(site, mount.lead)
    }

    Finding(mount.mapping, :missing_folder, wording.printable(mount.path), [problem])
  })
}
