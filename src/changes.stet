// What has changed since the survey that a record was made of.
import ./address { Address, Names }
import ./findings { Finding, FindingKey }
import ./record { PageAddress, Record }
import ./rules { Rule }
import ./site { Site }
import ./survey { Survey }
import ./wording

// A lost address. `answer` and `rules` are today's, and `elsewhere` still leads to its page.
pub data Loss { recorded: PageAddress, answer: Text, rules: List<Rule>, elsewhere: Text? }

pub data Changes { new: List<FindingKey> = [], gone: List<FindingKey> = [], lost: List<Loss> = [] }

pub fn Changes.needs_attention(self) -> Bool { not @new.is_empty() or not @lost.is_empty() }

pub fn Changes.by_department(take self) -> Map<Text, Changes> {
  Changes { new, gone, lost } = take self
  var shares = Map<Text, Changes>()
  for key in take new {
    shares.get_or_insert(key.department, Changes {}).new.push(key)
  }

  for key in take gone {
    shares.get_or_insert(key.department, Changes {}).gone.push(key)
  }

  for loss in take lost {
    shares.get_or_insert(loss.recorded.department, Changes {}).lost.push(loss)
  }

  shares
}

// `next` is today's record, with whatever in the earlier one today's survey can't tell about.
pub data Comparison { changes: Changes, next: Record }

pub fn compare(earlier: Record, survey: Survey, found: [Finding]) -> Comparison {
  var next = Record.of(survey, found)
  (known, current) = (Set.of(earlier.findings), Set.of(next.findings))
  new = next.findings.filter(key => not known.has(key))
  unsurveyed = unsurveyed_prefixes(found)
  var gone = List<FindingKey>(), lost = List<PageAddress>()
  for key in earlier.findings {
    if current.has(key) { continue }
    is_in_doubt = key.prefixes.any(prefix => unsurveyed.has(prefix))
    if is_in_doubt { next.findings.push(key) } else { gone.push(key) }
  }

  for recorded in earlier.addresses {
    match fate(survey.site, recorded.address) {
      :served => {}
      :in_doubt => next.addresses.push(recorded)
      :lost => lost.push(recorded)
    }
  }

  Comparison { changes: Changes { new, gone, lost: explain(survey, lost) }, next }
}

fn unsurveyed_prefixes(found: [Finding]) -> Set<Names> {
  Set.of(found.filter(each => each.topic is :unsurveyed).flat_map(each => copy each.prefixes))
}

type Fate = served | in_doubt | lost

// This asks the server and not the list, which leaves out some addresses that work.
fn fate(site: Site, wanted: Address) -> Fate {
  var answer = site.resolve(wanted)
  if answer is :redirect {
    answer = site.resolve(Address { ..wanted, ends_in_slash: true })
  }

  match answer {
    :page(_) => :served
    :unknown(_) => :in_doubt
    :listing(_) | :redirect | :denied(_) | :barred(_) | :not_found => :lost
  }
}

fn explain(survey: Survey, lost: [PageAddress]) -> List<Loss> {
  site = survey.site
  still_served = first_addresses(survey, Set.of(lost.map(recorded => recorded.path)))
  lost.map(recorded => {
    answer = site.resolve(recorded.address)
    mount = site.mount_for(recorded.address.names)
    Loss {
      recorded,
      answer: wording.describe(site, answer),
      rules: if mount is some(answering) { wording.reasons(answering.mapping, answer) } else { [] },
      elsewhere: still_served.get(recorded.path),
    }
  })
}

// The first listed address of each of these paths that is still a page's.
fn first_addresses(survey: Survey, paths: Set<Text>) -> Map<Text, Text> {
  var first = Map<Text, Text>()
  for offer in survey.served {
    if first.size == paths.size { break }
    :page(page) = offer.answer else continue
    path = survey.site.disk.path(page.node)
    if paths.has(path) and not first.has(path) { first[path] = offer.address.text() }
  }

  first
}
