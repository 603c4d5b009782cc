// What has changed since the survey that a record was made of.
part proofs/changes

import ./address { Address, Names }
import ./findings { Finding, FindingKey }
import ./record { PageAddress, Record, is_found }
import ./rules { Rule }
import ./site { Answer, Site }
import ./survey { Survey }
import ./wording

// A lost address. `answer` and `rules` are today's, and `elsewhere` still leads to its page.
pub data Loss { recorded: PageAddress, answer: Text, rules: List<Rule>, elsewhere: Text? }

pub data Changes { new: List<FindingKey> = [], gone: List<FindingKey> = [], lost: List<Loss> = [] }

pub fn Changes.needs_attention(self) -> Bool { not @new.is_empty() or not @lost.is_empty() }

pub fn Changes.by_department(take self) -> Map<Text, Changes> {
  claim every key in (old self).new { result.get(key.department) is some(own) and own.new.has(key) }
  claim every loss in (old self).lost {
    result.get(loss.recorded.department) is some(own) and own.lost.has(loss)
  }

  Changes { new, gone, lost } = take self
  var shares = Map<Text, Changes>()
  for key in take new {
    shares.get_or_insert(key.department, Changes {}).new.push(key)
  }

  for key in take gone {
    shares.get_or_insert(key.department, Changes {}).gone.push(key)
  }

  for loss in take lost {
    shares.get_or_insert(loss.recorded.department, Changes {}).lost.push(loss)
  }

  shares
}

// `next` is today's record, with whatever in the earlier one today's survey can't tell about.
pub data Comparison { changes: Changes, next: Record }

pub fn compare(earlier: Record, survey: Survey, found: [Finding]) -> Comparison {
  // An address is called lost just if it was recorded, and is known to lead to no page.
  claim every loss in result.changes.lost {
    earlier.addresses.has(loss.recorded) and is_dead(survey.site, loss.recorded.address)
  }

  claim every recorded in earlier.addresses {
    result.changes.has_lost(recorded)
      or leads_to_page(survey.site, recorded.address)
      or (is_unknown(survey.site, recorded.address) and result.next.addresses.has(recorded))
  }

  claim every key: FindingKey {
    result.changes.new.has(key) == (is_found(found, key) and not earlier.findings.has(key))
  }

  // A finding that's no longer found is gone, or else stays recorded while it's in doubt.
  claim every key: FindingKey {
    result.changes.gone.has(key)
      == (earlier.findings.has(key) and not is_found(found, key) and not is_in_doubt(found, key))
  }

  claim every key: FindingKey {
    result.next.findings.has(key)
      == (is_found(found, key) or (earlier.findings.has(key) and is_in_doubt(found, key)))
  }

  // Together, these say that the same survey again tells of nothing.
  claim is_up_to_date(result.next, survey.site, found)
  claim if is_up_to_date(earlier, survey.site, found) { result.changes == Changes {} }

  var next = Record.of(survey, found)
  (known, current) = (Set.of(earlier.findings), Set.of(next.findings))
  new = next.findings.filter(key => not known.has(key))
  (gone, findings_in_doubt) =
    sift_findings(earlier.findings.filter(key => not current.has(key)), found)
  (lost, addresses_in_doubt) = sift_addresses(earlier.addresses, survey.site)
  prove new.is_empty() or new.has(new[0])
  prove gone.is_empty() or gone.has(gone[0])
  prove lost.is_empty() or lost.has(lost[0])
  next.findings.append(findings_in_doubt)
  next.addresses.append(addresses_in_doubt)
  Comparison { changes: Changes { new, gone, lost: explain(survey, lost) }, next }
}

// Of the findings that are no longer found, returns those that are gone and those that are in
// doubt.
fn sift_findings(missing: [FindingKey], found: [Finding]) -> (List<FindingKey>, List<FindingKey>) {
  claim every key: FindingKey {
    result.0.has(key) == (missing.has(key) and not is_in_doubt(found, key))
  }

  claim every key: FindingKey {
    result.1.has(key) == (missing.has(key) and is_in_doubt(found, key))
  }

  unsurveyed = unsurveyed_prefixes(found)
  var gone = List<FindingKey>(), in_doubt = List<FindingKey>()
  for key in missing {
    if key.prefixes.any(prefix => unsurveyed.has(prefix)) {
      in_doubt.push(key)
    } else {
      gone.push(key)
    }
  }

  (gone, in_doubt)
}

// Returns those that are lost, and those that are in doubt.
fn sift_addresses(earlier: [PageAddress], site: Site) -> (List<PageAddress>, List<PageAddress>) {
  claim every recorded in result.0 { earlier.has(recorded) and is_dead(site, recorded.address) }
  claim every recorded in result.1 { is_unknown(site, recorded.address) }
  claim every recorded in earlier {
    result.0.has(recorded) or result.1.has(recorded) or leads_to_page(site, recorded.address)
  }

  var lost = List<PageAddress>(), in_doubt = List<PageAddress>()
  for recorded in earlier {
    match fate(site, recorded.address) {
      :served => {}
      :in_doubt => in_doubt.push(recorded)
      :lost => lost.push(recorded)
    }
  }

  (lost, in_doubt)
}

fn unsurveyed_prefixes(found: [Finding]) -> Set<Names> {
  claim every prefix: Names { result.has(prefix) == is_unsurveyed(found, prefix) }

  Set.of(found.filter(each => each.topic is :unsurveyed).flat_map(each => copy each.prefixes))
}

type Fate = served | in_doubt | lost

// This asks the server and not the list, which leaves out some addresses that work.
fn fate(site: Site, wanted: Address) -> Fate {
  claim match result {
    :served => leads_to_page(site, wanted)
    :in_doubt => is_unknown(site, wanted)
    :lost => is_dead(site, wanted)
  }

  var answer = site.resolve(wanted)
  if answer is :redirect {
    answer = site.resolve(Address { ..wanted, ends_in_slash: true })
  }

  match answer {
    :page(_) => :served
    :unknown(_) => :in_doubt
    :listing(_) | :redirect | :denied(_) | :barred(_) | :not_found => :lost
  }
}

fn explain(survey: Survey, lost: [PageAddress]) -> List<Loss> {
  claim result.map(loss => loss.recorded) == lost

  site = survey.site
  still_served = first_addresses(survey, Set.of(lost.map(recorded => recorded.path)))
  lost.map(recorded => {
    answer = site.resolve(recorded.address)
    mount = site.mount_for(recorded.address.names)
    Loss {
      recorded,
      answer: wording.describe(site, answer),
      rules: if mount is some(answering) { wording.reasons(answering.mapping, answer) } else { [] },
      elsewhere: still_served.get(recorded.path),
    }
  })
}

// The first listed address of each of these paths that is still a page's.
fn first_addresses(survey: Survey, paths: Set<Text>) -> Map<Text, Text> {
  var first = Map<Text, Text>()
  for offer in survey.served {
    if first.size == paths.size { break }
    :page(page) = offer.answer else continue
    path = survey.site.disk.path(page.node)
    if paths.has(path) and not first.has(path) { first[path] = offer.address.text() }
  }

  first
}
