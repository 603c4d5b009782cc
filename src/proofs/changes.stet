// The terms that the claims about a comparison use, and what follows from those claims.
part of changes

spec fn is_up_to_date(saved: Record, site: Site, found: [Finding]) -> Bool {
  (every recorded in saved.addresses { not is_dead(site, recorded.address) })
    and (every key in saved.findings { is_found(found, key) or is_in_doubt(found, key) })
    and (every key: FindingKey {
      if is_found(found, key) { saved.findings.has(key) }
    })
}

spec fn Changes.has_lost(self, recorded: PageAddress) -> Bool {
  any loss in @lost { loss.recorded == recorded }
}

// What a visitor gets in the end, after any redirect.
spec fn visit(site: Site, wanted: Address) -> Answer? {
  with_slash = Address { names: wanted.names, ends_in_slash: true }
  if not (site.resolve(wanted) returns _) { return none }
  if site.resolve(wanted) is not :redirect { return site.resolve(wanted) }
  if site.resolve(with_slash) returns _ { site.resolve(with_slash) } else { none }
}

spec fn leads_to_page(site: Site, wanted: Address) -> Bool { visit(site, wanted) is some(:page(_)) }

spec fn is_unknown(site: Site, wanted: Address) -> Bool { visit(site, wanted) is some(:unknown(_)) }

spec fn is_dead(site: Site, wanted: Address) -> Bool {
  visit(site, wanted) is some(answer) and answer is not :page(_) | :unknown(_)
}

spec fn is_in_doubt(found: [Finding], key: FindingKey) -> Bool {
  any prefix in key.prefixes { is_unsurveyed(found, prefix) }
}

spec fn is_unsurveyed(found: [Finding], prefix: Names) -> Bool {
  any finding in found {
    finding.topic is :unsurveyed and finding.prefixes.has(prefix)
  }
}

// After one department has been told, the same survey has nothing for it, and for each of the
// others just what it had before.
pub proof fn only_one_was_told(
  earlier: Record,
  saved: Record,
  department: Text,
  survey: Survey,
  found: [Finding],
  first: Changes,
  second: Changes,
) {
  require compare(earlier, survey, found).changes == first
  require record.is_update(saved, earlier, department, compare(earlier, survey, found).next)
  require compare(saved, survey, found).changes == second

  claim every key: FindingKey {
    second.new.has(key) == (first.new.has(key) and key.department != department)
      and second.gone.has(key) == (first.gone.has(key) and key.department != department)
  }

  claim every recorded: PageAddress {
    second.has_lost(recorded) == (first.has_lost(recorded) and recorded.department != department)
  }
}
