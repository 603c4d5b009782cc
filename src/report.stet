// Each department's report.
import ./changes { Changes, Loss }
import ./findings { Finding, Topic }
import ./rules { Rule }
import ./survey { Survey }
import ./wording

pub data Report {
  department: Text,
  mappings: List<Rule> = [],
  address_count: Int = 0,
  findings: List<Finding> = [],
  changes: Changes? = none,  // if the survey was compared with a record
}

// Every department gets a report, even with nothing found, in the order of the rules file.
pub fn by_department(survey: Survey, found: [Finding]) -> List<Report> {
  // Each finding is in its own department's report, and in no other.
  claim every finding in found {
    any report in result { report.findings.has(finding) }
  }

  claim every report in result {
    every finding in report.findings { finding.department == report.department }
  }

  claim are_distinct(result)

  var reports = Map<Text, Report>()
  for _, mount in survey.site.mounts {
    invariant every name, report in reports { report.is_only_for(name) }

    department = mount.mapping.department
    reports.get_or_insert(department, Report { department }).mappings.push(mount.mapping.rule)
  }

  for offer in survey.served {
    invariant every name, report in reports { report.is_only_for(name) }

    reports[offer.mapping(survey.site).department].address_count += 1
  }

  sorted = found.sorted_by(each => each.subject[..])
  for i, finding in sorted {
    invariant every done in sorted[..i] {
      reports.get(done.department) is some(report) and report.findings.has(done)
    }

    invariant every name, report in reports { report.is_only_for(name) }

    reports[finding.department].findings.push(finding)
  }

  reports.values()
}

// No department has two.
pub spec fn are_distinct(reports: [Report]) -> Bool {
  reports.all_distinct(report => report.department)
}

spec fn Report.is_only_for(self, department: Text) -> Bool {
  @department == department and every finding in @findings { finding.department == department }
}

// Gives each department its own changes. Those that have left the rules follow the others, by name.
pub fn with_changes(take reports: List<Report>, take all: Changes) -> List<Report> {
  // Each new finding and each lost address is put to its department.
  claim every key in (old all).new {
    any report in result {
      report.department == key.department and report.changes is some(own) and own.new.has(key)
    }
  }

  claim every loss in (old all).lost {
    any report in result {
      report.department == loss.recorded.department
        and report.changes is some(own)
        and own.lost.has(loss)
    }
  }

  claim if are_distinct(old reports) { are_distinct(result) }

  shares = all.by_department()
  present = Set.of(reports.map(report => report.department))
  departed = shares.keys().filter(name => not present.has(name)).sorted()
  prove every i in 0..departed.size {
    every j in 0..i { departed[i] != departed[j] }
  }

  prove every report in reports { not departed.has(report.department) }
  hand_out(reports + departed.map(department => Report { department }), shares)
}

fn hand_out(take reports: List<Report>, take shares: Map<Text, Changes>) -> List<Report> {
  claim every report in old reports {
    if (old shares).get(report.department) is some(own) { is_given(result, report.department, own) }
  }

  claim if are_distinct(old reports) { are_distinct(result) }

  var given = List<Report>()
  for i, report in take reports {
    invariant given.size == i
    invariant every j in 0..i { given[j].department == (old reports)[j].department }
    invariant every done in (old reports)[..i] { not shares.has(done.department) }
    invariant every name: Text {
      if (old shares).get(name) is some(own) {
        shares.get(name) == own or is_given(given, name, own)
      }
    }

    share = shares.swap_remove(report.department) else Changes {}
    given.push(Report { ..report, changes: share })
  }

  given
}

spec fn is_given(reports: [Report], department: Text, own: Changes) -> Bool {
  any report in reports { report.department == department and report.changes == own }
}

pub fn Report.needs_attention(self) -> Bool {
  if @changes is some(own) { own.needs_attention() } else { not @findings.is_empty() }
}

pub fn Report.file_name(self) -> Text { "{@department}.txt" }

pub fn Report.summary(self) -> Text {
  addresses = @address_count.with_noun("address", "addresses")
  totals = "{@department}: {addresses} served, {@findings.size.with_noun("finding", "findings")}"
  Changes { new, gone, lost } = @changes else return totals
  losses = lost.size.with_noun("address", "addresses")
  "{totals} ({new.size.with_commas()} new, {gone.size.with_commas()} gone), {losses} lost"
}

pub fn Report.text(self) -> Text {
  Changes { new, gone, lost } = (@changes else Changes {})
  new_keys = Set.of(new)
  var text = "== {@summary()}\n"
  for rule in @mappings { text.add("{rule.text()}\n") }
  for topic in Topic.all {
    section = @findings.filter(finding => finding.topic == topic)
    text.add(heading(topic.heading, section.size))
    for is_new in [true, false] {
      for finding in section {
        if new_keys.has(finding.key()) != is_new { continue }
        mark: List<Text> = if is_new { ["new since the last survey"] } else { [] }
        text.add(entry(finding.subject, mark + finding.details, finding.rules))
      }
    }
  }

  text.add(heading("Addresses that no longer lead to a page", lost.size))
  by_page = lost.group_by(loss => wording.printable(loss.recorded.path))
  for path in by_page.keys().sorted() { text.add(lost_entry(path, by_page[path])) }

  text.add(heading("Findings that are gone", gone.size))
  for key in gone.sorted_by(each => each.subject[..]) {
    text.add(entry(key.subject, [key.topic.heading], []))
  }

  text
}

fn heading(title: Str, count: Size) -> Text {
  if count > 0 { "\n{title} ({count})\n" } else { "" }
}

fn entry(subject: Str, details: [Text], responsible: [Rule]) -> Text {
  var text = "  {subject}\n"
  for detail in details { text.add("    {detail}\n") }
  for rule in responsible { text.add("    rule, {rule.text()}\n") }
  text
}

// The losses are all those of the page at this path.
fn lost_entry(path: Str, losses: [Loss]) -> Text {
  answers = losses.map(loss => "{loss.recorded.address.text()} {loss.answer}")
  answering = Set.of(losses.flat_map(loss => copy loss.rules)).keys()
  entry(path, answers + [wording.remedy(losses[0].elsewhere)], answering)
}
