// Each department's report.
import ./findings { Finding, Topic }
import ./rules { Rule }
import ./survey { Survey }

pub data Report {
  department: Text,
  mappings: List<Rule> = [],
  address_count: Int = 0,
  findings: List<Finding> = [],
}

// Every department gets a report, even with nothing found, in the order of the rules file.
pub fn by_department(survey: Survey, found: [Finding]) -> List<Report> {
  // Each finding is in its own department's report, and in no other.
  claim every finding in found {
    any report in result { report.findings.has(finding) }
  }

  claim every report in result {
    every finding in report.findings { finding.department == report.department }
  }

  var reports = Map<Text, Report>()
  for _, mount in survey.site.mounts {
    invariant every name, report in reports { report.is_only_for(name) }

    department = mount.mapping.department
    reports.get_or_insert(department, Report { department }).mappings.push(mount.mapping.rule)
  }

  for offer in survey.served {
    invariant every name, report in reports { report.is_only_for(name) }

    reports[offer.mapping(survey.site).department].address_count += 1
  }

  sorted = found.sorted_by(each => each.subject[..])
  for i, finding in sorted {
    invariant every done in sorted[..i] {
      reports.get(done.department) is some(report) and report.findings.has(done)
    }

    invariant every name, report in reports { report.is_only_for(name) }

    reports[finding.department].findings.push(finding)
  }

  reports.values()
}

spec fn Report.is_only_for(self, department: Text) -> Bool {
  @department == department and every finding in @findings { finding.department == department }
}

pub fn Report.file_name(self) -> Text { "{@department}.txt" }

pub fn Report.summary(self) -> Text {
  addresses = @address_count.with_noun("address", "addresses")
  "{@department}: {addresses} served, {@findings.size.with_noun("finding", "findings")}"
}

pub fn Report.text(self) -> Text {
  var text = "== {@summary()}\n"
  for rule in @mappings { text.add("{rule.text()}\n") }
  for topic in Topic.all {
    count = @findings.count(finding => finding.topic == topic)
    if count > 0 { text.add("\n{topic.heading} ({count})\n") }
    for finding in @findings {
      if finding.topic != topic { continue }
      text.add("  {finding.subject}\n")
      for detail in finding.details { text.add("    {detail}\n") }
      for rule in finding.rules { text.add("    rule, {rule.text()}\n") }
    }
  }

  text
}
