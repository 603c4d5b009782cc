// Each department's report.
import ./findings { Finding, Topic }
import ./rules { Rule }
import ./survey { Survey }

pub data Report {
  department: Text,
  mappings: List<Rule> = [],
  address_count: Int = 0,
  findings: List<Finding> = [],
}

// Every department gets a report, even with nothing found, in the order of the rules file.
pub fn by_department(survey: Survey, found: [Finding]) -> List<Report> {
  var reports = Map<Text, Report>()
  for _, mount in survey.site.mounts {
    department = mount.mapping.department
    reports.get_or_insert(department, Report { department }).mappings.push(mount.mapping.rule)
  }

  for offer in survey.served {
    reports[offer.mapping(survey.site).department].address_count += 1
  }

  for finding in found.sorted_by(each => each.subject[..]) {
    reports[finding.department].findings.push(finding)
  }

  reports.values()
}

pub fn Report.file_name(self) -> Text { "{@department}.txt" }

pub fn Report.summary(self) -> Text {
  addresses = @address_count.with_noun("address", "addresses")
  "{@department}: {addresses} served, {@findings.size.with_noun("finding", "findings")}"
}

pub fn Report.text(self) -> Text {
  var text = "== {@summary()}\n"
  for rule in @mappings { text.add("{rule.text()}\n") }
  for topic in Topic.all {
    count = @findings.count(finding => finding.topic == topic)
    if count > 0 { text.add("\n{topic.heading} ({count})\n") }
    for finding in @findings {
      if finding.topic != topic { continue }
      text.add("  {finding.subject}\n")
      for detail in finding.details { text.add("    {detail}\n") }
      for rule in finding.rules { text.add("    rule, {rule.text()}\n") }
    }
  }

  text
}
