// What one survey leaves for the next to compare with, and the file that holds it.
import bytes { Bytes }
import crc
import ./address { Address }
import ./backups
import ./findings { Finding, FindingKey }
import ./site { Site }
import ./survey { Offer, Survey }

// An address, with the department that served it and the real path of its page.
pub data PageAddress { department: Text, path: Text, address: Address }

pub data Record { findings: List<FindingKey> = [], addresses: List<PageAddress> = [] }

Record is Bytes { is_saved = true }

pub fn Record.of(survey: Survey, found: [Finding]) -> Record {
  claim every key: FindingKey { result.findings.has(key) == is_found(found, key) }
  claim every recorded in result.addresses { is_listed_page(survey, recorded.address) }
  claim every offer in survey.served { keeps(result.addresses, survey.site, offer) }

  Record { findings: found.map(finding => finding.key()), addresses: page_addresses(survey) }
}

pub spec fn is_found(found: [Finding], key: FindingKey) -> Bool {
  any finding in found {
    finding.department == key.department
      and finding.topic == key.topic
      and finding.subject == key.subject
      and finding.prefixes == key.prefixes
  }
}

pub spec fn is_listed_page(survey: Survey, wanted: Address) -> Bool {
  any offer in survey.served { offer.address == wanted and offer.answer is :page(_) }
}

// Unless it's at a backup, a page's address is there, under the department that serves it.
spec fn keeps(addresses: [PageAddress], site: Site, offer: Offer) -> Bool {
  if offer.answer is :page(_)
      and site.mounts.get(offer.prefix()) is some(mount)
      and backups.mapped(site, mount) is none
      and offer.backup(site) is none {
    any recorded in addresses {
      recorded.address == offer.address and recorded.department == mount.mapping.department
    }
  }
}

// Backups are left out, so that closing one loses no address.
fn page_addresses(survey: Survey) -> List<PageAddress> {
  site = survey.site
  survey.served.filter_map(offer => {
    :page(page) = offer.answer else return none
    mount = site.mounts[offer.prefix()]
    if backups.mapped(site, mount) is not none or offer.backup(site) is not none { return none }
    department = mount.mapping.department
    PageAddress { department, path: site.disk.path(page.node), address: offer.address }
  })
}

// The record to save when only one department is told of its changes. The others keep what was
// recorded for them, so that they're told of theirs later.
pub fn Record.updated_for(take self, department: Text, take today: Record) -> Record {
  claim is_update(result, old self, department, old today)

  // No address is forgotten that a whole run would have kept, whoever serves it now.
  claim every wanted: Address {
    if (old self).watches(wanted) and (old today).watches(wanted) { result.watches(wanted) }
  }

  @findings.retain(key => key.department != department)
  today.findings.retain(key => key.department == department)
  @findings.append(take today.findings)

  // An address that has passed to another department goes with it, or nobody would be watching it.
  var own = Set<Address>()
  for each in @addresses {
    if each.department == department { own.add(each.address) }
  }

  @addresses.retain(each => each.department != department)
  var watched = Set<(Text, Address)>()
  for each in @addresses {
    if own.has(each.address) { watched.add((each.department, each.address)) }
  }

  today.addresses.retain(each => {
    each.department == department
      or (own.has(each.address) and not watched.has((each.department, each.address)))
  })

  @addresses.append(take today.addresses)
  self
}

// The department's part is today's. The others lose nothing, and can only gain today's addresses.
pub spec fn is_update(next: Record, earlier: Record, department: Text, today: Record) -> Bool {
  has_findings = every key: FindingKey {
    next.findings.has(key)
      == (if key.department == department { today } else { earlier }).findings.has(key)
  }

  has_own = every each in today.addresses {
    each.department != department or next.addresses.has(each)
  }

  keeps_others = every each in earlier.addresses {
    each.department == department or next.addresses.has(each)
  }

  has_no_more = every each in next.addresses {
    today.addresses.has(each) or (each.department != department and earlier.addresses.has(each))
  }

  has_findings and has_own and keeps_others and has_no_more
}

spec fn Record.watches(self, wanted: Address) -> Bool {
  any each in @addresses { each.address == wanted }
}

// A file has this line, a checksum of the rest, and then the record.
const first_line = "survey record 1\n"

pub fn Record.encode(self) -> List<u8> {
  body = bytes.encode(self)
  concat([first_line, crc.crc32(0, body).be_bytes(), body])
}

// Returns none unless the contents are a whole record.
pub fn decode(contents: [u8]) -> Record? {
  rest = try contents.strip_prefix(first_line)
  checksum = try rest.be32(0)
  body = rest[4..]
  if crc.crc32(0, body) == checksum { bytes.try_decode<Record>(body) } else { none }
}

// A record reads back as it was written, whatever names are in it.
pub proof fn reads_back(saved: Record) { claim decode(saved.encode()) == saved }
