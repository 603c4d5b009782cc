// Groups the listed addresses by the backup or the raw listing that they leave open.
import ./address { Address, Names }
import ./backups
import ./rules { Rule }
import ./site { Site }
import ./snapshot { Id }
import ./survey { Offer, Survey }
import ./wording

// A file or folder that the mapping of this prefix leaves open at `count` addresses, because of the
// rules in `why`.
pub data Exposure { prefix: Names, node: Id, why: List<Rule>, first: Address, count: Int = 1 }

pub fn Exposure.text(self) -> Text {
  more = (@count - 1).with_noun("other address", "other addresses")
  if @count == 1 { "at {@first.text()}" } else { "at {@first.text()} and {more}" }
}

pub spec fn prefix_of(offer: Offer) -> [Text] {
  offer.address.names[..min(offer.prefix_size, offer.address.names.size)]
}

pub spec fn has_exposure(all: [Exposure], prefix: [Text], node: Id) -> Bool {
  any exposure in all { exposure.prefix == prefix and exposure.node == node }
}

// `exposed_by` returns what one offer leaves open, with the rules that say so.
fn group(served: [Offer], exposed_by: fn(Offer) -> (Id, List<Rule>)?) -> List<Exposure> {
  claim every offer in served {
    if exposed_by(offer) is some((node, _)) { has_exposure(result, prefix_of(offer), node) }
  }

  var groups = Map<(Names, Id), Exposure>()
  for i, offer in served {
    invariant every key, exposure in groups { exposure.prefix == key.0 and exposure.node == key.1 }
    invariant every done in served[..i] {
      if exposed_by(done) is some((shown, _)) {
        any key, _ in groups { key.0 == prefix_of(done) and key.1 == shown }
      }
    }

    (node, why) = exposed_by(offer) else continue
    groups.get_or_insert_by((offer.prefix(), node), () => {
      Exposure { prefix: offer.prefix(), node, why, first: offer.address, count: 0 }
    }).count += 1
  }

  groups.values()
}

// All of a mapping's addresses expose its own folder.
pub fn mapped_backups(survey: Survey) -> List<Exposure> {
  claim every offer in survey.served {
    if survey.site.mounts.get(prefix_of(offer)) is some(mount)
        and backups.mapped(survey.site, mount) is some((node, _)) {
      has_exposure(result, prefix_of(offer), node)
    }
  }

  var mapped = Map<Names, (Id, List<Rule>)>()
  for prefix, mount in survey.site.mounts {
    invariant every key, done in survey.site.mounts {
      if not _rest.has(key) and backups.mapped(survey.site, done) is some((folder, _)) {
        mapped.get(key) is some(known) and known.0 == folder
      }
    }

    if backups.mapped(survey.site, mount) is some((node, rule)) { mapped[prefix] = (node, [rule]) }
  }

  group(survey.served, offer => mapped.get(offer.address.names[..offer.prefix_size]))
}

pub fn inner_backups(survey: Survey) -> List<Exposure> {
  claim every offer in survey.served {
    if offer.backup(survey.site) is some((node, _)) { has_exposure(result, prefix_of(offer), node) }
  }

  group(survey.served, offer => {
    (node, rule) = try offer.backup(survey.site)
    (node, [rule])
  })
}

pub fn listings(survey: Survey) -> List<Exposure> {
  claim every offer in survey.served {
    if offer.answer is :listing(folder) { has_exposure(result, prefix_of(offer), folder) }
  }

  group(survey.served, offer => {
    :listing(folder) = offer.answer else return none
    (folder, wording.settings_behind(offer.mapping(survey.site).settings, offer.answer))
  })
}
