// Lemmas about how names lead from folder to folder.
part of site

pub proof fn one_name_more(site: Site, mount: Mount, rest: [Text], name: Text) {
  claim folder_at(site, mount, rest + [name])
    == if folder_at(site, mount, rest) is some(above) {
      site.subfolder(mount.mapping.settings, above, name)
    } else {
      none
    }
}

proof fn folders_above(site: Site, mount: Mount, rest: [Text], size: Int) {
  require 0 <= size <= rest.size
  claim if folder_at(site, mount, rest) is not none {
    folder_at(site, mount, rest[..size]) is not none
  }

  if size < rest.size { folders_above(site, mount, rest[..rest.size - 1], size) }
}

pub proof fn better_goes_on(
  site: Site,
  settings: Settings,
  better: Position,
  worse: Position,
  name: Text,
) {
  require better.is_as_good_as(worse)
  claim if site.subfolder(settings, worse, name) is some(next) {
    site.subfolder(settings, better, name) is some(other) and other.is_as_good_as(next)
  }
}
