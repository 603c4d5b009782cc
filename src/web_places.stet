// The places on disk where a report mustn't go, since the server would show it or it would replace
// a page. A report there would give the public a list of every exposed backup.
import ./scan { Identity }
import ./survey { Survey }

// The paths are absolute, and have no links in them. Some don't exist yet.
// `folders` recognizes those that do under another path, as a second mount gives them.
pub type WebPlaces { paths: Set<Text>, folders: Set<Identity> }

pub fn WebPlaces.new(survey: Survey) -> WebPlaces {
  disk = survey.site.disk
  var paths = Set.of(survey.site.mounts.filter_map((_, mount) => mount.place))
  for route in survey.routes {
    paths.add(disk.path(route.position.node))
    settings = route.mount(survey.site).mapping.settings
    for name, entry in disk.nodes[route.position.node].entries {
      :link(lead) = disk.nodes[entry].kind else continue
      if settings.denial(name) is none and disk.place(lead) is some(path) { paths.add(path) }
    }
  }

  folders = Set.of(paths.filter_map(path => scan.identify_folder(path)))
  WebPlaces { paths, folders }
}

// Whether the path is one of the places, or is below one. It's absolute, and has no links in it.
pub fn WebPlaces.covers(self, path: Str) -> Bool {
  for end, c in path.bytes {
    if c == '/' and @has(path[..max(end, 1)]) { return true }
  }

  @has(path)
}

fn WebPlaces.has(self, path: Str) -> Bool {
  @paths.has(path) or (scan.identify_folder(path) is some(folder) and @folders.has(folder))
}
