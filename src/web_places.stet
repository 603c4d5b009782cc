// The places on disk where a report mustn't go, since the server would show it or it would replace
// a page. A report there would give the public a list of every exposed backup.
import ./survey { Survey }

// The paths are absolute, and have no links in them. Some don't exist yet.
pub type WebPlaces { paths: Set<Text> }

pub fn WebPlaces.new(survey: Survey) -> WebPlaces {
  disk = survey.site.disk
  var paths = Set.of(survey.site.mounts.filter_map((_, mount) => mount.place))
  for route in survey.routes {
    settings = route.mount(survey.site).mapping.settings
    for name, entry in disk.nodes[route.position.node].entries {
      :link(lead) = disk.nodes[entry].kind else continue
      if settings.denial(name) is none and disk.place(lead) is some(path) { paths.add(path) }
    }
  }

  WebPlaces { paths }
}

// Whether the path is one of the places, or is below one. It's absolute, and has no links in it.
pub fn WebPlaces.covers(self, path: Str) -> Bool {
  @paths.has("/")
    or @paths.has(path)
    or any end in 0..path.size { path[end] == '/' and @paths.has(path[..end]) }
}
