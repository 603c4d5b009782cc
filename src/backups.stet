// Recognizes backups. Each comes with the rule whose pattern it matches.
import glob
import unicode
import ./rules { Pattern, Rule }
import ./site { Mount, Site }
import ./snapshot { Id, Snapshot }

// Returns the mapping's own folder, if its real name is a backup's.
pub fn mapped(site: Site, mount: Mount) -> (Id, Rule)? {
  root = (try site.root(mount)).node
  (root, try rule_for(mount.mapping.settings.backups, site.disk.nodes[root].name))
}

// Returns the outermost backup that these names pass on their way from one of a mapping's folders,
// so that all of a folder such as .git is one finding. A link counts by its own name, and by where
// it leads. The mapping's own folder has its own finding, and mustn't cover up others.
pub fn along(site: Site, mount: Mount, from: Id, names: [Text]) -> (Id, Rule)? {
  patterns = mount.mapping.settings.backups
  root = (site.root(mount) else panic("a mapping that serves has a folder")).node
  var at = from
  for name in names {
    entry = site.disk.nodes[at].entries[name]
    at = (site.disk.follow(entry) else panic("a served link leads somewhere")).0
    if entry == root { continue }
    if rule_for(patterns, name) is some(rule) { return (entry, rule) }
    if at != entry and around(site.disk, patterns, at, root) is some(found) { return found }
  }

  none
}

// Returns the outermost backup among a link's target and the folders above it. Those that hold the
// mapping's own folder don't count, since all of its pages are in them.
pub fn around(disk: Snapshot, patterns: [Pattern], target: Id, root: Id) -> (Id, Rule)? {
  if target == root { return none }
  var outermost: (Id, Rule)? = none, at = target
  loop {
    if rule_for(patterns, disk.nodes[at].name) is some(rule) { outermost = (at, rule) }
    at = disk.nodes[at].parent else return outermost
    if disk.is_within(root, at) { return outermost }
  }
}

fn rule_for(patterns: [Pattern], name: Str) -> Rule? {
  folded = unicode.fold_simple(name)
  patterns.first_where(pattern => glob.matches_wildcard(pattern.wildcard, folded))?.rule
}
