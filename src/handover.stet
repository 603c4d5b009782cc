// A folder is handed over when a longer prefix maps the very folder that a shorter one would have
// reached at that address. The walk stops there, so none of its pages counts as hidden. If it
// couldn't be surveyed, a stricter test decides whether the shorter prefix's mapping is still told.
import ./address { Names }
import ./rules { Settings }
import ./site { Mount, Site }
import ./snapshot { Id }

// `other` is the mapping of the address that leads to `folder`.
pub fn is_handed_over(site: Site, folder: Id, other: Mount) -> Bool {
  site.root(other)?.node == folder
}

// Whether an entry that couldn't be surveyed is handed over, and nothing in it could change the
// list or the findings of the mapping that has these settings. `above` is its folder's address.
pub fn is_wholly_handed_over(
  site: Site,
  settings: Settings,
  above: Names,
  name: Text,
  entry: Id,
) -> Bool {
  other = site.mounts.get(above + [name]) else return false

  // This asks about the entry itself, so a link never passes. It may be broken or in a loop.
  is_handed_over(site, entry, other)
    and really_ends_at(site, other, entry)
    and not may_be_tried_as_page(settings, name)
}

// The scan follows a path only as far as it can see. So if it can't look at www/art, a mapping of
// www/art/inner seems to lead to www/art too, and only `is_exact` tells the two apart. If the scan
// was only stopped by reading the server's rights, `place` goes on to the path's real end.
fn really_ends_at(site: Site, mount: Mount, entry: Id) -> Bool {
  mount.is_exact and mount.place == site.disk.path(entry)
}

// The server would try such a name for another address, which the longer prefix doesn't take.
fn may_be_tried_as_page(settings: Settings, name: Text) -> Bool {
  settings.index_names.has(name) or settings.extensions.any(extension => name.ends_with(extension))
}
