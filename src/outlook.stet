// Decides which scouts are alike, so that the limit loses no finding. routes.stet explains scouts.
//
// Which backups and hidden pages are found beyond a folder depends on the route that led to it. Of
// two routes with the same outlook, the one with more room under Linux's limits finds all that
// either would.
import ./address { Names }
import ./loops { Loops }
import ./site { Mount, Site }
import ./snapshot { Id, Position, Snapshot }

pub data Outlook { standing: Standing, progress: LoopProgress? }

pub type Standing =
  | above_prefix(Names)                      // another mapping takes something below this address
  | hidden(prefix: Names, rival: Position?)  // where the address leads in the mapping that takes it
  | clear(backup: Id?)                       // the outermost backup on the way

// The standing of an address that another mapping takes. That one may show some of the same pages.
pub fn hidden_at(site: Site, names: [Text]) -> Standing {
  hider = site.mount_for(names) else panic("a longer prefix hides it")
  prefix = hider.mapping.prefix
  :hidden(prefix, position_in(site, hider, names[prefix.size..]))
}

fn position_in(site: Site, mount: Mount, rest: [Text]) -> Position? {
  var at = try site.root(mount)
  for name in rest {
    if mount.mapping.settings.denial(name) is not none { return none }
    at = try site.disk.step(at, name)
  }

  at
}

// What decides where an ordinary route may still go in the loop that it's in. It can't come back to
// a loop that it has left.
pub type LoopProgress =
  | before_link(entrance: Id)
  | after_link(entrance: Id?)  // It only goes down now, so the entrance matters if it's below.

// `folders` are those that a route has entered. Returns none if the last of them is in no loop.
pub fn loop_progress(
  disk: Snapshot,
  own_loops: Loops,
  folders: [Id],
  loops_used: [Size],
) -> LoopProgress? {
  here = try folders.last()
  number = try own_loops.loop_around.get(here)
  entrance = folders.first_where(folder => own_loops.loop_around.get(folder) == number)
    else panic("the last folder is in the loop")
  if not loops_used.has(number) { return :before_link(entrance) }
  :after_link(if disk.is_within(entrance, here) { entrance } else { none })
}
