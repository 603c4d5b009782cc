import system { FakeDisk }
import ./helpers { site_of }

with Fs, Disk, FileInfo, FileControl = FakeDisk.new()

fn routes_in(rule_lines: [Str], entries: [Str]) -> Text {
  site = site_of(rule_lines, entries)
  find(site).routes
    .map(route => {
      hidden = if route.is_hidden { " (hidden)" } else { "" }
      kind: Text = if route.kind is :ordinary { "" } else { " ({route.kind.name})" }
      "/{route.names.join("/")}{hidden}{kind}"
    })
    .join(", ")
}

test "a link to a folder is another route, unless it leads back" {
  expect routes_in(["deny no", "map / x d"], ["x/a/up -> ..", "x/b -> a", "x/no/"]) == "/, /a, /b"
}

test "a second link of a loop is followed only to a folder with no other route" {
  ring: List<Str> = ["a/b -> ../b", "b/c -> ../c", "c/a -> ../a"]
  expect routes_in(["map / a d"], ring) == "/, /b, /b/c (spare)"
  expect routes_in(["map / . d"], []) == "/, /a, /b, /c, /a/b, /b/c, /c/a"
}

test "a longer prefix hides a folder, unless it maps that same folder" {
  expect routes_in(["map / x d", "map /a y e", "map /b x/b e"], ["x/a/s/", "x/b/s/", "y/"])
    == "/, /a (hidden), /a/s (hidden), /a, /b, /b/s"
}

test "a loop that gets around another mapping is followed" {
  expect routes_in(["map / x d", "map /a y e"], ["x/a/", "x/s -> .", "y/"])
    == "/, /a (hidden), /s (spare), /s/a (spare), /a"
}

test "twelve folders that all link to each other have few routes" {
  for from in 0..12 {
    for to in 0..12 { helpers.plant(["{from}/{to} -> ../{to}"]) }
  }

  expect routes_in(["map / . d"], []).count(",") + 1 == 1 + 12 + 12 * 11
}

test "a loop isn't walked again for each link that has a shorter name" {
  for from in 0..6 {
    for size in 0..8 {
      helpers.plant(["{from}/{"a".repeat(size)}b -> ../{(from + 1) % 6}"])
    }
  }

  expect routes_in(["map / 0 d"], []).count("(spare)") == 4
}

type Small = Int where 0 <= it < 5

test "a spare is never followed where another has as much room" (
  links: List<(Small, Small, Small)>,
) {
  for from in 0..5 { helpers.plant(["{from}/aaaaab -> ../{(from + 1) % 5}"]) }
  for (from, to, size) in Set.of(links) {
    helpers.plant(["{from}/{"a".repeat(size)}b{to} -> ../{to}"])
  }

  spares = find(site_of(["map / 0 d"], [])).routes.filter(route => route.kind is not :ordinary)
  for spare in spares {
    expect spares.count(other => other.position.is_as_good_as(spare.position)) == 1
  }
}
