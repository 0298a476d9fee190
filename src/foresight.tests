import ./catalog { Catalog }
import ./model
import ./samples
import ./site_file
import ./sites { Site }

fn starts_at_a_dead_end(site: Site) -> Bool {
  catalog = Catalog(site)
  is_dead_end(Watching(catalog, site.covers), catalog.installed, catalog.installed)
}

test "a site that has a route never starts at a dead end" (seed: Int) {
  site = samples.covered_site(seed)
  expect model.lowest_price(site) is none or not starts_at_a_dead_end(site)
}

// Each program is given as its name, and then what each of its releases watches.
fn site_of(programs: [Str], cover: Str) -> Site {
  var layouts = "", text = ""
  for program in programs {
    words = program.words().list()
    layouts.add("layout {words[0]} 1\nfield x 0 u8 volts\n")
    text.add("program {words[0]}\n")
    for version, source in words[1..] {
      text.add("release {version}\nwrites {words[0]} 1 x\n")
      if source != "-" { text.add("watches {source} 1 x\n") }
    }
  }

  site_file.parse("{layouts}{text}cover {cover}")
}

test "it's a dead end if each release of the backup goes out by some chain of watches" {
  others = ["meter - -", "main meter"]
  expect starts_at_a_dead_end(site_of(others + ["backup meter main"], "main backup"))
  expect not starts_at_a_dead_end(site_of(others + ["backup meter -"], "main backup"))
}

test "it's a dead end if neither program can go first, or neither can go last" {
  expect starts_at_a_dead_end(site_of(each(["a b -", "b a -"], ["a - b", "b - a"]), "a b"))
  expect not starts_at_a_dead_end(site_of(["a b -", "b - a"], "a b"))
}

test "a bridge is foreseen for each cover that would go out with the meter" {
  programs = ["meter - -", "a meter - meter", "b meter", "c b - b", "d meter - meter"]
  site = site_of(programs, "a b\ncover c d")
  catalog = Catalog(site)
  expect forecast(Watching(catalog, site.covers), catalog.installed, _ => true)
    == Forecast { bridges: 2, pauses: [1, 0, 0, 0, 0] }
}

test "only one is foreseen if a program that feeds both covers could take it" {
  programs = ["meter - -", "hub meter - meter", "a hub - hub", "b meter", "c hub - hub", "d meter"]
  site = site_of(programs, "a b\ncover c d")
  catalog = Catalog(site)
  expect forecast(Watching(catalog, site.covers), catalog.installed, _ => true).bridges == 1
}
