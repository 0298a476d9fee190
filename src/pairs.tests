import ./model
import ./samples

fn releases_in(conflict: Conflict) -> (Frozen<Release>, Frozen<Release>) {
  match conflict {
    :collision(first, second) | :misread(first, second) => (first.release, second.release)
    :dropped(first, second) => (first.release, second)
  }
}

// Whether `writer` writes a byte that `other` also writes, or reads as something else.
fn disturbs(writer: Release, other: Release) -> Bool {
  writer.writes.any(written => {
    other.writes.any(field => field.slot.overlaps(written.slot))
      or other.reads.any(field => field.slot.overlaps(written.slot) and field.slot != written.slot)
  })
}

test "no safe mixture has a pair that's listed" (seed: Int) {
  site = samples.random_site(seed)
  listed = incompatible(Catalog(site)).map(conflict => releases_in(conflict))
  for combination in model.combinations(site) {
    mixture = model.mixture_of(site, combination)
    if model.is_safe(mixture) {
      expect not listed.any(((first, second)) => mixture.has(first) and mixture.has(second))
    }
  }
}

test "each pair that disagrees about a byte is listed once" (seed: Int) {
  catalog = Catalog(samples.random_site(seed))
  listed = incompatible(catalog).map(conflict => releases_in(conflict))
  for writer in catalog.releases {
    for other in catalog.releases {
      if writer.program != other.program and disturbs(writer, other) {
        expect listed.count(pair => pair == (writer, other) or pair == (other, writer)) == 1
      }
    }
  }
}
