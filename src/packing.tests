import ./site_file

// Seventy programs of up to nine releases take several words, and some take no bits at all.
test "it holds the last release that was set for each program" (changes: List<u16>, spread: u8) {
  var text = ""
  for program in 0..70 {
    text.add("program p{program}\n")
    for version in 0..=(program * Int(spread)) % 9 { text.add("release {version}\n") }
  }

  catalog = Catalog(site_file.parse(text))
  packing = Packing(catalog, List.filled_by(70, program => program))
  var packed = packing.installed(), expected = copy catalog.installed
  for release in catalog.wanted + changes.map(change => Int(change) % catalog.releases.size) {
    packing.set(edit packed, catalog.program_of[release], release)
    expected[catalog.program_of[release]] = release
    expect packing.unpack(packed) == expected
  }
}
