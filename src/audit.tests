// Reads what the program printed about a site, and expects it to be the whole truth and no more.
import ./sites { Site }
import ./wording

// Each piece of the output has to be one of the wordings that are allowed for it.
fn expect_pieces(printed: [Str], allowed: [List<Text>]) {
  for index, piece in printed {
    choices = allowed.get(index) else []
    expect choices.filter(choice => choice == piece).first() == piece
  }

  expect printed.size == allowed.size
}

pub fn expect_every_pair(site: Site, printed: Str) {
  releases = site.programs.flat_map(program => program.releases)
  var pairs = List<List<Text>>()
  for position, one in releases {
    for other in releases[position + 1..] {
      if one.program == other.program { continue }
      reasons = wording.pair_reasons(site, one, other)
      if not reasons.is_empty() { pairs.push(reasons) }
    }
  }

  heading = "{pairs.size.with_noun("pair", "pairs")} of releases can't run together."
  pairs.insert(0, [heading])
  expect printed.ends_with("\n")
  expect_pieces(printed[..printed.size - 1].split_text("\n\n"), pairs)
}
