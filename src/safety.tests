import ./model
import ./samples

const volts = Slot { offset: 0, count: 1, scalar: :u16le, record: "feeder", meaning: "volts" }

fn release(program: Str, reads: [Slot] = [], writes: [Slot] = []) -> Frozen<Release> {
  var built = Release.new(program, "1")
  for slot in reads { built.add_read(Field { name: "field", slot }) }
  for slot in writes { built.add_write(Field { name: "field", slot }) }
  Frozen.of(built)
}

test "a reader needs a writer that agrees on everything" {
  meter = release("meter", writes: [volts])
  expect hazards([meter, release("display", reads: [volts])]).is_empty()

  different = each(
    Slot { ..volts, offset: 1 },
    Slot { ..volts, scalar: :u16be },
    Slot { ..volts, count: 2 },
    Slot { ..volts, record: "breaker" },
    Slot { ..volts, meaning: "kilovolts" },
  )
  expect hazards([meter, release("display", reads: [different])]) is [:unwritten(_)]
}

test "two programs can't write one byte, even if they agree on it" {
  meter = release("meter", writes: [volts])
  expect hazards([meter, release("spare", writes: [Slot { ..volts, offset: 2 }])]).is_empty()
  expect hazards([meter, release("spare", writes: [Slot { ..volts, offset: each(0, 1) }])])
    is [:collision(_, _), :collision(_, _)]
}

test "a writer can't leave its reader behind" {
  display = release("display", reads: [volts])
  expect new_hazard([release("meter", writes: [volts]), display], [release("meter"), display])
    is some(:unwritten(_))
}

test "a field that's carried over needs an earlier writer" {
  keeper = release("meter", reads: [volts], writes: [volts])
  expect is_prepared([release("meter", writes: [volts])], [keeper])
  expect not is_prepared([release("meter")], [keeper])
}

test "it agrees with the model on every mixture of a site" (seed: Int) {
  site = samples.random_site(seed)
  expect model.is_safe(site.installed()) and model.is_safe(site.wanted())
  for combination in model.combinations(site) {
    mixture = model.mixture_of(site, combination)
    expect hazards(mixture).is_empty() == model.is_safe(mixture)
    expect (new_hazard(site.installed(), mixture) is none) == model.is_safe(mixture)
  }
}
