import ./bonds { Kind }

// The first settings, as they'd be typed, but for these changes.
fn typed_with(changes: [(Setting, Str)]) -> List<Text> {
  var typed = Setting.all.map(setting => "{first_settings.get(setting)}")
  for (setting, text) in changes { typed[Int(setting)] = text }
  typed
}

expect typed_with([]) == ["850", "7", "0", "0", "50", "10", "30", "1"]

test "each text goes to its own setting" {
  expect Settings.read(["1,400", " 60 ", "30", "010", "0", "100", "120", "9999"]) == Settings {
    plain: 1400,
    starters: 60,
    stoppers: 30,
    branchers: 10,
    warmth: 0,
    coiling: 100,
    seconds: 120,
    shuffle: 9999,
  }
}

test "anything but a whole number is refused" {
  setting = each(Setting.all)
  text =
    each("", " ", "2.5", "7.0", "2,5", "1,0", ",10", "1e1", "ten", "1 0", "99999999999999999999")
  expect Settings.read(typed_with([(setting, text)])) fails Refusal.not_allowed([setting])
}

test "each setting is taken at both ends of its range, and refused just past them" {
  (setting, least, most) = each(
    (Setting.plain, 0, 1500),
    (:starters, 0, 1500),
    (:stoppers, 0, 1500),
    (:branchers, 0, 1500),
    (:warmth, 0, 100),
    (:coiling, 0, 100),
    (:seconds, 5, 120),
    (:shuffle, 1, 9999),
  )
  alone = typed_with([(:plain, "0"), (:starters, "0"), (setting, "{most}")])
  highest = if most == 1500 { alone } else { typed_with([(setting, "{most}")]) }
  expect Settings.read(highest).get(setting) == most
  expect Settings.read(typed_with([(setting, "{least}")])).get(setting) == least
  for number in [least - 1, most + 1] {
    expect Settings.read(typed_with([(setting, "{number}")])) fails Refusal.not_allowed([setting])
  }
}

test "every setting that's wrong is named at once" {
  expect Settings.read(typed_with([(:stoppers, ""), (:seconds, "4")])) fails Refusal.not_allowed([
    :stoppers, :seconds,
  ])
}

test "the beads have to come to between 1 and 1,500" {
  expect Settings.read(typed_with([
    (:plain, "1400"), (:starters, "60"), (:stoppers, "41"),
  ])) fails Refusal.bead_total(1501)
  expect Settings.read(typed_with([(:plain, "0"), (:starters, "0")])) fails Refusal.bead_total(0)
  expect Settings.read(typed_with([(:plain, "0"), (:starters, "1")])).beads() == 1
}

test "a mix has exactly its beads and its dials, and its shuffle places them" {
  settings = Settings {
    ..first_settings,
    plain: 1400,
    starters: 60,
    stoppers: 30,
    branchers: 10,
    warmth: 25,
    coiling: 75,
  }

  mixed = settings.mix()
  expect Kind.all.map(kind => mixed.bonds.beads.count(bead => bead.kind == kind))
    == [1400, 60, 30, 10]
  expect mixed.conditions.warmth.fraction == 0.25 and mixed.conditions.coiling.fraction == 0.75
  expect settings.mix().bodies == mixed.bodies
  expect Settings { ..settings, shuffle: 2 }.mix().bodies != mixed.bodies
}

test "the first settings mix the same bath as the recipe for long chains" {
  (mixed, recipe) = (first_settings.mix(), Recipe.long_chains.mix(1))
  expect mixed.bodies == recipe.bodies and mixed.conditions == recipe.conditions
}
