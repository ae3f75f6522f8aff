import ./helpers { outcome_with }

test "no change is a repeat, one is fair and two aren't, with or without a new shuffle" {
  (one, other) = (each(Setting.all[..7]), each(Setting.all[..7]))
  shuffled: List<Setting> = if each(true, false) { [:shuffle] } else { [] }
  expect fairness(outcome_with([]), outcome_with(shuffled)) == :repeat
  expect fairness(outcome_with([]), outcome_with([one] + shuffled)) == :fair
  expect fairness(outcome_with([one]), outcome_with([other] + shuffled))
    == if one == other { :repeat } else { :unfair }
}

test "a comparison with a disturbed trial is never fair, or a repeat" (raised: List<Setting>) {
  for (a, b) in [(true, false), (false, true), (true, true)] {
    expect fairness(outcome_with([], is_disturbed: a), outcome_with(raised, is_disturbed: b))
      == :unfair
  }
}
