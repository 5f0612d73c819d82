test "a famous bird thrills her only in what it's famous for" {
  expect Comparison.owl.effect_on(:wise) == Effect { credit: -1, thrill: 3 }
  expect Comparison.peacock.effect_on(:wise) == Effect { credit: 0, thrill: 1 }
  expect Comparison.nightingale.effect_on(:singer).thrill == 3
  expect Comparison.eagle.effect_on(:daring).thrill == 3
}

test "the hen, the magpie and the phoenix are the same for any quality" (quality: Quality) {
  expect Comparison.hen.effect_on(quality) == Effect { credit: 1, thrill: 1 }
  expect Comparison.magpie.effect_on(quality) == Effect { credit: 0, thrill: 2 }
  expect Comparison.phoenix.effect_on(quality) == Effect { credit: -3, thrill: 5 }
}

test "a sight never wears out, but counts against you if it's beside the point" {
  expect Evidence.sight(:looks).credit_for(:glossy, false) == 1
  expect Evidence.sight(:looks).credit_for(:clever, true) == -1
}

test "a feat is strongest the first time, and has to be to the point too" {
  expect Evidence.feat(:pitcher).credit_for(:wise, true) == 2
  expect Evidence.feat(:pitcher).credit_for(:wise, false) == 1
  expect Evidence.feat(:pitcher).credit_for(:regal, true) == -1
}

test "a fib works once" {
  expect Evidence.fib(:loathe_cheese).credit_for(:clever, true) == 2
  expect Evidence.fib(:loathe_cheese).credit_for(:clever, false) == 0
}

test "compliments contradict by their qualities or by their evidence" {
  first = Compliment { quality: :daring, comparison: :hen, evidence: :fib(:loathe_cheese) }
  expect Compliment { ..first, quality: :careful }.contradicts(first)
  expect Compliment { ..first, evidence: :fib(:adore_cheese) }.contradicts(first)
  expect not Compliment { ..first, quality: :mighty, comparison: :eagle }.contradicts(first)
  expect not first.contradicts(first)
}
