test "meddling turns any venture around, at the same rates" {
  venture = Venture.all[each(0..Venture.all.size)]
  meddled = Attempt { venture, is_meddled: true }
  expect (meddled.is_triumph(), meddled.happiness(), meddled.peace(), meddled.yields_cheese())
    == if venture.is_triumph() { (false, -2, 1, true) } else { (true, 2, -1, false) }
}

test "a fiasco proves nothing, even about a true belief" {
  expect is_proved_by([Attempt { venture: :hounds_tail }], :daring, false)
  expect not is_proved_by([Attempt { venture: :duel }], :daring, false)
}

test "a rigged venture proves its beliefs, and a spoiled one doesn't" {
  expect is_proved_by([Attempt { venture: :duel, is_meddled: true }], :daring, false)
  expect not is_proved_by([Attempt { venture: :hounds_tail, is_meddled: true }], :daring, false)
}

test "once she has found him out, only an honest triumph is proof" {
  week = [Attempt { venture: :hounds_tail }, Attempt { venture: :duel, is_meddled: true }]
  expect is_proved_by(week, :daring, true) and not is_proved_by(week, :mighty, true)
}

test "only an unspoiled ballad is singing well" {
  expect has_sung_well([Attempt { venture: :comic_song }])
  expect not has_sung_well([
    Attempt { venture: each(:comic_song, :opera, :encore), is_meddled: true },
  ])
}
