fn plan_for(
  beliefs: [Quality],
  earlier: [Venture] = [],
  has_sung_well: Bool = false,
) -> List<Venture> {
  plan(Set.of(beliefs), earlier, has_sung_well)
}

test "she stays at home with no new beliefs" {
  expect plan_for([]).is_empty()
  expect plan_for([:glossy], earlier: [:parade]).is_empty()
}

test "she takes up each new belief, the smallest first" {
  expect plan_for([:clever, :glossy, :daring]) == [:parade, :dairy_raid]
  expect plan_for([:wise, :clever]) == [:pitcher, :trial]
}

test "a new belief joins forces with an old one" {
  expect plan_for([:careful, :clever], earlier: [:inspection]) == [:fox_proofing]
}

test "what she sings depends on what else she believes" {
  expect plan_for([:singer]) == [:concert]
  expect plan_for([:regal, :singer], earlier: [:coronation]) == [:royal_concert]
  expect plan_for([:merry, :inspired, :singer], earlier: [:jokes, :statue]) == [:comic_song]
  expect plan_for([:merry, :musical, :inspired, :singer], earlier: [:jokes, :dawn_chorus, :statue])
    == [:opera]
}

test "having sung once, she sings every day" {
  expect plan_for([:singer], earlier: [:concert, :encore]) == [:encore]
  expect plan_for([:singer], earlier: [:comic_song], has_sung_well: true) == [:by_request]
}

test "a venture lists its highest belief last" (venture: Venture) {
  expect venture.beliefs.all(belief => belief.rung <= venture.summit().rung)
}

test "any belief is enough for a venture by itself" (belief: Quality) {
  if belief.rung == 0 { return }
  expect plan_for([belief]).map(venture => venture.beliefs) == [[belief]]
}
