fn neighbors(quality: Quality) -> List<Quality> {
  Quality.all.filter(other => quality.is_next_to(other))
}

test "distances grow toward the top of the ladder" {
  expect Quality.inky.distance_to(:glossy) == 2
  expect Quality.merry.distance_to(:eloquent) == 3
  expect Quality.eloquent.distance_to(:wise) == 5
  expect Quality.wise.distance_to(:inspired) == 4
  expect Quality.inspired.distance_to(:singer) == 4
  expect Quality.loud.distance_to(:singer) == 18
}

test "a quality's neighbors are the ones that touch it" {
  expect neighbors(:inky) == [:loud, :glossy, :well_spoken]
  expect neighbors(:merry).size == 8
  expect neighbors(:inspired) == [:musical, :wise, :humble, :radiant, :singer]
  expect neighbors(:singer) == [:radiant, :inspired]
}
