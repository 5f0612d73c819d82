// Simulated foxes. Compliments drawn blindly never get far up the ladder, so these ask the model.
import random
import ./compliments { Comparison, Compliment, Evidence, Fib }
import ./model { Deed, Model }
import ./moves { Move }
import ./qualities { Quality, Theme }
import ./ventures { Venture }

// A watcher never stops at noon, so his weeks are like those that were saved before there was any
// meddling. A penitent meddles, and owns up too.
pub type Breed = watcher | meddler | penitent

type Aim = anything | song | cheese

fn Aim.liking_for(self, compliment: Compliment) -> Int {
  match self {
    :anything => 0
    :song => compliment.quality.rung
    :cheese => compliment.comparison.effect_on(compliment.quality).thrill
  }
}

// He keeps off some qualities, and thinks of up to `patience` compliments before he pays one.
data Fox { rng: random.Rng, subjects: List<Quality>, patience: Int, aim: Aim, breed: Breed }

// This many foxes of a breed bring about everything that the tests look for.
const litter = 600

pub fn weeks_of(breed: Breed, count: Size = litter) -> List<List<Move>> {
  List.filled_by(count, seed => week_of(breed, u64(seed)))
}

// A point in some fox's week. `wood` is where the `moves` lead, `deeds` has the ventures that the
// last of them brought about, and `news` is what no earlier point had shown.
pub data Find<Sight> { moves: List<Move>, wood: Model, deeds: List<Deed>, news: List<Sight> }

// Looks at the wood and its latest deeds after every move of a litter's weeks, and gives each point
// at which there's something new to see. It stops early once it has seen `enough` things.
pub fn search<Sight: Key + Copy + Owned>(
  breed: Breed,
  look: fn(Model, [Deed]) -> List<Sight>,
  enough: Int? = none,
) -> List<Find<Sight>> {
  var seen = Set<Sight>(), finds = List<Find<Sight>>()
  for seed in 0..litter {
    if seen.size == enough { break }
    moves = week_of(breed, u64(seed))
    var wood = Model {}
    for at, move in moves {
      done_before = wood.done.size
      wood.play(move)
      deeds = wood.done[done_before..]
      news = look(wood, deeds).filter(sight => not seen.has(sight))
      if news.is_empty() { continue }
      for sight in news { seen.add(sight) }
      finds.push(Find { moves: moves[..=at], wood, deeds, news })
    }
  }

  finds
}

// Finds an afternoon for each venture there is, in which the fox meddled in that one.
pub fn every_meddling() -> List<Find<Venture>> {
  finds = search(
    :meddler,
    (_, deeds) => deeds.filter(deed => deed.trick != :honest).map(deed => deed.venture),
    enough: Venture.all.size,
  )
  expect finds.size == Venture.all.size
  finds
}

// Gives a whole week's moves, with some among them that aren't allowed.
pub fn week_of(breed: Breed, seed: u64) -> List<Move> {
  var rng = random.new(seed)
  is_honest = rng.below(4) == 0
  subjects = Quality.all.filter(quality => {
    quality == :singer or if is_honest { quality.is_true } else { rng.below(4) > 0 }
  })

  patience = pick(edit rng, [10, 100, 400])
  aim = pick(edit rng, Aim.all)
  var fox = Fox { rng, subjects, patience, aim, breed }
  var wood = Model {}, moves = List<Move>()
  while wood.phase != :over {
    move = fox.next_move(wood)
    wood.play(move)
    moves.push(move)
  }

  moves
}

fn Fox.next_move(edit self, wood: Model) -> Move {
  if wood.phase == :noon { return @choose_at_noon(wood) }
  if @breed == :penitent and @rng.below(5) == 0 {
    return :own_up(pick(edit @rng, wood.believed + [pick(edit @rng, Quality.all)]))
  }

  stop: Move = if @breed == :watcher { :let_her_go } else { :end_morning }
  var idea = @think_of_one(wood)

  // Now and then he blunders, and the more often the less patience he has.
  match @rng.below(20 + @patience / 2) {
    0 => return stop
    1 => return :sleep
    2 => return :flatter(Compliment { ..idea, evidence: :feat(pick(edit @rng, Venture.all)) })
    3..=4 => return :flatter(idea)
    else => {}
  }

  if not wood.allows(:flatter(idea)) {
    return if wood.phase == :morning { stop } else { :sleep }
  }

  for _ in 0..@patience {
    other = @think_of_one(wood)
    if wood.verdict(other) != :persuaded { continue }
    is_better = @aim.liking_for(other) > @aim.liking_for(idea)
    if is_better or wood.verdict(idea) != :persuaded { idea = other }
  }

  :flatter(idea)
}

// He can seldom resist a song, and doesn't always look to see whether he's allowed.
fn Fox.choose_at_noon(edit self, wood: Model) -> Move {
  planned = wood.plans()
  song = planned.last_where(idea => idea.needs.has(:singer))
  match @rng.below(10) {
    0 => :meddle(pick(edit @rng, Venture.all))
    1..=2 => :meddle(pick(edit @rng, planned).venture)
    3..=6 if song is some(idea) => :meddle(idea.venture)
    else => :let_her_go
  }
}

fn Fox.think_of_one(edit self, wood: Model) -> Compliment {
  quality = pick(edit @rng, @subjects)
  triumphs = wood.done.filter(past => past.for_her > 0)
  evidence: Evidence = match @rng.below(5) {
    0 => :fib(pick(edit @rng, Fib.all))
    1 => :sight(pick(edit @rng, Theme.all))
    2 if not triumphs.is_empty() => :feat(pick(edit @rng, triumphs).venture)
    else => :sight(quality.theme)
  }

  Compliment { quality, comparison: pick(edit @rng, Comparison.all), evidence }
}

fn pick<T: Copy>(edit rng: random.Rng, choices: [T]) -> T { choices[rng.below(choices.size)] }
