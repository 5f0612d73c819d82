// What the crow does about her beliefs, and what comes of it.
import json { Json }
import ./qualities { Quality }

// `happiness` is what a venture does to her, and `peace` is what it does to the fox. She prefers
// the earlier rows, so those that take several beliefs come first.
pub table Venture | beliefs: List<Quality>       | happiness: Int | peace: Int | yields_cheese: Bool {
  royal_concert   | [:regal, :singer]            | -3             | -3         | true
  opera           | [:musical, :singer]          | -3             | -2         | true
  comic_song      | [:merry, :inspired, :singer] | 3              | 1          | true
  dairy_raid      | [:daring, :clever]           | 2              | 2          | true
  fox_proofing    | [:careful, :clever]          | 2              | -3         | false
  borrowed_plumes | [:glossy, :dainty]           | -2             | 1          | false
  impressions     | [:well_spoken, :merry]       | 2              | -2         | false
  war             | [:mighty, :regal]            | -2             | -2         | false
  duel            | [:daring, :mighty]           | -3             | 1          | true
  prophecy        | [:solemn, :wise]             | -2             | 2          | false
  good_word       | [:eloquent, :generous]       | 1              | 3          | false
  parade          | [:glossy]                    | 1              | 1          | false
  crying_the_news | [:well_spoken]               | 1              | -1         | false
  inspection      | [:careful]                   | 1              | -1         | false
  hounds_tail     | [:daring]                    | 1              | -1         | false
  tea_party       | [:dainty]                    | -1             | 0          | true
  jokes           | [:merry]                     | 1              | 1          | false
  pitcher         | [:clever]                    | 2              | 1          | false
  ram             | [:mighty]                    | -2             | 0          | true
  ballet          | [:graceful]                  | -2             | 1          | false
  speech          | [:eloquent]                  | 1              | -1         | true
  funeral         | [:solemn]                    | -1             | -1         | false
  supper          | [:generous]                  | 2              | 1          | true
  coronation      | [:regal]                     | -2             | -2         | false
  dawn_chorus     | [:musical]                   | -2             | -1         | false
  trial           | [:wise]                      | 2              | -2         | false
  lecture         | [:humble]                    | -1             | -1         | true
  moonrise        | [:radiant]                   | -2             | 2          | false
  statue          | [:inspired]                  | 2              | 1          | false
  concert         | [:singer]                    | -3             | -1         | true
  encore          | [:singer]                    | -1             | -2         | true
  by_request      | [:singer]                    | 1              | 0          | true
}

pub Venture is Json

pub fn Venture.is_triumph(self) -> Bool { @happiness > 0 }

pub fn Venture.is_song(self) -> Bool { @beliefs.has(:singer) }

pub fn Venture.is_encore(self) -> Bool { self is :encore | :by_request }

pub fn Venture.summit(self) -> Quality {
  @beliefs.last() else panic("every venture has a belief behind it")
}

// A lie sets her up for a fall, and the truth does her good. Only song can go either way.
claim every venture: Venture {
  not venture.beliefs.is_empty()
    and (venture.beliefs.has(:singer)
      or venture.is_triumph() == venture.beliefs.all(belief => belief.is_true))
}

pub fn has_acted_on(ventures: [Venture], belief: Quality) -> Bool {
  claim result == any venture in ventures {
    any named in venture.beliefs { named == belief }
  }

  ventures.any(venture => venture.beliefs.has(belief))
}

// Chooses an afternoon's ventures, given those that she has already attempted.
pub fn plan(beliefs: Set<Quality>, earlier: [Venture], has_sung_well: Bool) -> List<Venture> {
  require every belief in beliefs { belief.rung > 0 }

  // She believes all that each venture names, and leaves no belief unused.
  claim every venture in result {
    every belief in venture.beliefs { beliefs.has(belief) }
  }

  claim every belief in beliefs {
    has_acted_on(earlier, belief) or has_acted_on(result, belief)
  }

  // Only an encore is ever repeated, and a singer sings every day.
  claim every venture in result { venture is :encore | :by_request or not earlier.has(venture) }
  claim every later in 0..result.size {
    every sooner in 0..later { result[sooner] != result[later] }
  }

  claim has_acted_on(result, :singer) == beliefs.has(:singer)

  var chosen = List<Venture>()
  for at, belief in Quality.all {
    invariant every done in Quality.all[..at] {
      not beliefs.has(done) or has_acted_on(earlier, done) or has_acted_on(chosen, done)
    }

    is_new = not has_acted_on(earlier, belief) and not has_acted_on(chosen, belief)
    if beliefs.has(belief) and is_new { chosen.push(venture_for(belief, beliefs)) }
  }

  // Having sung once, she sings every day.
  if beliefs.has(:singer) and not has_acted_on(chosen, :singer) {
    chosen.push(if has_sung_well { :by_request } else { :encore })
  }

  chosen
}

fn venture_for(belief: Quality, beliefs: Set<Quality>) -> Venture {
  claim result.beliefs.has(belief) and every named in result.beliefs { beliefs.has(named) }

  found = Venture.all.first_where(venture => {
    venture.beliefs.has(belief) and venture.beliefs.all(named => beliefs.has(named))
  })

  found else panic("every belief has a venture that takes no other")
}
