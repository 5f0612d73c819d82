// Her afternoons: what she plans, what comes of it, and when she finds the fox out.
part of crow

pub fn Crow.plans(self) -> List<Venture> {
  ventures.plan(@beliefs, ventures_of(@attempts), attempts.has_sung_well(@attempts))
}

// How her plans will turn out if the fox meddles in `target`, or with none, just watches.
pub fn Crow.prospects(self, target: Venture?) -> List<Attempt> {
  @plans().map(venture => Attempt { venture, is_meddled: venture == target })
}

// With a nightingale to compare herself to, one bad song is enough.
pub fn Crow.would_find_out(self, outing: [Attempt]) -> Bool {
  not @has_found_out
    and (attempts.has_nightingale(@attempts) or attempts.has_nightingale(outing))
    and outing.any(attempt => attempt.venture.is_song() and not attempt.is_triumph())
}

// She spends an afternoon acting on what she believes.
pub fn Crow.go_out(edit self, target: Venture?) -> List<Attempt> {
  claim @attempts == old @attempts + result
  claim every attempt in result {
    not attempt.venture.beliefs.is_empty()
      and every belief in attempt.venture.beliefs { @beliefs.has(belief) }
  }

  claim every belief in @beliefs { ventures.has_acted_on(ventures_of(@attempts), belief) }

  // Her ventures and their order are the same whatever he does, and he meddles in just the one.
  claim result == (old self).prospects(target) and ventures_of(result) == (old self).plans()
  claim every attempt in result { attempt.is_meddled == (attempt.venture == target) }

  // She finds him out when a song is a fiasco, if he has rigged one by the end of that afternoon.
  claim @has_found_out
    == (old @has_found_out or (has_rigged_a_song(@attempts) and has_failed_a_song(result)))

  outing = @prospects(target)
  if @would_find_out(outing) {
    @has_found_out = true
    @suspicion = most_suspicion
  } else if outing.any(attempt => attempt.is_spoiled()) {
    @suspicion = min(@suspicion + suspicion_from_spoiling, most_suspicion)
  }

  spec earlier = ventures_of(@attempts)
  @attempts.extend(outing)
  prove ventures_of(@attempts) == earlier + ventures_of(outing)
  outing
}

// These two follow the guide's words, and are written apart from the code's own helpers.
spec fn has_rigged_a_song(all: [Attempt]) -> Bool {
  any attempt in all {
    attempt.venture.beliefs.has(:singer) and attempt.is_meddled and attempt.venture.happiness <= 0
  }
}

spec fn has_failed_a_song(outing: [Attempt]) -> Bool {
  any attempt in outing {
    attempt.venture.beliefs.has(:singer) and attempt.happiness() <= 0
  }
}

// The triumphs that the fox can offer as evidence.
pub fn Crow.feats(self) -> List<Venture> {
  claim every venture: Venture {
    result.has(venture)
      == (venture is not :encore | :by_request and any attempt in @attempts {
        attempt.venture == venture
          and attempt.happiness() > 0
          and not (@has_found_out and attempt.is_meddled)
      })
  }

  ventures_of(
    @attempts.filter(
      attempt => attempt.is_proof(@has_found_out) and not attempt.venture.is_encore()
    )
  )
}
