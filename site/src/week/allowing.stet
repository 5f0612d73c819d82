// Which moves the fox may make, and the reason when he can't.
part of week

// The fox can't talk with his mouth full, and a crow who has just learned to sing won't wait.
pub fn Week.is_listening(self) -> Bool {
  @phase == :morning
    and @today.remarks.size < compliments_a_day
    and not @today.is_cheese_dropped()
    and not @is_bursting_to_sing()
}

pub fn Week.is_bursting_to_sing(self) -> Bool {
  @crow.beliefs.has(:singer) and not ventures.has_acted_on(ventures_of(@crow.attempts), :singer)
}

pub type Obstacle = found_out | suspicion | no_cheese

// What stops the fox from meddling in one of her plans, if anything does.
pub fn Week.obstacle_to(self, target: Venture) -> Obstacle? {
  if @crow.has_found_out { return :found_out }
  if @crow.suspicion >= suspicion_that_stops_meddling { return :suspicion }
  if not target.is_triumph() and larder(@chapters()).is_empty() { return :no_cheese }
  none
}

pub type Hindrance = conviction(Conviction) | once_already

// What stops the fox from owning up to something that she holds, while she's listening.
pub fn Week.hindrance_to(self, quality: Quality) -> Hindrance? {
  claim if result is some(:conviction(held)) { @crow.conviction_about(quality) == held }
  claim if result == :once_already { confessions_in(@today) == 1 }

  if @crow.conviction_about(quality) is some(conviction) { return :conviction(conviction) }
  if @today.has_confession() { :once_already } else { none }
}

pub fn Week.allows(self, move: Move) -> Bool {
  // She always hears the morning's first compliment, and up to three unless something happens.
  claim if move is :flatter(compliment) and compliment.evidence is not :feat(_) {
    result
      == (@phase == :morning
        and (@today.remarks.is_empty()
          or (@today.remarks.size < 3
            and not @today.is_cheese_dropped()
            and not @is_bursting_to_sing())))
  }

  // He can own up to any belief but song that she hasn't seen proved, unless he has already this
  // morning, or it would leave a singer short of seven. So any refusal has a reason to show.
  claim if move is :own_up(quality) {
    result
      == (@is_listening()
        and confessions_in(@today) == 0
        and @crow.beliefs.has(quality)
        and quality != :singer
        and not @crow.has_seen_proved(quality)
        and (not @crow.beliefs.has(:singer) or @crow.beliefs.size > 1 + 7))
  }

  claim if move is :own_up(quality) and @is_listening() and @crow.holds(quality) {
    result == (@hindrance_to(quality) is none)
  }

  // He can meddle in any of her plans, unless she's on her guard or he can't pay.
  claim if move is :meddle(target) {
    result
      == (@phase == :noon
        and @crow.plans().has(target)
        and @crow.suspicion < 2
        and not @crow.has_found_out
        and (target.happiness > 0 or larder(@chapters()).size > 0))
  }

  claim if move is :flatter(said) and said.evidence is :feat(venture) {
    result == (@is_listening() and @crow.feats().has(venture))
  }

  // Once she has found him out, he can cite only a triumph that he had no hand in.
  claim if result
      and @crow.has_found_out
      and move is :flatter(said)
      and said.evidence is :feat(venture) {
    venture.happiness > 0 and @crow.attempts.has(Attempt { venture })
  }

  match move {
    :flatter(compliment) => match compliment.evidence {
      :feat(venture) => @is_listening() and @crow.feats().has(venture)
      else => @is_listening()
    }
    :own_up(quality) => @is_listening() and @crow.holds(quality) and @hindrance_to(quality) is none
    :end_morning => @phase == :morning
    :let_her_go => @phase is :morning | :noon
    :meddle(target) =>
      @phase == :noon and @crow.plans().has(target) and @obstacle_to(target) is none
    :sleep => @phase == :afternoon
  }
}
