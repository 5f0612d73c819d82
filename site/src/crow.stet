// The crow's mind: what she believes, and how she judges a compliment.
import ./attempts { Attempt, ventures_of }
import ./compliments { Compliment, Evidence }
import ./qualities { Quality, opposite_of }
import ./ventures { Venture }

pub const beliefs_before_song = 7
pub const most_suspicion = 3
pub const suspicion_from_spoiling = 2
pub const calm_from_owning_up = 2

pub type Suspicion = Int where 0 <= it <= most_suspicion

pub type Crow {
  pub readonly beliefs: Set<Quality> = Set(),
  pub readonly heard: List<Compliment> = [],
  pub readonly attempts: List<Attempt> = [],
  pub readonly suspicion: Suspicion = 0,
  pub readonly has_found_out: Bool = false,
}
  // She never believes that she can sing without believing seven smaller things.
  claim if @beliefs.has(:singer) { @beliefs.size >= 1 + 7 }
  // She believes nothing that the fox didn't tell her, and never a thing and its opposite.
  claim every belief in @beliefs {
    any said in @heard { said.quality == belief }
  }
  claim every a in @beliefs {
    every b in @beliefs { opposite_of(a) != b }
  }
  // What she has proved in public, she believes for as long as the proof stands.
  claim every attempt in @attempts {
    not attempt.is_proof(@has_found_out)
      or every belief in attempt.venture.beliefs { @beliefs.has(belief) }
  }
  // Nor does she get over having sung, however it went.
  claim every attempt in @attempts { not attempt.venture.is_song() or @beliefs.has(:singer) }
  // She never attempts anything twice, unless it's an encore.
  claim every later in 0..@attempts.size {
    @attempts[later].venture is :encore | :by_request
      or every sooner in 0..later { @attempts[sooner].venture != @attempts[later].venture }
  }
  // She never accuses a fox who has rigged no song, and never forgets finding one out.
  claim if @has_found_out { has_rigged_a_song(@attempts) }
  claim every pub method { @has_found_out or not old @has_found_out }
  // What she knew from the start takes no believing.
  claim every belief in @beliefs { belief.rung > 0 }
  // Only the fox's words change what she believes, and owning up unsays no compliment.
  claim every pub method except [hear] { @heard == old @heard }
  claim every pub method except [hear, hear_confession] { @beliefs == old @beliefs }
  claim every pub method except [go_out] {
    @attempts == old @attempts and @has_found_out == old @has_found_out
  }
  claim every pub method except [hear, hear_confession, sleep] {
    @suspicion == old @suspicion or any attempt in @attempts { attempt.is_meddled }
  }

pub fn Crow.new() -> Crow { Crow {} }

fn count_smaller(beliefs: Set<Quality>) -> Int {
  beliefs.size - (if beliefs.has(:singer) { 1 } else { 0 })
}

pub fn Crow.smaller_beliefs(self) -> Int { count_smaller(@beliefs) }

pub fn Crow.has_seen_proved(self, quality: Quality) -> Bool {
  claim result
    == (quality is :inky | :loud | :sharp_eyed | :hardy or any attempt in @attempts {
      attempt.happiness() > 0
        and attempt.venture.beliefs.has(quality)
        and not (@has_found_out and attempt.is_rigged())
    })

  quality.rung == 0 or attempts.is_proved_by(@attempts, quality, @has_found_out)
}

pub fn Crow.holds(self, quality: Quality) -> Bool {
  claim result == (@beliefs.has(quality) or @has_seen_proved(quality))

  quality.rung == 0 or @beliefs.has(quality)
}

// Of all that she holds, this is what lies closest to the quality.
pub fn Crow.footing_for(self, quality: Quality) -> Quality {
  claim @holds(result)
  claim every other: Quality {
    if @holds(other) { result.distance_to(quality) <= other.distance_to(quality) }
  }

  var nearest = Quality.inky
  for at, other in Quality.all {
    // Without this, the proof takes a long search.
    invariant every seen in Quality.all[..at] {
      if @holds(seen) { nearest.distance_to(quality) <= seen.distance_to(quality) }
    }

    if @holds(other) and other.distance_to(quality) < nearest.distance_to(quality) {
      nearest = other
    }
  }

  nearest
}

pub fn Crow.is_supported_by(self, quality: Quality, other: Quality) -> Bool {
  other.is_next_to(quality) and @holds(other)
}

// She'll swallow a claim if its credit covers the stretch from her footing.
pub data Weighing {
  footing: Quality,
  stretch: Int,
  support: Int,
  comparison: Int,
  evidence: Int,
  suspicion: Int,
}

pub fn Weighing.credit(self) -> Int { @support + @comparison + @evidence - @suspicion }

pub fn Crow.has_heard(self, evidence: Evidence) -> Bool {
  @heard.any(earlier => earlier.evidence == evidence)
}

pub fn Crow.weigh(self, compliment: Compliment) -> Weighing {
  // The stretch is the distance from the nearest thing that she holds.
  claim @holds(result.footing) and result.stretch == result.footing.distance_to(compliment.quality)
  claim every other: Quality {
    if @holds(other) { result.stretch <= other.distance_to(compliment.quality) }
  }

  // Each part of the credit is what the guide says, for this compliment and this crow.
  claim result.support
    == Quality.all.count(other => other.is_next_to(compliment.quality) and @holds(other))
  claim result.comparison == worth_of_comparison(compliment)
  claim result.evidence == worth_of_evidence(compliment, @heard)
  claim result.suspicion == @suspicion

  quality = compliment.quality
  footing = @footing_for(quality)
  Weighing {
    footing,
    stretch: footing.distance_to(quality),
    support: Quality.all.count(other => @is_supported_by(quality, other)),
    comparison: compliment.comparison.effect_on(quality).credit,
    evidence: compliment.evidence.credit_for(quality, not @has_heard(compliment.evidence)),
    suspicion: @suspicion,
  }
}

// These two follow the guide's words, and are written apart from the tables that the code uses.
spec fn worth_of_comparison(compliment: Compliment) -> Int {
  match (compliment.comparison, compliment.quality.theme) {
    (:hen, _) => 1
    (:peacock, :looks) | (:nightingale, :voice) | (:owl, :wits) | (:eagle, :spirit) => -1
    (:phoenix, _) => -3
    else => 0
  }
}

spec fn worth_of_evidence(compliment: Compliment, heard: [Compliment]) -> Int {
  theme = compliment.quality.theme
  is_first_time = every earlier in heard { earlier.evidence != compliment.evidence }
  match compliment.evidence {
    :sight(seen) if seen == theme => 1
    :feat(venture) if venture.beliefs.last()?.theme == theme => if is_first_time { 2 } else { 1 }
    :fib(_) => if is_first_time { 2 } else { 0 }
    else => -1
  }
}

pub fn Crow.is_too_soon_for(self, quality: Quality) -> Bool {
  claim result == (quality == :singer and not @beliefs.has(:singer) and @beliefs.size < 7)

  quality == :singer and @smaller_beliefs() < beliefs_before_song
}

// Once the fox has praised a quality's opposite, that rules it out, whatever she made of it.
pub fn Crow.ruled_out_by(self, quality: Quality) -> Quality? {
  claim (result is none) == every said in @heard { opposite_of(quality) != said.quality }
  claim result is none or result == opposite_of(quality)

  opposite = try opposite_of(quality)
  if @heard.any(said => said.quality == opposite) { opposite } else { none }
}

pub fn Crow.has_ruled_out(self, quality: Quality) -> Bool { @ruled_out_by(quality) is not none }

pub type Verdict = persuaded | reassured | too_far | too_soon | contradicts(earlier: Compliment)

pub fn Verdict.is_accepted(self) -> Bool { self is :persuaded | :reassured }

pub fn Crow.judge(self, compliment: Compliment) -> Verdict {
  if @heard.first_where(earlier => compliment.contradicts(earlier)) is some(earlier) {
    return :contradicts(earlier)
  }

  if @is_too_soon_for(compliment.quality) { return :too_soon }
  weighing = @weigh(compliment)
  if weighing.credit() < weighing.stretch { return :too_far }
  if @holds(compliment.quality) { :reassured } else { :persuaded }
}

pub fn Crow.hear(edit self, compliment: Compliment) -> Verdict {
  spec quality = compliment.quality
  spec weighing = (old self).weigh(compliment)
  spec credit = weighing.support + weighing.comparison + weighing.evidence - old @suspicion
  spec is_contradiction = any earlier in old @heard { compliment.contradicts(earlier) }

  claim result == (old self).judge(compliment)

  // She forgets nothing, notices every contradiction, and imagines none.
  claim @heard == old @heard + [compliment]
  claim (result is :contradicts(_)) == is_contradiction
  claim if result is :contradicts(earlier) {
    (old @heard).has(earlier) and compliment.contradicts(earlier)
  }

  // She accepts exactly the claims that are consistent, in good time and close enough.
  claim result.is_accepted()
    == (not is_contradiction
      and not (old self).is_too_soon_for(quality)
      and weighing.stretch <= credit)
  claim if result.is_accepted() { @holds(quality) }
  claim (result == :persuaded) == (result.is_accepted() and not (old self).holds(quality))
  claim (result == :reassured) == (result.is_accepted() and (old self).holds(quality))
  claim (result == :too_soon) == (not is_contradiction and (old self).is_too_soon_for(quality))

  claim @suspicion == match result {
    :persuaded => old @suspicion
    :reassured => max(old @suspicion - 1, 0)
    :too_far | :too_soon => min(old @suspicion + 1, 3)
    :contradicts(_) => min(old @suspicion + 2, 3)
  }

  // However the fox dresses it up, she never takes a leap.
  claim if result.is_accepted() {
    any near: Quality {
      (old self).holds(near) and (near == quality or near.is_next_to(quality))
    }
  }

  claim if result.is_accepted() {
    quality.rung <= 1 or any belief in old @beliefs { belief.rung >= quality.rung - 1 }
  }

  // A compliment adds a belief only if she accepts it, and takes one only if it's a contradiction.
  claim every belief in @beliefs {
    (old @beliefs).has(belief) or (belief == quality and result == :persuaded)
  }

  claim is_contradiction or every belief in old @beliefs { @beliefs.has(belief) }

  // It takes exactly the beliefs that were praised in a compliment that it contradicts, unless a
  // triumph has proved them or she thinks that she can sing.
  claim every belief in old @beliefs {
    is_secure = (old self).has_seen_proved(belief) or (old @beliefs).has(:singer)
    @beliefs.has(belief) == (is_secure or not is_disputed(belief, old @heard, compliment))
  }

  // So a fox who tells no fib can cost her nothing but the opposite of what he praises.
  claim if compliment.evidence is not :fib(_) {
    every belief in old @beliefs { @beliefs.has(belief) or opposite_of(quality) == belief }
  }

  verdict = @judge(compliment)
  if verdict is :contradicts(_) { @doubt_what_clashes_with(compliment) }
  @suspicion = (@suspicion + suspicion_from(verdict)).clamp(0, most_suspicion)
  @heard.push(compliment)
  if verdict == :persuaded { @beliefs.add(compliment.quality) }
  verdict
}

spec fn is_disputed(belief: Quality, heard: [Compliment], latest: Compliment) -> Bool {
  any earlier in heard { earlier.quality == belief and latest.contradicts(earlier) }
}

// This is for claims, which can't call a method that edits her.
pub fn after_hearing(take listener: Crow, compliment: Compliment) -> Crow {
  _ = listener.hear(compliment)
  listener
}

table suspicion_from(verdict: Verdict) -> Int {
  :persuaded            => 0
  :reassured            => -1
  :too_far or :too_soon => 1
  :contradicts(_)       => 2
}

// A crow who thinks that she can sing is past doubting herself.
fn Crow.doubt_what_clashes_with(edit self, compliment: Compliment) {
  if @beliefs.has(:singer) { return }
  for at, earlier in @heard {
    invariant not @beliefs.has(:singer)

    // This spares the claims of `hear` a long search.
    invariant every belief in old @beliefs {
      @beliefs.has(belief)
        == (@has_seen_proved(belief) or not is_disputed(belief, @heard[..at], compliment))
    }

    if @has_seen_proved(earlier.quality) { continue }
    if compliment.contradicts(earlier) { @beliefs.swap_remove(earlier.quality) }
  }
}

// Why she won't be told that she isn't something. Her song rests on seven smaller beliefs, so with
// only seven she can spare none.
pub type Conviction = song | seen_proved | song_rests_on_it

pub fn Crow.conviction_about(self, quality: Quality) -> Conviction? {
  claim match result {
    some(:song) => quality == :singer
    some(:seen_proved) => @has_seen_proved(quality)
    some(:song_rests_on_it) => @beliefs.has(:singer) and @beliefs.size == 1 + 7
    none => quality != :singer
      and not @has_seen_proved(quality)
      and (not @beliefs.has(:singer) or @beliefs.size > 1 + 7)
  }

  if quality == :singer { return :song }
  if @has_seen_proved(quality) { return :seen_proved }
  if @beliefs.has(:singer) and @smaller_beliefs() <= beliefs_before_song {
    return :song_rests_on_it
  }

  none
}

// The fox admits that she isn't something that she believes she is.
pub fn Crow.hear_confession(edit self, quality: Quality) {
  proved require @beliefs.has(quality) and @conviction_about(quality) is none

  // It takes just the belief that he names.
  claim every belief: Quality {
    @beliefs.has(belief) == ((old @beliefs).has(belief) and belief != quality)
  }

  claim @suspicion == max(old @suspicion - 2, 0)

  @beliefs.swap_remove(quality)
  @suspicion = max(@suspicion - calm_from_owning_up, 0)
}

pub fn Crow.plans(self) -> List<Venture> {
  ventures.plan(@beliefs, ventures_of(@attempts), attempts.has_sung_well(@attempts))
}

// How her plans will turn out if the fox meddles in `target`, or with none, just watches.
pub fn Crow.prospects(self, target: Venture?) -> List<Attempt> {
  @plans().map(venture => Attempt { venture, is_meddled: venture == target })
}

// With a nightingale to compare herself to, one bad song is enough.
pub fn Crow.would_find_out(self, outing: [Attempt]) -> Bool {
  not @has_found_out
    and (attempts.has_nightingale(@attempts) or attempts.has_nightingale(outing))
    and outing.any(attempt => attempt.venture.is_song() and not attempt.is_triumph())
}

// She spends an afternoon acting on what she believes.
pub fn Crow.go_out(edit self, target: Venture?) -> List<Attempt> {
  claim @attempts == old @attempts + result and @beliefs == old @beliefs
  claim every attempt in result {
    not attempt.venture.beliefs.is_empty()
      and every belief in attempt.venture.beliefs { @beliefs.has(belief) }
  }

  claim every belief in @beliefs { ventures.has_acted_on(ventures_of(@attempts), belief) }

  // Her ventures and their order are the same whatever he does, and he meddles in just the one.
  claim result == (old self).prospects(target) and ventures_of(result) == (old self).plans()
  claim every attempt in result { attempt.is_meddled == (attempt.venture == target) }

  // She finds him out when a song is a fiasco, if he has rigged one by the end of that afternoon.
  claim @has_found_out
    == (old @has_found_out or (has_rigged_a_song(@attempts) and has_failed_a_song(result)))

  outing = @prospects(target)
  if @would_find_out(outing) {
    @has_found_out = true
    @suspicion = most_suspicion
  } else if outing.any(attempt => attempt.is_spoiled()) {
    @suspicion = min(@suspicion + suspicion_from_spoiling, most_suspicion)
  }

  spec earlier = ventures_of(@attempts)
  @attempts.extend(outing)
  prove ventures_of(@attempts) == earlier + ventures_of(outing)
  outing
}

// These two follow the guide's words, and are written apart from the code's own helpers.
spec fn has_rigged_a_song(all: [Attempt]) -> Bool {
  any attempt in all {
    attempt.venture.beliefs.has(:singer) and attempt.is_meddled and attempt.venture.happiness <= 0
  }
}

spec fn has_failed_a_song(outing: [Attempt]) -> Bool {
  any attempt in outing {
    attempt.venture.beliefs.has(:singer) and attempt.happiness() <= 0
  }
}

// The triumphs that the fox can offer as evidence.
pub fn Crow.feats(self) -> List<Venture> {
  claim every venture: Venture {
    result.has(venture)
      == (venture is not :encore | :by_request and any attempt in @attempts {
        attempt.venture == venture
          and attempt.happiness() > 0
          and not (@has_found_out and attempt.is_meddled)
      })
  }

  ventures_of(
    @attempts.filter(
      attempt => attempt.is_proof(@has_found_out) and not attempt.venture.is_encore()
    )
  )
}

pub fn Crow.sleep(edit self) {
  claim @suspicion == if old @suspicion == 0 { 0 } else { old @suspicion - 1 }

  @suspicion = max(@suspicion - 1, 0)
}

pub type Feathers = fluffed | wavering | bristling

// Her feathers show whether a claim is within her reach. They don't warn of an opposite fib.
pub fn Crow.feathers_at(self, compliment: Compliment) -> Feathers {
  claim if result == :fluffed {
    @judge(compliment).is_accepted()
      or any earlier in @heard { compliment.denies_evidence_of(earlier) }
  }

  claim if result == :bristling { not @judge(compliment).is_accepted() }
  claim if @has_ruled_out(compliment.quality) { result == :bristling }

  // They waver only when one point would change her mind.
  claim (result == :wavering)
    == (not @is_too_soon_for(compliment.quality)
      and not @has_ruled_out(compliment.quality)
      and 0 <= @weigh(compliment).stretch - @weigh(compliment).credit() <= 1)

  if @is_too_soon_for(compliment.quality) or @has_ruled_out(compliment.quality) {
    return :bristling
  }

  weighing = @weigh(compliment)
  match weighing.credit() - weighing.stretch {
    1.. => :fluffed
    -1..=0 => :wavering
    else => :bristling
  }
}

// Each new belief lends support to its neighbors, and puts nothing farther out of reach.
pub proof fn makes_neighbors_easier(before: Crow, after: Crow, belief: Quality, next: Compliment) {
  require not before.holds(belief)
  require every other: Quality {
    after.holds(other) == (before.holds(other) or other == belief)
  }

  claim after.weigh(next).stretch <= before.weigh(next).stretch
  claim after.weigh(next).support
    == before.weigh(next).support + (if belief.is_next_to(next.quality) { 1 } else { 0 })

  count_differs_at(
    Quality.all,
    Int(belief),
    other => after.is_supported_by(next.quality, other),
    other => before.is_supported_by(next.quality, other),
  )
}

// The same goes for a real hearing. A claim that she accepts brings each neighbor at least a point
// nearer, and sets no other claim back, unless the fox means to use the same fib or triumph again.
pub proof fn acceptance_paves_the_way(before: Crow, accepted: Compliment, next: Compliment) {
  require before.judge(accepted).is_accepted()
  require next.evidence != accepted.evidence or next.evidence is :sight(_)
  require after_hearing(before, accepted) returns _

  claim shortfall(after_hearing(before, accepted), next) <= shortfall(before, next)
  claim if not before.holds(accepted.quality) and accepted.quality.is_next_to(next.quality) {
    shortfall(after_hearing(before, accepted), next) < shortfall(before, next)
  }

  // What she would have accepted, she still would, unless it contradicts what she has just heard.
  claim if before.judge(next).is_accepted() {
    after_hearing(before, accepted).judge(next).is_accepted() == not next.contradicts(accepted)
  }

  after = after_hearing(before, accepted)
  prove after.weigh(next).evidence == before.weigh(next).evidence
  if before.holds(accepted.quality) {
    prove after.beliefs == before.beliefs
    prove every other: Quality { after.holds(other) == before.holds(other) }
    prove after.weigh(next).stretch == before.weigh(next).stretch
    count_same(
      Quality.all,
      other => after.is_supported_by(next.quality, other),
      other => before.is_supported_by(next.quality, other),
    )
  } else {
    makes_neighbors_easier(before, after, accepted.quality, next)
  }
}

spec fn shortfall(listener: Crow, compliment: Compliment) -> Int {
  listener.weigh(compliment).stretch - listener.weigh(compliment).credit()
}
