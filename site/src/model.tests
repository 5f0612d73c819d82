// A slow, plain model of the whole game, for tests to compare the real one with. It borrows only
// names from the rules, and none of their functions or columns, so that no slip can be in both.
import ./compliments { Comparison, Compliment, Evidence, Fib }
import ./crow { Feathers, Verdict }
import ./endings { Ending }
import ./moves { Move }
import ./qualities { Quality, Theme }
import ./scoring { Tally }
import ./ventures { Venture }
import ./week { Phase }

const ladder: List<List<Quality>> = [
  [:inky, :loud, :sharp_eyed, :hardy],
  [:glossy, :well_spoken, :careful, :daring],
  [:dainty, :merry, :clever, :mighty],
  [:graceful, :eloquent, :solemn, :generous],
  [:regal, :musical, :wise, :humble],
  [:radiant, :inspired],
  [:singer],
]

const heights = [0, 2, 4, 7, 10, 14, 17]
pub const grips = [5, 6, 7, 7, 8, 8, 9]

const opposite_qualities: List<(Quality, Quality)> = [
  (:careful, :daring), (:dainty, :mighty), (:merry, :solemn), (:regal, :humble),
]

const opposite_fibs: List<(Evidence, Evidence)> = [
  (:fib(:everyone_says_so), :fib(:only_i_notice)),
  (:fib(:knew_your_mother), :fib(:never_met_a_crow)),
  (:fib(:loathe_cheese), :fib(:adore_cheese)),
]

table theme_of(quality: Quality) -> Theme {
  :inky or :glossy or :dainty or :graceful or :regal or :radiant      => :looks
  :loud or :well_spoken or :merry or :eloquent or :musical or :singer => :voice
  :sharp_eyed or :careful or :clever or :solemn or :wise or :inspired => :wits
  :hardy or :daring or :mighty or :generous or :humble                => :spirit
}

table credit_and_hearts(bird: Comparison, theme: Theme) -> (Int, Int) {
  :hen         | _       => (1, 1)
  :magpie      | _       => (0, 2)
  :peacock     | :looks  => (-1, 3)
  :nightingale | :voice  => (-1, 3)
  :owl         | :wits   => (-1, 3)
  :eagle       | :spirit => (-1, 3)
  :phoenix     | _       => (-3, 5)
  _            | _       => (0, 1)
}

pub type Trick = honest | rigged | spoiled

pub data Deed {
  venture: Venture,
  needs: List<Quality>,
  for_her: Int,
  for_him: Int,
  trick: Trick = :honest,
}

fn deed(venture: Venture, needs: [Quality], for_her: Int, for_him: Int) -> Deed {
  Deed { venture, needs, for_her, for_him }
}

// These are in the order that she prefers.
pub const deeds: List<Deed> = [
  deed(:royal_concert, [:regal, :singer], -3, -3),
  deed(:opera, [:musical, :singer], -3, -2),
  deed(:comic_song, [:merry, :inspired, :singer], 3, 1),
  deed(:dairy_raid, [:daring, :clever], 2, 2),
  deed(:fox_proofing, [:careful, :clever], 2, -3),
  deed(:borrowed_plumes, [:glossy, :dainty], -2, 1),
  deed(:impressions, [:well_spoken, :merry], 2, -2),
  deed(:war, [:mighty, :regal], -2, -2),
  deed(:duel, [:daring, :mighty], -3, 1),
  deed(:prophecy, [:solemn, :wise], -2, 2),
  deed(:good_word, [:eloquent, :generous], 1, 3),
  deed(:parade, [:glossy], 1, 1),
  deed(:crying_the_news, [:well_spoken], 1, -1),
  deed(:inspection, [:careful], 1, -1),
  deed(:hounds_tail, [:daring], 1, -1),
  deed(:tea_party, [:dainty], -1, 0),
  deed(:jokes, [:merry], 1, 1),
  deed(:pitcher, [:clever], 2, 1),
  deed(:ram, [:mighty], -2, 0),
  deed(:ballet, [:graceful], -2, 1),
  deed(:speech, [:eloquent], 1, -1),
  deed(:funeral, [:solemn], -1, -1),
  deed(:supper, [:generous], 2, 1),
  deed(:coronation, [:regal], -2, -2),
  deed(:dawn_chorus, [:musical], -2, -1),
  deed(:trial, [:wise], 2, -2),
  deed(:lecture, [:humble], -1, -1),
  deed(:moonrise, [:radiant], -2, 2),
  deed(:statue, [:inspired], 2, 1),
  deed(:concert, [:singer], -3, -1),
  deed(:encore, [:singer], -1, -2),
  deed(:by_request, [:singer], 1, 0),
]

// Any song costs her the cheese too.
const cheese_losers: List<Venture> = [
  :dairy_raid, :duel, :tea_party, :ram, :speech, :supper, :lecture,
]

fn deed_named(venture: Venture) -> Deed {
  deeds.first_where(known => known.venture == venture) else panic("the model lacks a venture")
}

// Gives a rung and a place along it. A rung's qualities are two apart, around its middle.
fn place_of(quality: Quality) -> (Int, Int) {
  for rung, row in ladder {
    if row.find(quality) is some(at) { return (rung, 2 * at + 1 - row.size) }
  }

  panic("the model lacks a quality")
}

fn are_touching(a: Quality, b: Quality) -> Bool {
  a != b and (place_of(a).0 - place_of(b).0).abs() < 2 and (place_of(a).1 - place_of(b).1).abs() < 3
}

fn clash(a: Compliment, b: Compliment) -> Bool {
  opposite_qualities.has((a.quality, b.quality)) or opposite_fibs.has((a.evidence, b.evidence))
}

pub data Model {
  day: Int = 0,
  phase: Phase = :morning,
  said: List<Compliment> = [],
  said_today: Int = 0,
  has_owned_up_today: Bool = false,
  hearts: Int = 0,
  believed: List<Quality> = [],
  suspicion: Int = 0,
  done: List<Deed> = [],
  days_with_cheese: Set<Int> = Set(),
  held: List<Int> = [],
  is_found_out: Bool = false,
  heartbreak: Int = 0,
}

fn Model.has_tried(self, quality: Quality) -> Bool { @done.any(past => past.needs.has(quality)) }

fn Model.triumphs(self) -> List<Deed> {
  @done.filter(past => past.for_her > 0 and (past.trick == :honest or not @is_found_out))
}

fn Model.has_proved(self, quality: Quality) -> Bool {
  @triumphs().any(past => past.needs.has(quality))
}

pub fn Model.has_sung_well(self) -> Bool {
  @done.any(past => past.venture == :comic_song and past.trick != :spoiled)
}

pub fn Model.allows(self, move: Move) -> Bool {
  match move {
    :flatter(compliment) => @will_hear(compliment)
    :own_up(quality) => @is_attending() and @would_give_up(quality)
    :end_morning => @phase == :morning
    :let_her_go => @phase == :morning or @phase == :noon
    :meddle(target) => @phase == :noon
      and @suspicion < 2
      and not @is_found_out
      and @plans().any(idea => idea.venture == target and (idea.for_her > 0 or @held.size > 0))
    :sleep => @phase == :afternoon
  }
}

fn Model.is_attending(self) -> Bool {
  if @phase != :morning or @said_today == 3 or @days_with_cheese.has(@day) { return false }
  not @believed.has(:singer) or @has_tried(:singer)
}

fn Model.would_give_up(self, quality: Quality) -> Bool {
  if @has_owned_up_today or quality == :singer or @mark(quality) != "believed" { return false }
  not @believed.has(:singer) or @believed.count(left => left != :singer and left != quality) >= 7
}

fn Model.will_hear(self, compliment: Compliment) -> Bool {
  if not @is_attending() { return false }
  :feat(cited) = compliment.evidence else return true
  @citable().has(cited)
}

pub fn Model.citable(self) -> List<Venture> {
  @triumphs()
    .filter(past => past.venture != :by_request and past.venture != :encore)
    .map(past => past.venture)
}

// This is the credit, less the stretch.
pub fn Model.margin(self, compliment: Compliment) -> Int {
  (rung, along) = place_of(compliment.quality)
  var distances = List<Int>(), neighbors = 0
  for known in ladder[0] + @believed {
    (known_rung, known_along) = place_of(known)
    sideways = (along - known_along).abs()
    distances.push((heights[rung] - heights[known_rung]).abs() + sideways)
    if are_touching(known, compliment.quality) { neighbors += 1 }
  }

  theme = theme_of(compliment.quality)
  is_stale = @said.any(earlier => earlier.evidence == compliment.evidence)
  evidence = match compliment.evidence {
    :fib(_) => if is_stale { 0 } else { 2 }
    :sight(seen) if seen == theme => 1
    :feat(cited)
      if deed_named(cited).needs.last().map(top => theme_of(top)) == theme => if is_stale {
        1
      } else {
        2
      }
    else => -1
  }

  stretch = distances.min() else panic("she always knows something")
  neighbors + credit_and_hearts(compliment.comparison, theme).0 + evidence - @suspicion - stretch
}

fn Model.is_early_song(self, quality: Quality) -> Bool {
  quality == :singer and @believed.count(belief => belief != :singer) < 7
}

// Gives the opposite of this quality, if the fox has praised that.
pub fn Model.praised_against(self, quality: Quality) -> Quality? {
  @said.map(earlier => earlier.quality).first_where(praised => {
    opposite_qualities.has((praised, quality)) or opposite_qualities.has((quality, praised))
  })
}

pub fn Model.mark(self, quality: Quality) -> Str {
  if ladder[0].has(quality) or @has_proved(quality) { return "seen proved" }
  if @believed.has(quality) { return "believed" }
  if @praised_against(quality) is not none { return "ruled out" }
  if @is_early_song(quality) { return "out of reach" }
  is_near = (ladder[0] + @believed).any(known => are_touching(known, quality))
  if is_near { "one step away" } else { "out of reach" }
}

pub fn Model.feathers(self, compliment: Compliment) -> Feathers {
  if @praised_against(compliment.quality) is not none { return :bristling }
  if @is_early_song(compliment.quality) or @margin(compliment) < -1 { return :bristling }
  if @margin(compliment) > 0 { :fluffed } else { :wavering }
}

pub fn Model.verdict(self, compliment: Compliment) -> Verdict {
  for earlier in @said {
    if clash(earlier, compliment) or clash(compliment, earlier) { return :contradicts(earlier) }
  }

  if @is_early_song(compliment.quality) { return :too_soon }
  if @margin(compliment) < 0 { return :too_far }
  if (ladder[0] + @believed).has(compliment.quality) { :reassured } else { :persuaded }
}

pub fn Model.play(edit self, move: Move) {
  if not @allows(move) { return }
  match move {
    :flatter(compliment) => @listen(compliment)
    :own_up(quality) => {
      @believed.retain(belief => belief != quality)
      @suspicion -= 2
      @said_today += 1
      @has_owned_up_today = true
    }
    :end_morning => @phase = if @plans().is_empty() { :afternoon } else { :noon }
    :let_her_go => @spend_afternoon(none)
    :meddle(target) => @spend_afternoon(target)
    :sleep if @day == 6 => @phase = :over
    :sleep => {
      @day += 1
      @phase = :morning
      @said_today = 0
      @has_owned_up_today = false
      @hearts = 0
      @suspicion -= 1
    }
  }

  @suspicion = @suspicion.clamp(0, 3)
}

fn Model.listen(edit self, compliment: Compliment) {
  match @verdict(compliment) {
    :persuaded => {
      @believed.push(compliment.quality)
      @hearts += credit_and_hearts(compliment.comparison, theme_of(compliment.quality)).1
    }
    :reassured => {
      @hearts += 1
      @suspicion -= 1
    }
    :too_far | :too_soon => @suspicion += 1
    :contradicts(_) => {
      @suspicion += 2
      denied = @said.filter(earlier => clash(earlier, compliment) or clash(compliment, earlier))
      lost = denied.map(earlier => earlier.quality).filter(quality => not @has_proved(quality))
      if not @believed.has(:singer) { @believed.retain(belief => not lost.has(belief)) }
    }
  }

  @said.push(compliment)
  @said_today += 1
  if @hearts >= grips[@day] { @win_the_cheese() }
}

fn Model.win_the_cheese(edit self) {
  if not @days_with_cheese.has(@day) { @held.push(@day) }
  @days_with_cheese.add(@day)
}

pub fn Model.plans(self) -> List<Deed> {
  var planned = List<Deed>()
  for row in ladder {
    for belief in row {
      if not @believed.has(belief) or @has_tried(belief) { continue }
      if planned.any(idea => idea.needs.has(belief)) { continue }
      open =
        deeds.filter(idea => idea.needs.has(belief) and idea.needs.all(need => @believed.has(need)))
      planned.push(open[0])
    }
  }

  if @believed.has(:singer) and not planned.any(idea => idea.needs.has(:singer)) {
    planned.push(deed_named(if @has_sung_well() { :by_request } else { :encore }))
  }

  planned
}

fn Model.spend_afternoon(edit self, target: Venture?) {
  @phase = :afternoon
  planned = @plans()

  // The accomplice is paid before anything is won.
  if planned.any(idea => idea.venture == target and idea.for_her < 0) { _ = @held.pop() }
  for idea in planned {
    if idea.venture != target {
      if idea.needs.has(:singer) or cheese_losers.has(idea.venture) { @win_the_cheese() }
      @done.push(idea)
    } else if idea.for_her < 0 {
      @done.push(Deed { ..idea, for_her: 2, for_him: -1, trick: :rigged })
    } else {
      @win_the_cheese()
      @suspicion += 2
      @done.push(Deed { ..idea, for_her: -2, for_him: 1, trick: :spoiled })
    }
  }

  rigged = @done.filter(past => past.trick == :rigged)
  today = @done[@done.size - planned.size..]
  has_song_failed = today.any(past => past.needs.has(:singer) and past.for_her < 0)
  if has_song_failed and rigged.any(past => past.needs.has(:singer)) and not @is_found_out {
    @is_found_out = true
    @suspicion = 3
    @heartbreak = 3 * rigged.size
  }
}

pub fn Model.tally(self) -> Tally {
  Tally {
    cheeses: @held.size,
    happiness: @done.sum(past => past.for_her) - @heartbreak,
    peace: @done.sum(past => past.for_him),
  }
}

// This follows the hints in the book of morals.
pub fn Model.ending(self) -> Ending {
  total = @tally()
  if @is_found_out { return :found_out }
  if @has_tried(:singer) {
    if not @done.any(past => past.needs.has(:singer) and past.trick != :rigged) {
      return :hired_nightingale
    }

    if total.happiness > 0 {
      return if @has_sung_well() { :duet } else { :unsinkable }
    }

    return if total.peace < 0 { :captive_audience } else { :aesop }
  }

  if total.happiness > 0 {
    return if total.cheeses < 5 { :accidental_friend } else { :fair_trade }
  }

  if total.cheeses < 5 { :sour_grapes } else { :cheesemonger }
}
