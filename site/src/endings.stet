// How a week is summed up.
import json { Json }
import ./attempts { Attempt }
import ./crow { Crow }
import ./scoring
import ./week { Week }

pub table Ending    | title: Str              | moral: Str                                       | hint: Str {
  duet              | "The Double Act"        | "Tell a friend enough of the truth, and she will make a song of it." | "Let her sing, with jokes in place of music."
  unsinkable        | "The Unsinkable Crow"   | "One bad song need not spoil a good week."       | "Let her sing badly, and be happy anyway."
  aesop             | "Aesop's Version"       | "Do not trust flatterers."                       | "Make her sing, break her heart, and sleep soundly."
  captive_audience  | "The Captive Audience"  | "Mind what you tell a crow. You have to live under the tree." | "Make her sing, and both regret it."
  fair_trade        | "Fair Trade"            | "Kind words are the cheapest way to buy cheese." | "Eat five cheeses and leave her happy, with no song."
  accidental_friend | "The Accidental Friend" | "A flatterer who does you good is only a friend, and is paid like one." | "Leave her happy, with no song, and go a little hungry."
  cheesemonger      | "The Cheesemonger"      | "You need not climb the whole ladder to rob the tree." | "Eat five cheeses, with no song, and never mind her."
  sour_grapes       | "Sour Grapes"           | "It was probably bad cheese anyway."             | "Do nobody any good."
  hired_nightingale | "The Hired Nightingale" | "Behind many a great voice is a small bird, paid in cheese." | "Make her sing, and never let the wood hear her."
  found_out         | "The Fox Found Out"     | "A lie must be fed every day."                   | "Rig one song, and let another fail."
}

pub Ending is Json

// How her singing went. It's `hired` if every song was the nightingale's, and `exposed` if she has
// found the fox out.
pub type Song = unsung | fiasco | triumph | hired | exposed

pub fn song_of(singer: Crow) -> Song {
  if singer.has_found_out { return :exposed }
  if not singer.attempts.any(attempt => attempt.venture.is_song()) { return :unsung }
  if singer.attempts.all(attempt => attempt.is_rigged() or not attempt.venture.is_song()) {
    return :hired
  }

  if attempts.has_sung_well(singer.attempts) { :triumph } else { :fiasco }
}

const cheeses_to_be_fed = 5

pub fn ending_of(story: Week) -> Ending {
  claim never panics

  // The six morals about song go to just those weeks in which she came to believe in it.
  claim if story.phase == :over {
    (result is :duet | :unsinkable | :aesop | :captive_audience | :hired_nightingale | :found_out)
      == story.crow.beliefs.has(:singer)
  }

  // Two of them outrank the rest, and The Double Act takes a ballad that was left alone.
  spec all = story.crow.attempts
  spec is_all_rigged = (any attempt in all { attempt.venture.is_song() })
    and every attempt in all { not attempt.venture.is_song() or attempt.is_rigged() }
  claim (result == :found_out) == story.crow.has_found_out
  claim (result == :hired_nightingale) == (is_all_rigged and not story.crow.has_found_out)
  claim if result == :duet { all.has(Attempt { venture: :comic_song, is_meddled: false }) }

  prove if story.phase == :over and story.crow.beliefs.has(:singer) {
    any venture in attempts.ventures_of(all) { venture.is_song() }
  }

  prove if story.phase == :over and story.crow.beliefs.has(:singer) {
    any attempt in all { attempt.venture.is_song() }
  }

  tally = scoring.tally(story.chapters())
  is_fed = tally.cheeses >= cheeses_to_be_fed
  ending_for(song_of(story.crow), tally.happiness > 0, tally.peace >= 0, is_fed)
}

table ending_for(song: Song, is_she_happy: Bool, is_he_at_peace: Bool, is_he_fed: Bool) -> Ending {
  :exposed | _     | _     | _     => :found_out
  :hired   | _     | _     | _     => :hired_nightingale
  :unsung  | true  | _     | true  => :fair_trade
  :unsung  | true  | _     | false => :accidental_friend
  :unsung  | false | _     | true  => :cheesemonger
  :unsung  | false | _     | false => :sour_grapes
  :triumph | true  | _     | _     => :duet
  :fiasco  | true  | _     | _     => :unsinkable
  _        | false | true  | _     => :aesop
  _        | false | false | _     => :captive_audience
}
