// The wording of the fox's compliments.
import icons
import ./compliments { Comparison, Compliment, Evidence }
import ./qualities { Quality, Theme }
import ./tales { tale_of }

pub fn name_of(quality: Quality) -> Text {
  match quality {
    :sharp_eyed => "sharp-eyed"
    :well_spoken => "well-spoken"
    :singer => "a singer"
    else => quality.name
  }
}

pub table icon_for(theme: Theme) -> icons.Drawing {
  :looks  => icons.feather
  :voice  => icons.music
  :wits   => icons.lightbulb
  :spirit => icons.shield
}

pub fn comparative_of(quality: Quality) -> Text {
  match quality {
    :inky => "inkier"
    :loud => "louder"
    :sharp_eyed => "sharper-eyed"
    :hardy => "hardier"
    :glossy => "glossier"
    :well_spoken => "better spoken"
    :dainty => "daintier"
    :merry => "merrier"
    :clever => "cleverer"
    :mighty => "mightier"
    :wise => "wiser"
    :humble => "humbler"
    :singer => "a finer singer"
    else => "more {quality.name}"
  }
}

// The fox's private opinion, which hints at how her venture will go.
pub table aside_on(quality: Quality) -> Str {
  :inky or :loud or :sharp_eyed or :hardy => "She knows that already, but an old truth calms her."
  :glossy                                 => "She does shine, after rain."
  :well_spoken                            => "You can hear every consonant, at half a mile."
  :careful                                => "She looks twice at a worm."
  :daring                                 => "You once saw her rob a cat."
  :dainty                                 => "She has feet like a garden rake."
  :merry                                  => "She really is funny, mostly at your expense."
  :clever                                 => "She gets a cheese every day. You don't."
  :mighty                                 => "She weighs about as much as a turnip."
  :graceful                               => "She lands like a dropped umbrella."
  :eloquent                               => "She once talked a toad out of his hole."
  :solemn                                 => "She only dresses for it."
  :generous                               => "She leaves the rinds out for the mice."
  :regal                                  => "She was hatched behind the midden."
  :musical                                => "She couldn't carry a tune in a bucket."
  :wise                                   => "About everyone but herself, she is."
  :humble                                 => "Not after this week."
  :radiant                                => "She is the darkest thing in the wood."
  :inspired                               => "There is something in the way she arranges spoons."
  :singer                                 => "Like a gate. Though a funny song, with real feeling, needs no music."
}

pub fn rival_in(comparison: Comparison) -> Text {
  match comparison {
    :hen => "the farmer's hen"
    :magpie => "your cousin the magpie"
    :phoenix => "the phoenix herself"
    else => "the {comparison.name}"
  }
}

pub fn label_of(evidence: Evidence) -> Text {
  match evidence {
    :sight(:looks) => "Sun on her wing"
    :sight(:voice) => "Her morning call"
    :sight(:wits) => "The dairy latch"
    :sight(:spirit) => "Last winter"
    :feat(venture) => tale_of(venture).title
    :fib(:everyone_says_so) => "They all admire you"
    :fib(:only_i_notice) => "Only I admire you"
    :fib(:knew_your_mother) => "I knew your mother"
    :fib(:never_met_a_crow) => "You're my first crow"
    :fib(:loathe_cheese) => "I loathe cheese"
    :fib(:adore_cheese) => "I adore cheese"
  }
}

pub fn testimony_of(evidence: Evidence) -> Text {
  match evidence {
    :sight(:looks) => "I have seen the sun on your wing."
    :sight(:voice) => "I have heard you from three fields away."
    :sight(:wits) => "I watched you lift the dairy latch."
    :sight(:spirit) => "I saw you sit out the great frost."
    :feat(venture) => "I need only mention {tale_of(venture).title.replace("The ", "the ")}."
    :fib(:everyone_says_so) => "The whole wood admires you."
    :fib(:only_i_notice) => "Nobody in this wood admires you but me."
    :fib(:knew_your_mother) => "I knew your mother, and she was just the same."
    :fib(:never_met_a_crow) => "I never met a crow before, so I am quite impartial."
    :fib(:loathe_cheese) => "I loathe cheese, so why would I lie?"
    :fib(:adore_cheese) => "I adore cheese, and I had not even noticed yours."
  }
}

pub fn spoken(compliment: Compliment) -> Text {
  "“Madam, you are {comparative_of(compliment.quality)} than {rival_in(compliment.comparison)}. "
    + "{testimony_of(compliment.evidence)}”"
}

pub fn confessed(quality: Quality) -> Text {
  "“Madam, I flattered you. You are not {name_of(quality)}.”"
}

pub fn listed(several: [Quality]) -> Text {
  names = several.map(quality => name_of(quality))
  if names.size < 2 { return names.join("") }
  "{names[..names.size - 1].join(", ")} and {names[names.size - 1]}"
}

pub fn signed(number: Int) -> Text {
  if number > 0 { "+{number}" } else if number < 0 { "−{-number}" } else { "0" }
}
