// What goes through the crow's head. She can't say it, because of the cheese.
import ./attempts { Attempt }
import ./chapters { Praise }
import ./compliments { Compliment }
import ./crow { Feathers, Verdict, Weighing }
import ./qualities { Quality }
import ./tales
import ./week { Week }
import ./words

pub table described(feathers: Feathers) -> Str {
  :fluffed   => "Her feathers fluff up. She would love that to be true."
  :wavering  => "She tilts her head. It could go either way."
  :bristling => "Her hackles rise. She won't swallow that."
}

pub fn on_waking(story: Week) -> Text {
  cheese = story.today.day.cheese
  yesterday = story.past.last()?.attempts else []
  if story.past.last()?.is_found_out == true {
    return "A nightingale. In a bush. And he sat there and let me take a bow."
  }

  if story.crow.has_found_out {
    return "I do all my own singing now. The fox shall hear every note."
  }

  if yesterday.first_where(attempt => attempt.is_meddled) is some(meddled) {
    return on_meddling(meddled)
  }

  if story.crow.suspicion > 0 {
    return "I have been going over what that fox said. He shan't have this {cheese}."
  }

  if story.crow.beliefs.has(:singer) {
    return "I must rest my voice. Holding {cheese} is very good for it."
  }

  latest = yesterday.last() else return "That fox is looking at my {cheese}."
  name = words.name_of(latest.venture.summit())
  if latest.is_triumph() {
    "He was right, I am {name}. I wonder what else he has noticed."
  } else {
    "They don't understand what it is to be {name}. Only the fox does."
  }
}

fn on_meddling(attempt: Attempt) -> Text {
  match attempt.accomplice() {
    some(:stoat) => "I am {words.name_of(attempt.venture.summit())}, and everyone saw it. Even that stoat, who is everywhere lately."
    some(:nightingale) => "What a voice I was in yesterday! And I never felt a thing."
    none => "{tales.tale_of(attempt.venture).title} was going so well. And I am nearly sure that I saw a red tail."
  }
}

pub fn thought_on(praise: Praise, is_found_out: Bool) -> Text {
  name = words.name_of(praise.compliment.quality)
  footing = words.name_of(praise.weighing.footing)
  match praise.verdict {
    :persuaded => "Well, I am {footing}. {on_believing(praise.compliment.quality)}"
    :reassured if is_found_out =>
      "I know that I am {name}. So he can tell the truth, when he tries."
    :reassured => "I know that I am {name}. At least he is honest."
    :too_far if praise.weighing.stretch == 0 => "I am {name}, but that is no way to prove it."
    :too_far => "I am {footing}, I grant him. But {name}? What is he after?"
    :too_soon => "A singer? Me? I should have to be a good many other things first."
    :contradicts(earlier) => objection(praise.compliment, earlier)
  }
}

fn objection(latest: Compliment, earlier: Compliment) -> Text {
  if latest.praises_opposite_of(earlier) {
    "First I was {words.name_of(earlier.quality)}, and now I am {words.name_of(latest.quality)}. Which is it, fox?"
  } else {
    "But he told me, “{words.testimony_of(earlier.evidence)}” Which is it, fox?"
  }
}

table on_believing(quality: Quality) -> Str {
  :inky or :loud or :sharp_eyed or :hardy => ""
  :glossy                                 => "And glossy is only a matter of standing in the light."
  :well_spoken                            => "And a well-spoken bird is one whom nobody asks to repeat it."
  :careful                                => "And careful, too. I have never once been eaten."
  :daring                                 => "And daring! I had been calling it hungry."
  :dainty                                 => "And dainty. It must be the twigs that are badly made."
  :merry                                  => "And merry. So that is what that noise is."
  :clever                                 => "And clever. How clever of him to notice."
  :mighty                                 => "And mighty. This is a very large cheese, after all."
  :graceful                               => "And graceful. I had wondered why they stare when I land."
  :eloquent                               => "And eloquent. I could say a great deal about that."
  :solemn                                 => "And solemn. Why else would I always wear black?"
  :generous                               => "And generous. I have been letting him look at the cheese."
  :regal                                  => "And regal. We had suspected as much."
  :musical                                => "And musical. The other birds must be out of tune."
  :wise                                   => "And wise. Far too wise to be flattered."
  :humble                                 => "And humble. Magnificently humble."
  :radiant                                => "And radiant. That is why they all look away."
  :inspired                               => "And inspired. I feel something coming on."
  :singer                                 => "And I can sing. I can SING! They must all be told."
}

pub const heading_for_confession = "You own up"

pub fn on_confession(quality: Quality) -> Text {
  "Not {words.name_of(quality)}. {on_letting_go(quality)}"
}

// She never hears a confession about the bottom rung or the top one.
table on_letting_go(quality: Quality) -> Str {
  :inky or :loud or :sharp_eyed or :hardy or :singer => ""
  :glossy      => "Then I can come in out of the rain."
  :well_spoken => "So that is why they say pardon."
  :careful     => "Then I have been very lucky."
  :daring      => "It was only hunger, after all."
  :dainty      => "I owe the twigs an apology."
  :merry       => "Then what is that noise?"
  :clever      => "I should have worked that out."
  :mighty      => "It is rather a small cheese."
  :graceful    => "Then why do they stare? Oh."
  :eloquent    => "I don't know what to say."
  :solemn      => "Black just happens to suit me."
  :generous    => "Good. He may stop looking."
  :regal       => "We are, I am, a little relieved."
  :musical     => "The others were in tune, then."
  :wise        => "A wise bird would have known."
  :humble      => "And I was so proud of it."
  :radiant     => "It must have been the moon."
  :inspired    => "It may have been the cheese."
}

pub table heading_for(verdict: Verdict) -> Str {
  :persuaded      => "She believes it"
  :reassured      => "She is reassured"
  :too_far        => "Too far"
  :too_soon       => "Too soon"
  :contradicts(_) => "A contradiction"
}

// Shows how she reached her verdict, so that the fox can do better next time.
pub fn reckoning(praise: Praise) -> Text {
  match praise.verdict {
    :too_soon => "She has to believe {crow.beliefs_before_song} smaller things first."
    :contradicts(_) if praise.shaken.is_empty() =>
      "It shakes none of her beliefs, but she won't forget it."
    :contradicts(_) => beliefs_lost(praise.shaken)
    else => arithmetic(praise.weighing)
  }
}

pub fn beliefs_lost(lost: [Quality]) -> Text {
  "She no longer believes that she is {words.listed(lost)}."
}

fn arithmetic(weighing: Weighing) -> Text {
  var parts: List<Text> = [
    "neighbors {words.signed(weighing.support)}",
    "comparison {words.signed(weighing.comparison)}",
    "evidence {words.signed(weighing.evidence)}",
  ]
  if weighing.suspicion > 0 { parts.push("suspicion {words.signed(-weighing.suspicion)}") }
  credit = "{weighing.credit()}".replace("-", "−")
  "The stretch was {weighing.stretch} and your credit was {credit}: {parts.join(", ")}."
}
