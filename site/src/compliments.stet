// What a compliment is made of, what each part is worth, and which compliments can't both be true.
import json { Json }
import ./qualities { Quality, Theme, opposite_of }
import ./ventures { Venture }

pub data Compliment { quality: Quality, comparison: Comparison, evidence: Evidence }

// A comparison says that she outdoes another bird. Four of them are famous for one thing only.
pub table Comparison | famous_for: Theme? {
  hen                | none
  magpie             | none
  peacock            | :looks
  nightingale        | :voice
  owl                | :wits
  eagle              | :spirit
  phoenix            | none
}

// A sight is something that the fox really saw or heard her do, and a feat is one of her triumphs.
pub type Evidence = sight(Theme) | feat(Venture) | fib(Fib)

pub type Fib =
  | everyone_says_so
  | only_i_notice
  | knew_your_mother
  | never_met_a_crow
  | loathe_cheese
  | adore_cheese

pub Compliment is Json
pub Comparison is Json
pub Evidence is Json
pub Fib is Json

// The more thrilling a comparison is, the harder it is to believe.
pub data Effect { credit: Int, thrill: Int }

pub fn Comparison.effect_on(self, quality: Quality) -> Effect {
  match self {
    :hen => Effect { credit: 1, thrill: 1 }
    :magpie => Effect { credit: 0, thrill: 2 }
    :phoenix => Effect { credit: -3, thrill: 5 }
    _ if @famous_for == quality.theme => Effect { credit: -1, thrill: 3 }

    // It's faint praise to be wiser than a peacock.
    else => Effect { credit: 0, thrill: 1 }
  }
}

// A fib suits any quality, but works only once. The truth has to be to the point.
pub fn Evidence.credit_for(self, quality: Quality, is_fresh: Bool) -> Int {
  match self {
    :sight(theme) => if theme == quality.theme { 1 } else { -1 }
    :feat(venture) if venture.summit().theme != quality.theme => -1
    :feat(_) => if is_fresh { 2 } else { 1 }
    :fib(_) => if is_fresh { 2 } else { 0 }
  }
}

pub table denial_of(fib: Fib) -> Fib {
  :everyone_says_so => :only_i_notice
  :only_i_notice    => :everyone_says_so
  :knew_your_mother => :never_met_a_crow
  :never_met_a_crow => :knew_your_mother
  :loathe_cheese    => :adore_cheese
  :adore_cheese     => :loathe_cheese
}

pub fn Compliment.praises_opposite_of(self, other: Compliment) -> Bool {
  opposite_of(@quality) == other.quality
}

pub fn Compliment.denies_evidence_of(self, other: Compliment) -> Bool {
  match (@evidence, other.evidence) {
    (:fib(mine), :fib(theirs)) => denial_of(mine) == theirs
    else => false
  }
}

pub fn Compliment.contradicts(self, other: Compliment) -> Bool {
  claim result == (says_yes_and_no(self, other) or says_yes_and_no(other, self))

  @praises_opposite_of(other) or @denies_evidence_of(other)
}

// These are all the direct contradictions, listed apart from the tables that the code uses.
spec fn says_yes_and_no(a: Compliment, b: Compliment) -> Bool {
  (a.quality == :careful and b.quality == :daring)
    or (a.quality == :dainty and b.quality == :mighty)
    or (a.quality == :merry and b.quality == :solemn)
    or (a.quality == :regal and b.quality == :humble)
    or (a.evidence == :fib(:everyone_says_so) and b.evidence == :fib(:only_i_notice))
    or (a.evidence == :fib(:knew_your_mother) and b.evidence == :fib(:never_met_a_crow))
    or (a.evidence == :fib(:loathe_cheese) and b.evidence == :fib(:adore_cheese))
}
