// Short ways to write the compliments that several files of tests pay.
import ./compliments { Comparison, Compliment, Fib }
import ./qualities { Quality }
import ./ventures { Venture }
import ./week { Move }

// This one is backed by something that the fox really saw.
pub fn plain(quality: Quality, comparison: Comparison = :hen) -> Compliment {
  Compliment { quality, comparison, evidence: :sight(quality.theme) }
}

pub fn fibbing(quality: Quality, fib: Fib, comparison: Comparison = :hen) -> Compliment {
  Compliment { quality, comparison, evidence: :fib(fib) }
}

pub fn citing(quality: Quality, feat: Venture, comparison: Comparison = :hen) -> Compliment {
  Compliment { quality, comparison, evidence: :feat(feat) }
}

pub const watch: List<Move> = [:end_morning, :let_her_go, :sleep]

pub fn meddle_in(target: Venture) -> List<Move> { [:end_morning, :meddle(target), :sleep] }

// This ends on Wednesday morning, with three cheeses won and The Opera about to be planned.
pub const up_to_the_opera: List<Move> = [
  :flatter(plain(:glossy, comparison: :peacock)),
  :flatter(fibbing(:careful, :never_met_a_crow, comparison: :phoenix)),
  :end_morning,
  :let_her_go,
  :sleep,
  :flatter(fibbing(:merry, :only_i_notice, comparison: :magpie)),
  :flatter(plain(:eloquent)),
  :flatter(plain(:musical)),
  :end_morning,
  :let_her_go,
  :sleep,
  :flatter(citing(:radiant, :parade)),
  :flatter(citing(:wise, :inspection, comparison: :phoenix)),
  :flatter(citing(:singer, :speech)),
]
