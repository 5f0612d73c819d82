// Short ways to write the compliments that several files of tests pay.
import ./compliments { Comparison, Compliment, Fib }
import ./moves { Move }
import ./qualities { Quality }
import ./ventures { Venture }

// This one is backed by something that the fox really saw.
pub fn plain(quality: Quality, comparison: Comparison = :hen) -> Compliment {
  Compliment { quality, comparison, evidence: :sight(quality.theme) }
}

pub fn fibbing(quality: Quality, fib: Fib, comparison: Comparison = :hen) -> Compliment {
  Compliment { quality, comparison, evidence: :fib(fib) }
}

pub fn citing(quality: Quality, feat: Venture, comparison: Comparison = :hen) -> Compliment {
  Compliment { quality, comparison, evidence: :feat(feat) }
}

pub const watch: List<Move> = [:end_morning, :let_her_go, :sleep]

pub fn meddle_in(target: Venture) -> List<Move> { [:end_morning, :meddle(target), :sleep] }

// Monday's, Tuesday's and Wednesday's compliments, the last of which makes her a singer.
pub const opera_mornings: List<List<Compliment>> = [
  [
    plain(:glossy, comparison: :peacock),
    fibbing(:careful, :never_met_a_crow, comparison: :phoenix),
  ],
  [fibbing(:merry, :only_i_notice, comparison: :magpie), plain(:eloquent), plain(:musical)],
  [
    citing(:radiant, :parade),
    citing(:wise, :inspection, comparison: :phoenix),
    citing(:singer, :speech),
  ],
]

fn paying(compliments: [Compliment]) -> List<Move> {
  compliments.map(compliment => Move.flatter(compliment))
}

// This ends on Wednesday morning, with three cheeses won and The Opera about to be planned.
pub const up_to_the_opera: List<Move> =
  paying(opera_mornings[0]) + watch + paying(opera_mornings[1]) + watch + paying(opera_mornings[2])
