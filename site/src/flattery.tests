// Short ways to write the compliments that several files of tests pay.
import ./compliments { Comparison, Compliment, Fib }
import ./qualities { Quality }

// This one is backed by something that the fox really saw.
pub fn plain(quality: Quality, comparison: Comparison = :hen) -> Compliment {
  Compliment { quality, comparison, evidence: :sight(quality.theme) }
}

pub fn fibbing(quality: Quality, fib: Fib, comparison: Comparison = :hen) -> Compliment {
  Compliment { quality, comparison, evidence: :fib(fib) }
}
