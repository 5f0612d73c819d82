// The record of one day: what the fox said, what she attempted, and what became of the cheese.
import ./attempts { Attempt }
import ./compliments { Comparison, Compliment }
import ./crow { Verdict, Weighing }
import ./days { Day }
import ./qualities { Quality }

// A compliment and what came of it. `shaken` has the beliefs that it cost her.
pub data Praise {
  compliment: Compliment,
  weighing: Weighing,
  verdict: Verdict,
  shaken: List<Quality>,
}

// What a compliment is worth if she accepts it. There's little thrill in what she already knew.
pub fn pleasure_from(quality: Quality, comparison: Comparison, is_news: Bool) -> Int {
  if is_news { comparison.effect_on(quality).thrill } else { 1 }
}

pub fn Praise.pleasure(self) -> Int {
  if not @verdict.is_accepted() { return 0 }
  pleasure_from(@compliment.quality, @compliment.comparison, @verdict == :persuaded)
}

// Each of these uses up one of the morning's compliments.
pub type Remark = praise(Praise) | confession(Quality)

pub fn praise_in(remarks: [Remark]) -> List<Praise> {
  remarks.filter_map(remark => if remark is :praise(praise) { some(praise) } else { none })
}

// `spent` is the day whose cheese paid for rigging one of the attempts. `is_found_out` is true
// of just the day on which she finds the fox out.
pub data Chapter {
  day: Day,
  remarks: List<Remark> = [],
  attempts: List<Attempt> = [],
  spent: Day? = none,
  is_found_out: Bool = false,
}

pub fn Chapter.pleasure(self) -> Int { praise_in(@remarks).sum(praise => praise.pleasure()) }

pub fn Chapter.has_confession(self) -> Bool { @remarks.any(remark => remark is :confession(_)) }

pub fn Chapter.is_cheese_dropped(self) -> Bool { @pleasure() >= @day.grip }

// If flattery didn't loosen the cheese, this is the venture that did.
pub fn Chapter.cheese_attempt(self) -> Attempt? {
  if @is_cheese_dropped() { return none }
  @attempts.first_where(attempt => attempt.yields_cheese())
}

pub fn Chapter.is_cheese_won(self) -> Bool { @is_cheese_dropped() or @cheese_attempt() is not none }

pub fn is_found_out(chapters: [Chapter]) -> Bool { chapters.any(chapter => chapter.is_found_out) }
