// A venture as it turned out. The fox can rig a fiasco into a triumph, or spoil a triumph.
import ./qualities { Quality }
import ./ventures { Venture }

// These take the place of a venture's own happiness and peace.
pub const happiness_from_rigging = 2
pub const peace_from_rigging = -1
pub const happiness_from_spoiling = -2
pub const peace_from_spoiling = 1

// If she finds the fox out, her happiness falls by this for each venture that he rigged.
pub const heartbreak_per_rigging = 3

pub data Attempt { venture: Venture, is_meddled: Bool = false }

pub fn Attempt.is_rigged(self) -> Bool { @is_meddled and not @venture.is_triumph() }
pub fn Attempt.is_spoiled(self) -> Bool { @is_meddled and @venture.is_triumph() }

pub type Accomplice = stoat | nightingale

// A nightingale helps the fox to rig a song, and a stoat to rig anything else.
pub fn Attempt.accomplice(self) -> Accomplice? {
  if not @is_rigged() { return none }
  if @venture.is_song() { :nightingale } else { :stoat }
}

pub fn Attempt.happiness(self) -> Int {
  if @is_rigged() { return happiness_from_rigging }
  if @is_spoiled() { happiness_from_spoiling } else { @venture.happiness }
}

pub fn Attempt.peace(self) -> Int {
  if @is_rigged() { return peace_from_rigging }
  if @is_spoiled() { peace_from_spoiling } else { @venture.peace }
}

// She cries out at a spoiled venture, and never has to at a rigged one.
pub fn Attempt.yields_cheese(self) -> Bool {
  if @is_meddled { @is_spoiled() } else { @venture.yields_cheese }
}

pub fn Attempt.is_triumph(self) -> Bool { @happiness() > 0 }

// Once she has found the fox out, only an honest triumph counts for anything.
pub fn Attempt.is_proof(self, is_found_out: Bool) -> Bool {
  @is_triumph() and not (is_found_out and @is_meddled)
}

// Meddling turns a venture around at the rates that the guide gives, and watching changes nothing.
claim every venture: Venture {
  watched = Attempt { venture }
  meddled = Attempt { venture, is_meddled: true }
  (watched.happiness(), watched.peace(), watched.yields_cheese())
      == (venture.happiness, venture.peace, venture.yields_cheese)
    and (meddled.happiness(), meddled.peace(), meddled.yields_cheese())
      == if venture.happiness > 0 { (-2, 1, true) } else { (2, -1, false) }
}

pub fn ventures_of(attempts: [Attempt]) -> List<Venture> {
  attempts.map(attempt => attempt.venture)
}

pub fn is_proved_by(attempts: [Attempt], belief: Quality, is_found_out: Bool) -> Bool {
  attempts.any(attempt => attempt.is_proof(is_found_out) and attempt.venture.beliefs.has(belief))
}

// A rigged song may be a triumph, but it isn't her singing.
pub fn has_sung_well(attempts: [Attempt]) -> Bool { attempts.has(Attempt { venture: :comic_song }) }

pub fn has_nightingale(attempts: [Attempt]) -> Bool {
  attempts.any(attempt => attempt.accomplice() == :nightingale)
}

pub fn count_rigged(attempts: [Attempt]) -> Int { attempts.count(attempt => attempt.is_rigged()) }

// What it does to her happiness to find the fox out.
pub fn heartbreak_over(attempts: [Attempt]) -> Int {
  -heartbreak_per_rigging * count_rigged(attempts)
}
