// Decides what the picture shows: where she is, how she and the fox look, and who else is there.
// scene.stet draws it.
import ./attempts { Attempt }
import ./chapters { Chapter }
import ./crow { Feathers }
import ./crow_picture { Mood }
import ./fox_picture { Work }
import ./scoring { Tally }
import ./ventures { Venture }

// `x` and `y` are where her feet go, `size` is her scale there, and `zoom` is the camera's. `seats`
// is where an audience sits.
pub table Place | x: F64 | y: F64 | size: F64 | zoom: F64 | seats: (Int, Int) | described: Str {
  oak           | 280.0  | 213.0  | 1.1       | 1.0       | (392, 386)        | "in the oak"
  stump         | 310.0  | 361.0  | 0.62      | 1.6       | (392, 386)        | "on the stump"
  field         | 680.0  | 312.0  | 0.4       | 1.9       | (820, 330)        | "in the field"
  farm          | 770.0  | 290.0  | 0.4       | 1.9       | (820, 330)        | "at the farm"
  bank          | 742.0  | 372.0  | 0.52      | 1.9       | (846, 346)        | "beside the pond"
  pond          | 800.0  | 402.0  | 0.52      | 1.9       | (846, 346)        | "in the pond"
  sky           | 640.0  | 170.0  | 0.7       | 1.0       | (392, 386)        | "in the sky"
}

// The camera is a shift and a scale. It centers on the place, but never looks past the picture's
// edge.
pub fn Place.camera(self) -> (F64, F64) {
  x = (480.0 - (@x + 50.0) * @zoom).clamp(960.0 * (1.0 - @zoom), 0.0)
  y = (270.0 - @y * @zoom).clamp(440.0 * (1.0 - @zoom), 0.0)
  (x, y)
}

// Glowworms shine in a sky that's as dark as a moonless one.
pub type Light = daylight | moonless | glowworms

// How the notes that leave her own beak sound.
pub type Voice = sweet | sour

// Each act draws a fresh audience, which `act` tells from the last.
pub data Onlookers { act: Text, is_delighted: Bool }

// Unless a moment says otherwise, she sits calmly in the oak.
pub data Stage {
  place: Place = :oak,
  mood: Mood = :calm,
  voice: Voice? = none,
  light: Light = :daylight,
  is_fox_abashed: Bool = false,
  work: Work? = none,
  onlookers: Onlookers? = none,
  is_nightingale_exposed: Bool = false,
}

pub fn Stage.caption(self) -> Text {
  "The crow is {@place.described}, {@mood.described}." + match @work {
    some(job) => " {job.described}"
    none if @is_nightingale_exposed => " She has found your nightingale."
    none => ""
  }
}

pub fn for_morning(today: Chapter, feathers: Feathers?) -> Stage {
  Stage { mood: morning_mood(today, feathers), is_fox_abashed: was_rebuffed(today) }
}

pub fn for_venture(attempt: Attempt) -> Stage {
  Stage {
    place: place_of(attempt.venture),
    mood: mood_during(attempt),
    voice: voice_during(attempt),
    light: light_during(attempt),
    is_fox_abashed: attempt.peace() < 0,
    work: work_during(attempt),
    onlookers: Onlookers { act: attempt.venture.name, is_delighted: attempt.is_triumph() },
  }
}

pub const for_discovery = Stage {
  place: :stump,
  mood: :bristling,
  is_fox_abashed: true,
  onlookers: Onlookers { act: "discovery", is_delighted: false },
  is_nightingale_exposed: true,
}

pub fn for_ending(tally: Tally, is_found_out: Bool) -> Stage {
  if is_found_out { return Stage { mood: :bristling, is_fox_abashed: true } }
  mood: Mood = match tally.happiness {
    1.. => :pleased
    0 => :calm
    else => :crestfallen
  }

  Stage { mood, is_fox_abashed: tally.peace < 0 }
}

table place_of(venture: Venture) -> Place {
  :parade or :borrowed_plumes or :pitcher or :tea_party => :bank
  :ballet            => :pond
  :inspection or :hounds_tail or :dairy_raid or :fox_proofing => :farm
  :ram or :war       => :field
  :duel or :moonrise => :sky
  else               => :stump
}

fn light_during(attempt: Attempt) -> Light {
  if attempt.venture != :moonrise { return :daylight }
  if attempt.is_rigged() { :glowworms } else { :moonless }
}

fn voice_during(attempt: Attempt) -> Voice? {
  if not attempt.venture.is_song() or attempt.is_rigged() { return none }
  if attempt.is_triumph() { :sweet } else { :sour }
}

fn work_during(attempt: Attempt) -> Work? {
  match attempt.accomplice() {
    some(:stoat) => :hoisting
    some(:nightingale) => :conducting
    none => if attempt.is_spoiled() { :tripping } else { none }
  }
}

// Even in a rigged song her beak stays shut, which is how she keeps the cheese.
fn mood_during(attempt: Attempt) -> Mood {
  if attempt.is_meddled {
    return if attempt.is_rigged() { :pleased } else { :aghast }
  }

  venture = attempt.venture
  if venture.beliefs.has(:singer) or venture is :speech | :crying_the_news | :jokes | :impressions {
    return :crying_out
  }

  if venture.is_triumph() { :pleased } else { :crestfallen }
}

fn morning_mood(today: Chapter, feathers: Feathers?) -> Mood {
  if today.is_cheese_dropped() { return :crying_out }
  match feathers {
    :fluffed => :pleased
    :wavering => :wavering
    :bristling => :bristling
    none => match today.remarks.last() {
      none => :calm
      some(:confession(_)) => :crestfallen
      some(:praise(_)) => if was_rebuffed(today) { :bristling } else { :pleased }
    }
  }
}

fn was_rebuffed(today: Chapter) -> Bool {
  some(:praise(latest)) = today.remarks.last() else return false
  not latest.verdict.is_accepted()
}
