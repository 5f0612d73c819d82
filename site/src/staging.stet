// Where in the wood each venture happens, and how the crow looks in the middle of it.
import ./attempts { Attempt }
import ./crow { Feathers }
import ./crow_picture { Mood }
import ./fox_picture { Work }
import ./ventures { Venture }
import ./week { Chapter }

// `x` and `y` are where her feet go, `size` is her scale there, and `zoom` is the camera's.
pub table Place | x: F64 | y: F64 | size: F64 | zoom: F64 | described: Str {
  oak           | 280.0  | 213.0  | 1.1       | 1.0       | "in the oak"
  stump         | 310.0  | 361.0  | 0.62      | 1.6       | "on the stump"
  field         | 680.0  | 312.0  | 0.4       | 1.9       | "in the field"
  farm          | 770.0  | 290.0  | 0.4       | 1.9       | "at the farm"
  bank          | 742.0  | 372.0  | 0.52      | 1.9       | "beside the pond"
  pond          | 800.0  | 402.0  | 0.52      | 1.9       | "in the pond"
  sky           | 640.0  | 170.0  | 0.7       | 1.0       | "in the sky"
}

pub table place_of(venture: Venture) -> Place {
  :parade or :borrowed_plumes or :pitcher or :tea_party => :bank
  :ballet            => :pond
  :inspection or :hounds_tail or :dairy_raid or :fox_proofing => :farm
  :ram or :war       => :field
  :duel or :moonrise => :sky
  else               => :stump
}

// The camera is a shift and a scale. It centers on the place, but never looks past the picture's
// edge.
pub fn Place.camera(self) -> (F64, F64) {
  x = (480.0 - (@x + 50.0) * @zoom).clamp(960.0 * (1.0 - @zoom), 0.0)
  y = (270.0 - @y * @zoom).clamp(440.0 * (1.0 - @zoom), 0.0)
  (x, y)
}

pub fn work_during(attempt: Attempt) -> Work? {
  if not attempt.is_meddled { return none }
  if attempt.is_spoiled() { return :tripping }
  if attempt.venture.is_song() { :conducting } else { :hoisting }
}

// Even in a rigged song her beak stays shut, which is how she keeps the cheese.
pub fn mood_during(attempt: Attempt) -> Mood {
  if attempt.is_meddled {
    return if attempt.is_rigged() { :pleased } else { :aghast }
  }

  venture = attempt.venture
  if venture.beliefs.has(:singer) or venture is :speech | :crying_the_news | :jokes | :impressions {
    return :crying_out
  }

  if venture.is_triumph() { :pleased } else { :crestfallen }
}

pub fn morning_mood(today: Chapter, feathers: Feathers?) -> Mood {
  if today.is_cheese_dropped() { return :crying_out }
  match feathers {
    :fluffed => :pleased
    :wavering => :wavering
    :bristling => :bristling
    none => match today.remarks.last() {
      none => :calm
      some(:confession(_)) => :crestfallen
      some(:praise(_)) => if was_rebuffed(today) { :bristling } else { :pleased }
    }
  }
}

pub fn was_rebuffed(today: Chapter) -> Bool {
  some(:praise(latest)) = today.remarks.last() else return false
  not latest.verdict.is_accepted()
}
