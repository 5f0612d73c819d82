// The crow's mind: what she believes, and what is always true of her. Its parts have the rest.
import ./attempts { Attempt, ventures_of }
import ./compliments { Compliment, Evidence }
import ./qualities { Quality, opposite_of }
import ./ventures { Venture }

part crow/weighing, crow/hearing, crow/climbing, crow/confessions, crow/outings

pub const beliefs_before_song = 7
pub const most_suspicion = 3
pub const suspicion_from_spoiling = 2
pub const calm_from_owning_up = 2

pub type Suspicion = Int where 0 <= it <= most_suspicion

pub type Crow {
  pub readonly beliefs: Set<Quality> = Set(),
  pub readonly heard: List<Compliment> = [],
  pub readonly attempts: List<Attempt> = [],
  pub readonly suspicion: Suspicion = 0,
  pub readonly has_found_out: Bool = false,
}
  // She never believes that she can sing without believing seven smaller things.
  claim if @beliefs.has(:singer) { @beliefs.size >= 1 + 7 }
  // She believes nothing that the fox didn't tell her, and never a thing and its opposite.
  claim every belief in @beliefs {
    any said in @heard { said.quality == belief }
  }
  claim every a in @beliefs {
    every b in @beliefs { opposite_of(a) != b }
  }
  // What she has proved in public, she believes for as long as the proof stands.
  claim every attempt in @attempts {
    not attempt.is_proof(@has_found_out)
      or every belief in attempt.venture.beliefs { @beliefs.has(belief) }
  }
  // Nor does she get over having sung, however it went.
  claim every attempt in @attempts { not attempt.venture.is_song() or @beliefs.has(:singer) }
  // She never attempts anything twice, unless it's an encore.
  claim every later in 0..@attempts.size {
    @attempts[later].venture is :encore | :by_request
      or every sooner in 0..later { @attempts[sooner].venture != @attempts[later].venture }
  }
  // She never accuses a fox who has rigged no song, and never forgets finding one out.
  claim if @has_found_out { has_rigged_a_song(@attempts) }
  claim every pub method { @has_found_out or not old @has_found_out }
  // What she knew from the start takes no believing.
  claim every belief in @beliefs { belief.rung > 0 }
  // Only the fox's words change what she believes, and owning up unsays no compliment.
  claim every pub method except [hear] { @heard == old @heard }
  claim every pub method except [hear, hear_confession] { @beliefs == old @beliefs }
  claim every pub method except [go_out] {
    @attempts == old @attempts and @has_found_out == old @has_found_out
  }
  claim every pub method except [hear, hear_confession, sleep] {
    @suspicion == old @suspicion or any attempt in @attempts { attempt.is_meddled }
  }

pub fn Crow.new() -> Crow { Crow {} }

fn count_smaller(beliefs: Set<Quality>) -> Int {
  beliefs.size - (if beliefs.has(:singer) { 1 } else { 0 })
}

pub fn Crow.smaller_beliefs(self) -> Int { count_smaller(@beliefs) }

pub fn Crow.has_seen_proved(self, quality: Quality) -> Bool {
  claim result
    == (quality is :inky | :loud | :sharp_eyed | :hardy or any attempt in @attempts {
      attempt.happiness() > 0
        and attempt.venture.beliefs.has(quality)
        and not (@has_found_out and attempt.is_rigged())
    })

  quality.rung == 0 or attempts.is_proved_by(@attempts, quality, @has_found_out)
}

pub fn Crow.holds(self, quality: Quality) -> Bool {
  claim result == (@beliefs.has(quality) or @has_seen_proved(quality))

  quality.rung == 0 or @beliefs.has(quality)
}

pub fn Crow.is_too_soon_for(self, quality: Quality) -> Bool {
  claim result == (quality == :singer and not @beliefs.has(:singer) and @beliefs.size < 7)

  quality == :singer and @smaller_beliefs() < beliefs_before_song
}

// Once the fox has praised a quality's opposite, that rules it out, whatever she made of it.
pub fn Crow.ruled_out_by(self, quality: Quality) -> Quality? {
  claim (result is none) == every said in @heard { opposite_of(quality) != said.quality }
  claim result is none or result == opposite_of(quality)

  opposite = try opposite_of(quality)
  if @heard.any(said => said.quality == opposite) { opposite } else { none }
}

pub fn Crow.has_ruled_out(self, quality: Quality) -> Bool { @ruled_out_by(quality) is not none }

pub fn Crow.sleep(edit self) {
  claim @suspicion == if old @suspicion == 0 { 0 } else { old @suspicion - 1 }

  @suspicion = max(@suspicion - 1, 0)
}
