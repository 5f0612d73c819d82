// When she will hear the fox own up, and what that does to her.
part of crow

// Why she won't be told that she isn't something. Her song rests on seven smaller beliefs, so with
// only seven she can spare none.
pub type Conviction = song | seen_proved | song_rests_on_it

pub fn Crow.conviction_about(self, quality: Quality) -> Conviction? {
  claim match result {
    some(:song) => quality == :singer
    some(:seen_proved) => @has_seen_proved(quality)
    some(:song_rests_on_it) => @beliefs.has(:singer) and @beliefs.size == 1 + 7
    none => quality != :singer
      and not @has_seen_proved(quality)
      and (not @beliefs.has(:singer) or @beliefs.size > 1 + 7)
  }

  if quality == :singer { return :song }
  if @has_seen_proved(quality) { return :seen_proved }
  if @beliefs.has(:singer) and @smaller_beliefs() <= beliefs_before_song {
    return :song_rests_on_it
  }

  none
}

// The fox admits that she isn't something that she believes she is.
pub fn Crow.hear_confession(edit self, quality: Quality) {
  proved require @beliefs.has(quality) and @conviction_about(quality) is none

  // It takes just the belief that he names.
  claim every belief: Quality {
    @beliefs.has(belief) == ((old @beliefs).has(belief) and belief != quality)
  }

  claim @suspicion == max(old @suspicion - 2, 0)

  @beliefs.swap_remove(quality)
  @suspicion = max(@suspicion - calm_from_owning_up, 0)
}
