// What the fox can do about a belief that he regrets.
import ./crow
import ./game
import ./onward { Onward }
import ./qualities { Quality }
import ./week { Hindrance }
import ./words

pub view OwningUp(quality: Quality, on.press) {
  live hindrance = game.truth.hindrance_to(quality)

  <div class="owning-up">
    <Onward
      aria-describedby="terms-of-owning-up"
      disabled={@hindrance is not none}
      on.press={on.press()}
    >
      "Own up"
    </Onward>
    <p id="terms-of-owning-up" class.obstacle={@hindrance is not none}>
      if @hindrance is some(reason) {
        {explained(reason, quality)}
      } else {
        "Admit that she isn't {words.name_of(quality)}. It uses a compliment, and lowers her "
        "suspicion by up to {crow.calm_from_owning_up}."
      }
    </p>
  </div>
}

fn explained(hindrance: Hindrance, quality: Quality) -> Text {
  match hindrance {
    :conviction(:song) => "You can't, since she will never hear that she isn't a singer."
    :conviction(:seen_proved) =>
      "You can't, since she has seen it proved that she is {words.name_of(quality)}."
    :conviction(:song_rests_on_it) => "You can't, since a singer needs {crow.beliefs_before_song} smaller beliefs, and she has none to spare."
    :once_already => "You can't, since you have owned up once today."
  }
}
