// The wording of the fox's compliments.
import icons
import ./qualities { Quality, Theme }

pub fn name_of(quality: Quality) -> Text {
  match quality {
    :sharp_eyed => "sharp-eyed"
    :well_spoken => "well-spoken"
    :singer => "a singer"
    else => quality.name
  }
}

pub table icon_for(theme: Theme) -> icons.Drawing {
  :looks  => icons.feather
  :voice  => icons.music
  :wits   => icons.lightbulb
  :spirit => icons.shield
}
