// Everything that the player can do to a week. These are saved, so their names mustn't change.
import json { Json }
import ./compliments { Compliment }
import ./qualities { Quality }
import ./ventures { Venture }

// To let her go is just to watch. Weeks that were saved before there was a noon do that straight
// from the morning.
pub type Move =
  | flatter(Compliment)
  | own_up(Quality)
  | end_morning
  | let_her_go
  | meddle(Venture)
  | sleep

pub Move is Json
