// The page's state: the week so far, and the compliment that the fox is putting together.
import ./qualities { Quality }
import ./week { Week }

pub var story = Week()
pub var quality: Quality? = none

pub fn choose_quality(chosen: Quality) { @quality = chosen }
