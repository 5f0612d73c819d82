import ./attempts { Attempt }
import ./foxes
import ./meddled_tales { telling_of }
import ./model { Model }

// No test can understand a tale, but these are the usual ways of judging an earlier performance.
const hindsight: List<Text> = [
  "did not hear", "did not like", "properly", "this time", "last time", "yesterday", "try again",
  "tries again", "better", "worse", "as well as", "as badly", "amends", "triumph", "fiasco",
]

test "a song that can follow either a triumph or a fiasco doesn't say which it followed" {
  set_time_limit(120s)
  var after_triumph = Set<Attempt>(), after_fiasco = Set<Attempt>()
  for moves in foxes.weeks_of(:watcher) + foxes.weeks_of(:meddler) {
    var wood = Model {}
    for move in moves { wood.play(move) }
    songs = wood.done.filter(deed => deed.needs.has(:singer))
    for at in 1..songs.size {
      song = Attempt { venture: songs[at].venture, is_meddled: songs[at].trick != :honest }
      if songs[at - 1].for_her > 0 { after_triumph.add(song) } else { after_fiasco.add(song) }
    }
  }

  expect after_triumph.has(Attempt { venture: :encore })
  expect after_fiasco.has(Attempt { venture: :encore })
  for song in after_triumph {
    if not after_fiasco.has(song) { continue }
    tale = telling_of(song)
    told = "{tale.for_her} {tale.for_you}".lower_ascii()
    expect (song, hindsight.filter(phrase => told.contains(phrase))) == (song, [])
  }
}
