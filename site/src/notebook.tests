import ./attempts
import ./flattery { plain }

test "a move that comes too late isn't saved" {
  var notebook = Notebook {}
  notebook.record(:let_her_go, [])
  notebook.record(:flatter(plain(:glossy)), [:let_her_go])
  notebook.record(:let_her_go, [:let_her_go])
  expect notebook.moves == [:let_her_go]
}

test "a moral is found on Sunday night, and not before" {
  var notebook = Notebook { morals: [:duet] }
  for _ in 0..7 {
    notebook.record(:let_her_go, copy notebook.moves)
    expect notebook.morals == [:duet]
    notebook.record(:sleep, copy notebook.moves)
  }

  expect notebook.morals == [:duet, :sour_grapes]
}

test "any notebook reads back as it was written" (notebook: Notebook) {
  expect json.decode<Notebook>(json.encode(notebook)) == notebook
}

// This is how the page writes a save.
const sample = """
  \{"moves":[
    \{"flatter":\{"quality":"glossy","comparison":"hen","evidence":\{"sight":"looks"}}},
    \{"flatter":\{"quality":"daring","comparison":"eagle","evidence":\{"fib":"loathe_cheese"}}},
    "let_her_go","sleep",
    \{"flatter":\{"quality":"dainty","comparison":"owl","evidence":\{"feat":"parade"}}}
  ],"morals":["duet"]}
  """

test "a real save gives back its week and its morals" {
  notebook = json.decode<Notebook>(sample)
  story = week.replay(notebook.moves)
  expect story.today.day == :tuesday and notebook.morals == [:duet]
  expect story.crow.beliefs.size == 3
    and attempts.ventures_of(story.crow.attempts) == [:parade, :hounds_tail]
}
