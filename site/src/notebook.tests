import ./flattery { plain }

test "a move that comes too late isn't saved" {
  var notebook = Notebook {}
  notebook.record(:let_her_go, [])
  notebook.record(:flatter(plain(:glossy)), [:let_her_go])
  notebook.record(:let_her_go, [:let_her_go])
  expect notebook.moves == [:let_her_go]
}

test "a moral is found on Sunday night, and not before" {
  var notebook = Notebook { morals: [:duet] }
  for _ in 0..7 {
    notebook.record(:let_her_go, copy notebook.moves)
    expect notebook.morals == [:duet]
    notebook.record(:sleep, copy notebook.moves)
  }

  expect notebook.morals == [:duet, :sour_grapes]
}

test "any notebook reads back as it was written" (notebook: Notebook) {
  expect json.decode<Notebook>(json.encode(notebook)) == notebook
}
