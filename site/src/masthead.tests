import test_tabs { css, open_tab, role, wait }

with test_tabs

test "the keyboard can bring up every tip that the mouse can, such as a cheese's name" {
  tab = open_tab("/")
  var tips = Set<Text>()
  for _ in 0..20 {
    tab.press("tab")
    wait(1s)
    for tip in tab.texts(role(:tooltip)) { tips.add(tip) }
  }

  expect tips.has("Sunday's Roquefort: still to come")
  expect tips.size == tab.count(css("[data-tip]"))
}
