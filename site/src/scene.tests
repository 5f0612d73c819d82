import test_tabs { BrowserTab, css, open_tab }
import ./flattery { meddle_in, plain, up_to_the_opera }
import ./playing {
  begin_the_afternoon, call_her_a_singer, compose, end_the_afternoon, finish_the_day,
  open_on_wednesday, say, score, skip_to, text_of,
}

with test_tabs

fn caption_of(tab: BrowserTab) -> Text? { tab.attribute(css(".scene > svg"), "aria-label") }

test "her picture shows what her feathers say" {
  tab = open_tab("/")
  expect tab.count(css(".crow.calm")) == 1
  compose(tab, "glossy", "hen", "Sun on her wing")
  expect tab.count(css(".crow.pleased")) == 1
  tab.click("peacock")
  expect tab.count(css(".crow.wavering")) == 1
  tab.click("phoenix")
  expect tab.count(css(".crow.bristling")) == 1 and tab.count(css(".fox.abashed")) == 0
  tab.click("Say it")
  expect tab.count(css(".crow.bristling")) == 1 and tab.count(css(".fox.abashed")) == 1
}

test "the cheese goes from her beak to the ground" {
  tab = open_tab("/")
  say(tab, "glossy", "peacock", "Sun on her wing")
  expect tab.count(css(".crow .cheese")) == 1 and tab.count(css(".fallen")) == 0
  say(tab, "careful", "magpie", "The dairy latch")
  expect tab.count(css(".crow .cheese")) == 0 and tab.count(css(".fallen")) == 1
}

test "she goes to where each venture is, and comes home in the morning" {
  tab = open_tab("/")
  say(tab, "glossy", "hen", "Sun on her wing")
  say(tab, "dainty", "hen", "Sun on her wing")
  say(tab, "daring", "hen", "Last winter")
  tab.click("See what she does")
  tab.click("Just watch")
  expect caption_of(tab) == "The crow is beside the pond, crestfallen."
  expect tab.count(css(".audience")) == 1 and tab.count(css(".audience.delighted")) == 0
  tab.click("And then…")
  expect caption_of(tab) == "The crow is at the farm, fluffed up with pleasure."
  expect tab.count(css(".audience.delighted")) == 1
  tab.click("Sleep on it")
  expect caption_of(tab) == "The crow is in the oak, sleek and watchful."
}

test "she dresses for a belief, for as long as she has it" {
  tab = open_tab("/")
  say(tab, "daring", "hen", "Last winter")
  expect tab.count(css(".worn")) == 1
  say(tab, "careful", "hen", "The dairy latch")
  expect tab.count(css(".worn")) == 0
}

test "a keepsake appears when its venture is told, and stays" {
  tab = open_tab("/")
  say(tab, "glossy", "peacock", "Sun on her wing")
  say(tab, "daring", "eagle", "Last winter")
  tab.click("See what she does")
  tab.click("Just watch")
  expect tab.attribute(css("[data-keepsake]"), "data-keepsake") == "ducks"
  tab.click("And then…")
  tab.click("Sleep on it")
  expect tab.count(css("[data-keepsake]")) == 2 and tab.count(css("[data-keepsake=hound]")) == 1
}

test "the fox is seen spoiling the one venture, and it leaves a different keepsake" {
  tab = open_tab("/")
  skip_to(tab, [:flatter(plain(:glossy)), :flatter(plain(:careful)), :end_morning])
  expect tab.count(css("[data-keepsake], .audience, .mask")) == 0
  tab.click("Spoil The Inspection")
  expect tab.count(css(".mask, .rope")) == 0 and tab.count(css(".audience.delighted")) == 1
  tab.click("And then…")
  expect caption_of(tab)
    == "The crow is at the farm, crying out in dismay. You are pulling a tripwire."
  expect tab.count(css(".mask, .rope, .fallen")) == 3 and tab.count(css(".audience.delighted")) == 0
  tab.click("Sleep on it")
  expect tab.count(css("[data-keepsake]")) == 2 and tab.count(css(".mask, .rope")) == 0
  expect tab.count(css("[data-keepsake=ducks], [data-keepsake=flat_fence]")) == 2
}

test "the stoat has the cheese that paid for the rigging" {
  tab = open_tab("/")
  skip_to(tab, [
    :flatter(plain(:glossy, comparison: :peacock)),
    :flatter(plain(:dainty, comparison: :magpie)),
    :end_morning,
  ])
  expect tab.count(css(".fallen")) == 1
  tab.click("Rig The Borrowed Plumes")
  expect caption_of(tab)
    == "The crow is beside the pond, fluffed up with pleasure. You and a stoat are working the ropes."
  expect tab.count(css(".stoat, .wages, .audience.delighted")) == 3
    and tab.count(css(".fallen")) == 0
  expect tab.attribute(css("[data-keepsake]"), "data-keepsake") == "glue_pot"
}

test "the nightingale sings from a bush, which stays until she strips it" {
  tab = open_tab("/")
  skip_to(tab, up_to_the_opera + meddle_in(:opera) + [:end_morning])
  tab.click("Rig The Encore")
  expect caption_of(tab)
    == "The crow is on the stump, fluffed up with pleasure. You are conducting a nightingale in a bush."
  expect tab.count(css(".nightingale, .baton, .notes, .crow .cheese")) == 4
  expect tab.count(css(".notes.sour, .stoat")) == 0

  skip_to(tab, up_to_the_opera + meddle_in(:opera) + [:end_morning, :let_her_go])
  expect tab.count(css(".notes.sour, [data-keepsake=bush]")) == 2
    and tab.count(css(".nightingale")) == 0
  tab.click("And then…")
  expect caption_of(tab)
    == "The crow is on the stump, bristling with suspicion. She has found your nightingale."
  expect tab.count(css(".nightingale, [data-keepsake=bare_bush], .fox.abashed, .audience")) == 4
  expect tab.count(css(".notes, .audience.delighted")) == 0
}

fn listen_until(tab: BrowserTab, title: Str) {
  while text_of(tab, ".passage h2") != title { tab.click("And then…") }
}

test "the sky is dark for The Second Moon, and light again for The Opera" {
  tab = open_on_wednesday()
  call_her_a_singer(tab)
  begin_the_afternoon(tab)
  listen_until(tab, "The Second Moon")
  expect tab.count(css(".moonless")) == 1 and tab.count(css(".glowworms")) == 0
  expect caption_of(tab) == "The crow is in the sky, crestfallen."
  listen_until(tab, "The Opera")
  expect tab.count(css(".moonless")) == 0
  end_the_afternoon(tab)
  expect text_of(tab, ".bubble")
    == "I must rest my voice. Holding Red Leicester is very good for it."
}

test "glowworms ring her when The Second Moon is rigged" {
  tab = open_on_wednesday()
  call_her_a_singer(tab)
  begin_the_afternoon(tab, choice: "Rig The Second Moon")
  listen_until(tab, "The Second Moon")
  expect tab.count(css(".moonless")) == 1 and tab.count(css(".glowworms")) == 1
  expect caption_of(tab)
    == "The crow is in the sky, fluffed up with pleasure. You and a stoat are working the ropes."
  listen_until(tab, "The Opera")
  expect score(tab) == "2 | +3 | −6"
}

test "a week in which she found him out ends with her bristling, and the bush bare" {
  tab = open_on_wednesday()
  call_her_a_singer(tab)
  finish_the_day(tab, choice: "Rig The Opera")
  begin_the_afternoon(tab)
  listen_until(tab, "The Bird in the Bush")
  expect text_of(tab, ".passage .reckoning").starts_with("She counts 1 rigged venture.")
  end_the_afternoon(tab)
  for _ in 0..3 { finish_the_day(tab) }
  expect score(tab) == "6 | −3 | −10" and text_of(tab, ".epilogue h2") == "The Fox Found Out"
  expect caption_of(tab) == "The crow is in the oak, bristling with suspicion."
  expect tab.count(css(".fox.abashed")) == 1 and tab.count(css("[data-keepsake=bare_bush]")) == 1
  expect tab.count(css(".nightingale")) == 0
}
