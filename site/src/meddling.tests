// Whole weeks of meddling, played through the page.
import test_tabs { css, open_tab }
import ./flattery { meddle_in, up_to_the_opera }
import ./playing {
  begin_the_afternoon, call_her_a_singer, description_of, end_the_morning, finish_the_day,
  open_on_wednesday, say, score, skip_to, text_of,
}

with test_tabs

const warning = "She will find you out this afternoon."

test "when the cheese runs out, she hears her own voice and finds the fox out" {
  tab = open_on_wednesday()
  call_her_a_singer(tab)
  finish_the_day(tab, choice: "Rig The Opera")
  expect score(tab) == "2 | +4 | −2" and text_of(tab, ".spent span") == "Wed"
  expect text_of(tab, ".bubble") == "What a voice I was in yesterday! And I never felt a thing."
  expect text_of(tab, ".chips").contains("The Opera")
  for _ in 0..2 { finish_the_day(tab, choice: "Rig The Encore") }
  expect score(tab) == "0 | +8 | −4"

  end_the_morning(tab)
  expect text_of(tab, ".obstacle") == "You can't, since you have no cheese to pay with."
  expect text_of(tab, "#terms-of-watching .warning") == warning and tab.count(css(".warning")) == 1
  tab.click("Just watch")
  for round in 0..2 {
    if round > 0 { tab.reload() }
    expect text_of(tab, ".passage h2") == "The Encore" and score(tab) == "1 | +7 | −6"
    expect description_of(tab, "musical") == "voice, seen proved"
    expect not tab.is_visible("The Bird in the Bush")
    tab.click("And then…")
    expect text_of(tab, ".passage h2") == "The Bird in the Bush" and score(tab) == "1 | −2 | −6"
    expect text_of(tab, ".passage .effects b") == "Her happiness −9 | Your peace is unchanged"
    expect text_of(tab, ".plaque.is-believed") == "musical | radiant | a singer"
  }

  tab.click("Sleep on it")
  expect tab.is_visible("Suspicion 2") and not text_of(tab, ".chips").contains("The Opera")
  expect text_of(tab, ".chips").contains("The Promenade")
  expect text_of(tab, ".bubble")
    == "A nightingale. In a bush. And he sat there and let me take a bow."
  end_the_morning(tab)
  expect text_of(tab, ".obstacle") == "You can't, since she has found you out."
  expect tab.is_disabled("Rig The Encore") and tab.count(css(".warning")) == 0
  tab.click("Just watch")
  tab.click("Read the moral")
  expect score(tab) == "2 | −3 | −8" and text_of(tab, ".epilogue h2") == "The Fox Found Out"
  expect text_of(tab, ".moral") == "A lie must be fed every day."
  expect text_of(tab, ".summary")
    == "The crow sang, and found you out. "
      + "She has noticed that the talk stops when she lands, and she knows exactly why. "
      + "You spent 3 cheeses to rig 3 fiascos. "
      + "You kept 2 of the 7 cheeses, and you are looking at dens in another county."
  expect tab.texts(css(".fable .meddled"))
    == List<Text>.filled(3, "rigged into a triumph") + ["found out"]
}

test "a real ballad covers the fox's tracks, unless he spoils it" {
  tab = open_on_wednesday()
  call_her_a_singer(tab)
  finish_the_day(tab, choice: "Rig The Opera")
  say(tab, "inspired", "hen", "The Court of the Stump")
  tab.click("Say no more today")
  expect text_of(tab, "#terms-comic_song .warning") == warning and tab.count(css(".warning")) == 1
  tab.click("Just watch")
  tab.click("Sleep on it")
  for _ in 0..3 { finish_the_day(tab) }
  expect tab.texts(css(".fable h4")).count(title => title == "By Request") == 3
  expect score(tab) == "6 | +10 | −1" and text_of(tab, ".epilogue h2") == "The Double Act"
}

test "a crow whose every song was rigged has a hired nightingale" {
  tab = open_on_wednesday()
  for _ in 0..3 { finish_the_day(tab) }
  call_her_a_singer(tab)
  finish_the_day(tab, choice: "Rig The Opera")
  finish_the_day(tab, choice: "Rig The Encore")
  expect score(tab) == "0 | +6 | −3" and text_of(tab, ".epilogue h2") == "The Hired Nightingale"
  expect text_of(tab, ".moral") == "Behind many a great voice is a small bird, paid in cheese."
  expect tab.is_visible("Morals found: 1 of 10")
}

test "the same compliments, only watched, end as they always did" {
  tab = open_on_wednesday()
  call_her_a_singer(tab)
  for _ in 0..5 { finish_the_day(tab) }
  expect score(tab) == "7 | −5 | −11" and text_of(tab, ".epilogue h2") == "The Captive Audience"
}

test "once she has found him out, she never again calls him honest" {
  tab = open_on_wednesday()
  call_her_a_singer(tab)
  finish_the_day(tab, choice: "Rig The Opera")
  for _ in 0..3 { finish_the_day(tab) }
  expect tab.is_visible("Suspicion 0")
  expect text_of(tab, ".bubble") == "I do all my own singing now. The fox shall hear every note."
  say(tab, "inky", "hen", "Sun on her wing")
  expect text_of(tab, ".bubble .thought")
    == "I know that I am inky. So he can tell the truth, when he tries."
}

test "the Encore that's watched after a rigged Opera doesn't say that the Opera went badly" {
  tab = open_tab("/")
  skip_to(tab, up_to_the_opera + meddle_in(:opera))
  begin_the_afternoon(tab)
  expect text_of(tab, ".passage .kicker, .passage h2")
    == "Thursday afternoon · a fiasco | The Encore"
  expect tab.texts(css(".passage .effects p")) == [
    "Her happiness −1 She is sure that the wood wants more, and sings it again, with all the voice that she has. The swallows leave early this year.",
    "Your peace −2 Her branch is directly above your bed.",
  ]
  tab.click("And then…")
  expect text_of(tab, ".passage h2") == "The Bird in the Bush"
  expect score(tab) == "3 | 0 | −4"
}
