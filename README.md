# A Ladder of Compliments

A fable to play in a web page. You are the fox, and the crow has a new cheese every day for a week.
She won't believe that she can sing until she believes several smaller things, and she acts on every
one of them in public.

Each morning you can pay her three compliments. Pick a **quality** on the ladder, a **comparison**
and a piece of **evidence**, watch her feathers, and say it. Please her enough and the cheese falls.
Each afternoon she tries out her new talents, and the fable reports what that does to her and to
you. You can just watch, or meddle and live with that too. There are ten morals to find. The **?**
button gives the arithmetic, and the browser keeps your week.

    stet run --watch       # serves it at http://127.0.0.1:8080
    stet test --scripts    # the script and some of the page tests need Chromium
    stet prove

It's written in Stet, whose pages are experimental. It has been tried only in Chromium.

## Owning up

Pick a quality that she believes, and you can **Own up**, with no comparison or evidence. You admit
that she isn't that, and she stops believing it. The ladder, her finery and her plans follow, and her
suspicion falls by 2, stopping at 0.

- It uses one of the morning's three compliments. You can do it once a morning, on any day, while
  she's still listening. A morning in which you only owned up isn't a silent one.
- It isn't a contradiction, gives no pleasure, and leaves the score and her past ventures alone.
- She won't hear it of anything that she has seen proved, of "a singer", or of any belief while she
  thinks that she can sing and has only seven smaller ones. The page says why, and nothing is used up.
- You may praise that quality again, and she weighs it like any new claim. It brings no second
  venture if she has already acted on it. Its opposite stays ruled out.

A week without owning up plays as it did before you could, and so does every week that was saved then.

## Meddling

After the morning, if she has any ventures, you see her plans in order. You choose once: just watch,
or meddle in one. Her ventures and their order stay the same. Each choice shows its price, and warns
if she'll find you out that afternoon. A reload neither reopens the morning nor undoes your choice.

- **Rig a fiasco,** and it's a triumph, with happiness +2 and peace −1 in place of its own. It wins
  no cheese. It proves its beliefs, even if it's an encore, and can be cited unless it is one. Your
  accomplice takes the latest cheese that you already hold, counting one that fell this morning. The
  score and the morals count only those left.
- **Spoil a triumph,** and it's a fiasco, with happiness −2 and peace +1 in place of its own. She
  cries out, so today's cheese is yours if it wasn't already. It proves nothing and can't be cited.
  Her suspicion rises by 2.
- **You can't meddle** while her suspicion is 2 or more, or once she has found you out. A choice
  that's unavailable says why.
- **Found out.** A song is any venture that names "a singer", encores included, and you rig one by
  hiding a nightingale nearby. Once you have, she finds you out at the end of the first afternoon,
  that one included, in which a song is a fiasco. It happens only once. Her suspicion becomes 3, and
  her happiness falls by 3 for each venture rigged that week. Rigged ventures stop being proof or
  evidence, but whatever an honest triumph proved stays proved. She keeps every belief, and still
  sings daily.
- **Two morals outrank the rest:** The Fox Found Out, if she found you out, and The Hired
  Nightingale, if she sang and every song was rigged. For the other morals, and for By Request in
  place of The Encore, only an unspoiled Ballad of the Fox counts as singing well.

The score and the ladder change only as each thing is told. A week of only watching plays as it did
before there was any meddling, and so does every week that was saved then.

## What stays in sight

In any window of at least **320 by 256**, at the browser's usual text size, the whole score stays at
the top for as long as an afternoon is being told. Each venture opens with the crow and its title in
sight, and in a short window the picture shrinks to make room. You scroll to the rest.

In a high-contrast theme (forced colors), an empty heart or suspicion mark is an outline. A picked
quality has a ring, and a picked comparison or piece of evidence is filled. On the ladder and in its
key, "seen proved" has a tick, "believed" a solid fill, "one step away" a plain edge, "out of reach"
a dashed one, and "ruled out" a cross.

## A damaged save

A moral that can be read is never lost, whatever is wrong with the week saved beside it.

- If any move can't be read, you begin on Monday and keep the morals.
- If a moral can't be read, only that one is dropped, and you keep the week.
- If the text isn't a JSON object, as when it's cut short, none of it can be read. You begin on
  Monday with no morals.

A notice at the top says what was lost, until your next move or until you start over. That puts the
old text under "ladder-of-compliments.unread" in the browser's storage. A tab that was already open
keeps its own morals as well as the save's. It catches up with the saved week if that can be read,
and otherwise carries on with its own.

## The rules that it keeps

These are proved, for any moves in any order, from Monday morning to Sunday night. "Where the proofs
stop", below, gives the gaps that they share.

### What she believes

- **She accepts a claim only when it's close enough** to something that she believes or has seen
  proved. She accepts it exactly when your credit covers the distance from the nearest such thing,
  it contradicts nothing, and it isn't "a singer" too soon. However it's dressed up, it has to be one
  of those things or a neighbor of one, so she never skips a rung.
- **Your credit is what the ? button says:** the neighbors that she accepts, plus that compliment's
  comparison and evidence, less her suspicion. You can't cite a triumph that she hasn't had.
- **Her suspicion starts at 0 and stops at 3.** It moves only with a verdict, a night's sleep, your
  owning up, a spoiled venture or her finding you out, by the amounts that the ? button gives.
- **She never believes that she can sing without believing seven smaller things,** and with seven
  it's no longer too soon. The four that she knows from the start don't count.
- **Each new belief brings its neighbors at least a point nearer.** After she accepts a compliment,
  she still accepts any that she would have before, unless the two contradict each other. Neither
  rule covers using the same fib or triumph again, since those wear out.
- **She believes only what you've told her,** and never a thing and its opposite.
- **Fluffed feathers mean that she'll accept, unless the compliment denies an earlier fib.**
  Bristling ones mean that she won't. They waver only when your credit is just enough, or one short.

### Contradictions and owning up

- **She notices every direct contradiction, and imagines none.** She remembers every compliment of
  the week, even one that she refused. A direct contradiction is one of four pairs of opposite
  qualities, or one of three pairs of opposite fibs.
- **A quality is ruled out for the week once you've praised its opposite,** whether or not she
  accepted that. It gets no hearts and no threads on the ladder, and her feathers bristle however you
  put it. It's marked "ruled out" unless she believes it or has seen it proved, and no other quality
  gets that mark.
- **Only a contradiction or your owning up takes a belief away.** Neither takes "a singer", or a
  belief that she has seen proved.
- **A contradiction takes just the beliefs that you praised in the compliments that it contradicts.**
  It takes every one of them that isn't proved, or none at all once she thinks that she can sing.
- **Owning up takes just the belief that you name.** It uses one compliment and gives no pleasure.
  It changes no past venture, no cheese and no compliment that she remembers.
- **You own up at most once a morning, and only while she's listening.** Within those limits she
  hears it of any belief, except "a singer", one that she has seen proved, or one of a singer's last
  seven smaller beliefs. While she's listening, each refusal has a true reason.

### Ventures and meddling

- **Each venture has at least one belief behind it, and she has all of those beliefs when she
  attempts it.** By the end of an afternoon she has acted on everything that she believes. She
  repeats nothing but the two encores, The Encore and By Request.
- **You meddle at most once an afternoon.** At noon you may meddle in any of her plans, exactly when
  her suspicion is under 2, she hasn't found you out, and you have a cheese if it takes one. Looking
  at her plans changes nothing.
- **You never spend a cheese that you don't hold.** Every rigged venture costs one, and nothing else
  does. It was won on an earlier day or fell that morning, and is never spent twice.
- **Meddling changes how just one venture goes,** to the happiness and peace given under "Meddling".
  She attempts what she planned, in order, and each of the others keeps its own effects. Whether you
  end up with that day's cheese is only tested.
- **She finds you out at the end of the first afternoon in which a song fails, once you've rigged
  one,** that afternoon or earlier. It happens only once, and takes no belief. The forecast behind
  the warning on each choice is always right about it.
- **Every triumph is proof, and can be cited unless it's an encore.** Once she has found you out,
  that holds only for the honest ones. A spoiled venture is never proof or evidence.

### The week and its save

- **The week can always go on to its end.** Its moral is one of the six about song exactly when she
  believes that she can sing. It's The Fox Found Out exactly when she found you out, and otherwise
  The Hired Nightingale exactly when she sang and every song was rigged. The Double Act takes an
  unspoiled Ballad of the Fox.
- **A move goes into the save exactly when it's allowed and was meant for the week that's there.**
  Any list of moves replays in order, without a crash.
- **Starting over erases only the week that it was meant for, and only after you've said yes to a
  question.** That goes for "Start over" and "Begin another week" alike. No other button erases a
  week, but no proof says so.
- **Neither a move nor starting over loses a moral.** Nor does putting together what was read of a
  damaged save and what an open tab already had. Reading it, and saving the result, are only tested.

### Where the proofs stop

- They take the ladder's layout and the table of ventures as given. They hold for those distances,
  neighbors, themes and triumphs, and don't say that they're the right ones.
- They take the game's word for when a cheese is won, by flattery or by a venture, and for when she
  stops listening. She stops after three compliments, when the cheese falls, or as soon as she first
  believes that she can sing.
- They say what you may do at noon, but not that noon comes whenever she has plans.
- The numbers in the claims were copied from the ? button's text by hand, so change both together.
- They end at the rules. No claim covers the browser's storage, or what the page draws and says, such
  as its marks, warnings, reasons and questions. Only the rule about saying yes before starting over
  covers the buttons, and it relies on Stet's experimental model of a page.

### What's only tested

- The ladder's layout, pleasure, when a cheese is won, when she stops listening, that noon comes,
  which venture she picks, that it's the latest cheese that's spent, the score, with what finding you
  out costs her, and which of the other eight morals you get. These are compared, move by move, with
  a plain model of the whole game in site/src/model.tests. The simulated foxes who play both bring
  about all 32 ventures, watched and meddled in, and all ten endings, and own up to all 18 qualities
  that they can.
- The totals in endings.tests, which that model works out again on every run. It shares no code with
  the rules, but its tables were copied from theirs. So it catches a slip, and can't say that a
  number was well chosen. To retune the game, change both.
- Saving, reloading, two tabs at once, a tab that has fallen behind, and that Sunday night's moral
  goes into the book.
- That a damaged save plays on as a whole one would that had just what can be read of it, and that
  its notice names just what was lost.
- That a saved week replays to the same verdicts, ventures, score and ending as when it was played,
  including one from before there was meddling or owning up. A save holds only the moves, so this
  lasts for as long as the model's rules aren't changed.
- What the page shows, including the ladder's marks, the line that names an opposite, the beliefs
  that it names for each of the 32 ventures, the plans with their prices, warnings and reasons, the
  spent cheeses, that the score and the ladder keep pace with the telling, what the bubble and the
  fable say when you own up, that such a morning isn't silent, and that each clause of the closing
  summary is true of the week.
- That a song which can follow either a triumph or a fiasco, as The Encore can, has none of a list of
  words that would say which it followed.
- What "Start over" and "Begin another week" ask, and that declining changes nothing.
- That a double click does just what one click does, on each button that moves the story on.
- That her feathers, her verdict, her plans and the keyboard's place stay in sight, in eleven sizes
  of window. At 1366 by 768, that the ladder's key fits.
- That the score is in sight all afternoon, and the crow and the title as each venture opens, in
  more than twenty sizes of window, down to the smallest. Touch is only emulated.
- That in Chromium's forced colors, light and dark, the gauges, the picked choices, the five marks
  and today's cheese can be told apart, and the key matches. test/forced_colors.mjs reads the pixels.

Most of the prose and the drawings have only been read and looked at. No rule is left to a check at
run time.

## Where the brief was silent

- Opposites can be neighbors, as careful and daring are, and the contradiction outranks that. A
  ruled-out quality that she still believes, or has seen proved, keeps that mark. When you pick any
  ruled-out quality, the line that gives its stretch names the opposite instead. You can still say
  it. Opposite fibs are yours to remember, so nothing warns of those.
- Her feathers bristle as soon as a ruled-out quality is picked. For any other, they wait for the
  finished compliment.
- A contradiction also costs her the earlier belief, unless a triumph has proved it or she already
  thinks that she can sing. Once you've said both things, saying either is a contradiction.
- A liar's word taints all that he used it for. Denying a fib shakes every belief that it was told
  for, even one that also had true evidence, with the same two exceptions.
- Praising what she already believes calms her, but brings nothing nearer on the ladder.
- A fiasco doesn't cure her of a belief. Having sung once, she sings every day.
- The morals go by the song and the score alone, so a liar can earn any of them. None calls him
  honest.
- A double click on any button that moves the story on moves it one step. The browser says what's a
  double click, and a third quick click on the same spot is part of it. Every key press counts.
- If another tab has moved the story on, a press or an answer that was meant for the older story
  does nothing, and the page catches up.
- In a window that's too short to keep her in view, the finished compliment describes her feathers.
- A reload in the afternoon tells that afternoon again from its first venture.
- Once she has found you out, you can own up to a belief that only a rigged venture had proved.
- Owning up unsays no compliment, so a fib that you told for that belief is still used, and can still
  be contradicted.
- "Own up" appears above the comparisons for anything that she believes or has seen proved. Once she
  stops listening no quality can be picked, and the passage that ends the morning says why.
- The closing summary doesn't say that she believes every word if you have taken one back.
- A day has one cheese, so the plans mark only the first venture that would win it, and none if it
  fell that morning. If your meddling would change how that goes, the choice says so.
- The accomplice's cheese is picked at noon, so it's never one that the same afternoon wins. It
  shows as spent when the rigged venture is told.
- The plans appear even when you can only watch. They open with the keyboard on their heading, so
  that one Enter too many chooses nothing.

## The code

The page is all in site/src.

- **Rules,** with no vars or views: qualities, compliments, crow, hints, ventures, attempts,
  week, endings, notebook and remains.
- **State:** game.
- **Prose:** words, thoughts, tales and meddled_tales.
- **The page:** app, masthead, guide, ladder, morning, composer, owning_up, bubble, plans,
  afternoon, epilogue, fable, questions and onward.
- **The picture:** scene, staging, audience, regalia, keepsakes, accomplices and the `_picture`
  files.

It uses Stet's look, icons, dialogs and tooltips. It leaves out combobox, because the choices are
few and have to be seen side by side; toasts, because her reactions and the notice of a damaged save
have to stay until the next move; zoomable, because the story moves the camera; and data_table,
because her plans are a list of four at most, whose order mustn't be sorted or filtered.
