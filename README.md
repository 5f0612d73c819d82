# A Ladder of Compliments

This is a fable to play in a web page. You are the fox, and the crow has a new cheese every day for
a week. You flatter her by small believable steps, and then live in a wood where she acts on all of
it. She won't believe that she can sing until she believes several smaller things. The week ends
with a moral, and there are ten to find.

    stet run --watch       # serves it at http://127.0.0.1:8080
    stet test --scripts    # the script and some of the page tests need Chromium
    stet prove

It's written in Stet, whose pages are experimental. It has been tried only in Chromium.

## A first Monday

A compliment is a **quality** from the ladder, a **comparison** and a piece of **evidence**.

1. Pick *glossy*, *peacock* and *Sun on her wing*, and press **Say it**. She thinks, "Well, I am
   inky. And glossy is only a matter of standing in the light."
2. Say *careful*, *magpie* and *The dairy latch*. The stretch was 2 and your credit was 4, so she
   believes that too. Her pleasure is now 5 of 5, and the Cheddar falls.
3. Press **See what she does**. She plans The Promenade and The Inspection.
4. Press **Just watch**, and **And then…**. You have 1 cheese, her happiness is +2, and your peace
   is 0.

## The rules

The **?** button gives most of these while you play.

### Compliments

She starts out knowing four things, which count as seen proved. The **stretch** of a claim is its
distance on the ladder from the nearest thing that she believes or has seen proved. She accepts it
if your **credit** is at least that much and it contradicts nothing. "A singer" also needs seven
smaller beliefs, not counting those four. Your credit is the sum of these:

| Part | Credit |
|-|-|
| Each neighbor on the ladder that she accepts | +1 |
| The comparison | +1 for the hen, −1 for a bird famous for that kind of quality, −3 for the phoenix, and otherwise 0 |
| True evidence | +1 if it suits the quality, and −1 if not. A triumph of hers that suits it is +2 the first time |
| A fib | +2 the first time, and then 0 |
| Each point of suspicion | −1 |

Her **suspicion** starts at 0, and stays between 0 and 3. A refusal adds 1. A night's sleep takes 1
away, and so does accepted praise of what she already believes, which brings nothing nearer.

Her **feathers** answer to the finished compliment. Fluffed ones mean that she'll accept, unless
you're denying an earlier fib, and bristling ones mean that she won't. They waver when your credit
is just enough, or one short.

Grander birds give more pleasure, and enough pleasure in one morning makes the cheese fall. She
stops listening then, or after three compliments, or as soon as she first believes that she can
sing. The page says why, and no quality can be picked.

### Contradictions

She remembers every compliment, even one that she refused. Four pairs of qualities are opposites,
even where they're neighbors, and so are three pairs of fibs. Saying one after the other is a
contradiction, and from then on so is saying either.

A contradiction adds 2 to her suspicion, and takes the beliefs that you praised in the compliments
that it contradicts. So denying a fib shakes every belief that it was told for, even one that also
had true evidence. It spares what she has seen proved, and everything once she thinks that she can
sing.

Praising a quality **rules out** its opposite for the week. The ladder marks that so, unless she
believes it or has seen it proved. If you pick it, it gets no hearts or threads, her feathers
bristle at once, and the ladder names the opposite in place of the stretch. You can still say it.
Nothing warns you of opposite fibs.

### Owning up

Pick a quality that she believes or has seen proved, and **Own up** appears above the comparisons.
It needs no comparison or evidence. She stops believing that quality, her finery and plans follow,
and her suspicion falls by 2.

- You can do it once a morning, while she's listening. It uses a compliment, so that morning isn't a
  silent one.
- She won't hear it of "a singer", of what she has seen proved, or of a singer's last seven smaller
  beliefs. The page says why, and nothing is used up.
- It isn't a contradiction, gives no pleasure, and leaves the score and her past ventures alone.
- It unsays nothing. The opposite stays ruled out, and a fib that you told is still used and can
  still be contradicted.
- You may praise that quality again, and she weighs it like any new claim. It brings no second
  venture if she has already acted on it.

### Ventures

Each afternoon she tries out every belief that she hasn't yet acted on. Each **venture** names the
beliefs behind it, and changes her happiness and your peace. Some win you the day's cheese. A
triumph proves its beliefs, and you can cite it unless it's an encore. A fiasco doesn't cure her of
a belief.

A **song** is any venture that names "a singer". Having sung once, she sings every day. She repeats
nothing but the two encores, which are By Request if she has sung well, and otherwise The Encore.
Only an unspoiled Ballad of the Fox counts as singing well.

### Meddling

If she has any plans, you see them at noon, and choose once: just watch, or meddle in one. Her
ventures and their order stay the same. You can only watch while her suspicion is 2 or more, or once
she has found you out.

- **Rig a fiasco,** and it's a triumph, with happiness +2 and peace −1 in place of its own. It wins
  no cheese. Your accomplice takes the latest cheese that you hold at noon, counting one that fell
  that morning, so you need one.
- **Spoil a triumph,** and it's a fiasco, with happiness −2 and peace +1 in place of its own. She
  cries out, so the day's cheese is yours, and her suspicion rises by 2.

Once you've rigged a song, she **finds you out** at the end of the first afternoon, that one
included, in which a song is a fiasco. It happens only once. Her suspicion becomes 3, and her
happiness falls by 3 for each venture rigged that week. She keeps every belief, but rigged ventures
stop being proof or evidence, so you can own up to what only they had proved.

Each choice shows its price, warns if she'll find you out, and says why if it's unavailable. The
plans mark the first venture that would win the cheese, unless it has already fallen, and a choice
says if it would change that. The score, the ladder and a spent cheese change only as each thing is
told.

### The moral

Two morals outrank the rest: The Fox Found Out, and then The Hired Nightingale, if she sang and
every song was rigged. The others go by the song and the score alone, counting only the cheeses that
you have left. So a liar can earn any of them, and none calls him honest. The closing summary
doesn't say that she believes every word if you have taken one back.

### Saving

The browser keeps your week and your morals, and saves from earlier versions still open. A reload
undoes no choice, but tells an afternoon again from its first venture. "Start over" and "Begin
another week" ask first, and keep your morals. If another tab has moved the story on, a press or an
answer that was meant for the older story does nothing, and the page catches up.

A damaged save never loses a moral that can be read.

- If any move can't be read, you begin on Monday. One that merely isn't allowed is passed over.
- If a moral can't be read, only that one is dropped.
- If the text isn't a JSON object, as when it's cut short, you begin on Monday with no morals.

A notice says what was lost, until you move or start over. That puts the old text under
"ladder-of-compliments.unread" in the browser's storage. A tab that was already open keeps its own
morals too, and its own week if the saved one can't be read.

### On the screen

In any window of at least 320 by 256, at the usual text size, the score stays at the top all
afternoon. Each venture opens with the crow and its title in sight, and the picture shrinks if it
must. Where a window is too short to keep her in view, the finished compliment describes her
feathers.

A double click moves the story one step, and a third quick click on the same spot is part of it.
Every key press counts, so her plans open with the keyboard on their heading, where one Enter too
many chooses nothing.

In a high-contrast theme, an empty heart or suspicion mark is an outline, a picked quality has a
ring, and a picked comparison or piece of evidence is filled. On the ladder and in its key, "seen
proved" has a tick, "believed" a solid fill, "one step away" a plain edge, "out of reach" a dashed
one, and "ruled out" a cross.

## What is proved

These hold for any moves in any order.

- **Compliments.** The stretch, your credit, her verdict, her feathers and every change in her
  suspicion are as given above. She never skips a rung, and never believes that she can sing without
  seven smaller beliefs. She believes only what you've told her, and never a thing and its opposite.
- **Climbing.** Each new belief brings its neighbors at least a point nearer. After accepting a
  compliment, she still accepts any that she would have before, unless the two contradict each
  other. Neither covers using the same fib or triumph again.
- **Contradictions.** She notices every direct one, and imagines none. It takes just the beliefs
  given above, and just those qualities are ruled out, with no hearts or threads.
- **Owning up.** She hears it exactly when the rules say, and while she's listening each refusal has
  a true reason. It takes one belief and one compliment, and changes no pleasure, cheese or past
  venture. Nothing but that and a contradiction takes a belief away.
- **Ventures.** Each has at least one belief behind it, and she has them all. By evening she has
  acted on every belief, and repeated only encores. Just the triumphs given above are proof and
  evidence.
- **Meddling.** At noon you may meddle exactly when the rules say, and looking at her plans changes
  nothing. It changes one venture's happiness and peace, by the amounts given. Rigging always costs
  a cheese that you hold, and nothing else costs one. She finds you out exactly when the rule says,
  and the forecast behind the warning is always right.
- **The week** can always go on to its end. Its moral is one of the six about song exactly when she
  believes that she can sing. The top two are given exactly as above, and The Double Act takes an
  unspoiled Ballad of the Fox.
- **The save** takes a move exactly when it's allowed and was meant for the week that's there. Any
  list of moves replays without a crash. Starting over erases only the week that it was meant for,
  and only after a yes. No moral is lost by a move, by starting over, or by merging what was read of
  a damaged save with an open tab's.

The proofs take the ladder's layout and the table of ventures as given, and the game's word for when
a cheese is won and when she stops listening. They end at the rules, and don't cover the browser's
storage, or what the page draws and says. The yes before starting over is the only one about the
buttons, and relies on Stet's experimental model of a page. No other button erases a week, but no
proof says so. No rule is left to a check at run time.

## What is only tested

- **The rest of the game** is compared, move by move, with a plain model in site/src/model.tests.
  That covers the ladder's layout, pleasure, when a cheese is won, when she stops listening, that
  noon comes, which venture she picks, which cheese is spent, the score, and the other eight morals.
  Simulated foxes bring about all 32 ventures, watched and meddled in, all ten endings, and all 18
  confessions.
- **Saving** is tested with reloads, two tabs, a tab that has fallen behind, damaged saves, old
  saves and Sunday night's moral. A save holds only the moves, so a week replays the same for as
  long as the rules don't change.
- **What the page says** is read back: its marks, plans, warnings, reasons and questions, the pace
  of the telling, and each clause of the summary. A song that can follow either a triumph or a
  fiasco is checked for a list of words that would say which. Most of the prose and the drawings
  have only been read and looked at.
- **Double clicks** are tried on each button that moves the story on.
- **What stays in sight** is tried in eleven sizes of window for her feathers, her verdict, her
  plans and the keyboard's place, and in over twenty for the afternoon. The ladder's key fits at
  1366 by 768. Touch is only emulated, and test/forced_colors.mjs reads the pixels of a
  high-contrast theme.

The claims' numbers and the model's tables were copied by hand, and are kept apart from the code on
purpose. They catch a slip, but can't say that a number was well chosen. To retune the game, change
them too, along with the ? button's text and this page.

## The code

The page is in site/src, where each file's tests and styles share its name.

- **The rules** have no vars or views. They are qualities, compliments, ventures, attempts, days,
  moves, chapters, scoring, endings and hints, with crow and week, whose parts are in crow/ and
  week/.
- **The save** is kept by saving, with its rules in notebook and remains.
- **The state** is in game, which has the true week, told, which has as much of it as the reader has
  heard, and draft, which has the half-made compliment. acts divides up an afternoon.
- **The prose** is in words, thoughts, tales and meddled_tales.
- **The views** are app, masthead, guide, ladder, morning, composer, owning_up, bubble, plans,
  afternoon, report, epilogue, fable, questions and onward. site/in_sight.css pins what stays in
  sight.
- **The picture** is decided by staging, and drawn by scene, with audience, regalia, keepsakes,
  accomplices and the `_picture` files.
- **The tests** share playing, flattery, foxes and model. meddling.tests plays whole weeks, and
  windows.tests tries sizes of window.

It uses Stet's look, icons, dialogs and tooltips. It leaves out combobox, because the choices are
few and have to be seen side by side; toasts, because her reactions and the notice of a damaged save
have to stay until the next move; zoomable, because the story moves the camera; and data_table,
because her plans are a list of four at most, whose order mustn't be sorted or filtered.
