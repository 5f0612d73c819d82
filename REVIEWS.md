# Reviews

## 2027-01-09, of f38f7ee

One small bug, in the layout. None was found in the rules or in saving.

### What I tried

All of it was on the built page, in Chromium.

- 210 random weeks, with owning up, meddling and reloads, against a separate model of the rules that
  takes only its tables from the program. Feathers, verdicts, the ladder's marks, the evidence on
  offer, plans, warnings, the score and the moral always agreed. They reached eight of the ten
  morals, but not The Double Act or Fair Trade.
- The ticket's cases 7 and 8 in ten sizes of window, two of them by touch.
- Double clicks, slow double clicks and double taps, on 18 presses. None made a second move or picked
  anything. A double click can select a word, or take the focus off the next button.
- A held Enter on "Start over", two tabs, a tab left open on the previous release, that release's
  save, a rollback, a damaged save, and storage that's full or blocked. The last two are reported
  on the page.

### Bugs

1. **On a small laptop, the score is out of sight for the whole afternoon.**
   - Input: a window of 1280 by 560, which windows.tests lists among its laptops. On a new Monday, say
     glossy, peacock, Sun on her wing; careful, phoenix, You're my first crow. Press "See what she
     does" and "Just watch", scrolling only as far as each button needs.
   - Right: the score is in sight. README.md says that "on a laptop the score stays in sight for the
     whole of the telling", and the ticket that it "should be in sight whenever an afternoon is
     being told".
   - Seen: the whole score is above the top of the window, and stays there. Played on as case 8, it's
     hidden at all 13 ventures of the week. The same happens at 1280 by 570, 1024 by 640, and 1093 by
     520, which is about what a 1366 by 768 screen leaves at 125% scaling. It's in sight at 1366 by
     768, 1366 by 650, 1280 by 600 and 1536 by 730, and on upright phones.

### For the owner to decide

README.md names each of these, so they aren't counted as bugs.

- **One unreadable move costs every moral.** A save with four morals and one unknown move opens on
  Monday, with a notice that the week and the morals couldn't be read. Going back to the previous
  release does the same to any week in which you owned up. After one move there, the morals are still
  gone when this release returns. The old text is kept in the browser's storage, but nothing on the
  page brings it back. Should the morals outlive a week that can't be read?
- **A singer with just seven smaller beliefs won't hear you own up to any of them.** Play case 7 to
  Thursday morning, and pick musical. The page refuses and says why, though the ticket excepts only
  "a singer" and what she has seen proved. This is the question at the top of README.md.
- **A fib that you've owned up to can still cost her the belief.** On Monday say glossy, hen, Sun on
  her wing; dainty, hen, I loathe cheese; and own up to dainty. On Tuesday say dainty, hen, Sun on her
  wing, which she believes. Then say inky, hen, I adore cheese, and she stops believing that she's
  dainty, though that now rested on true evidence alone. Should owning up free a belief from the fib?

## 2027-01-09, of 8d190ae

Two small bugs: one in the closing summary, and one in the layout. None was found in the rules or in
saving. The code is as it was for the review above, so that review's bug and questions still stand.

### What I tried

I read the prose against the rules, and tried what the review above didn't. All of it was on the built
page, in Chromium.

- The Double Act and Fair Trade, each as a whole week by keyboard alone. Both had the right score and
  went into the book. The morals and the week outlasted a restart of the browser.
- Eight random weeks or part weeks, played on builds of 1f626d4 and fdde14d, from before meddling, and
  then opened in this one. Verdicts, ventures, beliefs, cheeses, score and moral were the same.
- Leaving with a compliment half made and coming Back, also after another tab had moved on.
- A held Enter on "Say no more today", "Just watch" and "Own up", and double clicks on the three
  buttons at the top. Each did what one press does.
- A double click or tap on evidence, where the pinned "Say it" then arrives under the finger. It said
  nothing, unless the taps were 0.6 seconds apart, which is two taps.
- Case 7's week in nine windows, with phones both ways up, a tablet and the size that 200% zoom leaves.
  Every control that it needs could be reached. Also dark mode and forced colors.

### Bugs

1. **The summary says that she became nearly everything you said, when she refused most of it.**
   - Input: on Monday say glossy, hen, Sun on her wing; well-spoken, hen, Her morning call; careful,
     hen, The dairy latch. On Tuesday say merry, hen, Her morning call; clever, hen, The dairy latch;
     eloquent, hen, Her morning call. From Wednesday, three a day and each with phoenix and Sun on her
     wing, say daring, dainty, mighty, graceful, solemn, generous, regal, musical, wise, humble,
     radiant, inspired and a singer. Just watch every afternoon.
   - Right: a summary that agrees with the fable under it. She accepted 6 of the 19 things that you
     called her, and refused the last 13 in a row, four of them as contradictions. README.md lists
     "the facts in the closing summary" as tested.
   - Seen: "The crow never did sing. She has become nearly everything that you said, and has never
     been so happy." The score, 1, +8, −7, is right.
2. **The score is out of sight in the afternoon on a sideways phone or tablet, and on a small upright
   phone.** This widens the bug in the review above, which saw it only on laptops.
   - Input: the ticket's case 8, by touch, at 844 by 390, 667 by 331 and 375 by 553, which
     windows.tests lists as phones, and at 1024 by 698, a tablet on its side.
   - Right: the score is in sight. The ticket says that it "should be in sight whenever an afternoon
     is being told". README.md promises that only for a laptop, and doesn't say that it's narrower
     than the ticket.
   - Seen: the score is above the window at all 13 ventures, or at 375 by 553 at the first 10. On the
     two sideways phones the picture fills the window, so every venture also opens with its title and
     story below the bottom edge. At 390 by 664 and 320 by 576, the score is in sight as each begins.

### For the owner to decide

Nothing promises this, so it isn't counted as a bug.

- **In forced colors, such as Windows' contrast themes, the gauges always look full.** "Pleasure 4 of
  5" has five solid hearts, and "Suspicion 0" has three solid marks. The picked quality, comparison
  and evidence look like the others, and the key's first four swatches look alike. The numbers and the
  sentence are still right, so it can be played. Should the page support these themes?
