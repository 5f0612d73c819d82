# Reviews

## 2027-01-09, of f38f7ee

One small bug, in the layout. None was found in the rules or in saving.

### What I tried

All of it was on the built page, in Chromium.

- 210 random weeks, with owning up, meddling and reloads, against a separate model of the rules that
  takes only its tables from the program. Feathers, verdicts, the ladder's marks, the evidence on
  offer, plans, warnings, the score and the moral always agreed. They reached eight of the ten
  morals, but not The Double Act or Fair Trade.
- The ticket's cases 7 and 8 in ten sizes of window, two of them by touch.
- Double clicks, slow double clicks and double taps, on 18 presses. None made a second move or picked
  anything. A double click can select a word, or take the focus off the next button.
- A held Enter on "Start over", two tabs, a tab left open on the previous release, that release's
  save, a rollback, a damaged save, and storage that's full or blocked. The last two are reported
  on the page.

### Bugs

1. **On a small laptop, the score is out of sight for the whole afternoon.**
   - Input: a window of 1280 by 560, which windows.tests lists among its laptops. On a new Monday, say
     glossy, peacock, Sun on her wing; careful, phoenix, You're my first crow. Press "See what she
     does" and "Just watch", scrolling only as far as each button needs.
   - Right: the score is in sight. README.md says that "on a laptop the score stays in sight for the
     whole of the telling", and the ticket that it "should be in sight whenever an afternoon is
     being told".
   - Seen: the whole score is above the top of the window, and stays there. Played on as case 8, it's
     hidden at all 13 ventures of the week. The same happens at 1280 by 570, 1024 by 640, and 1093 by
     520, which is about what a 1366 by 768 screen leaves at 125% scaling. It's in sight at 1366 by
     768, 1366 by 650, 1280 by 600 and 1536 by 730, and on upright phones.

### For the owner to decide

README.md names each of these, so they aren't counted as bugs.

- **One unreadable move costs every moral.** A save with four morals and one unknown move opens on
  Monday, with a notice that the week and the morals couldn't be read. Going back to the previous
  release does the same to any week in which you owned up. After one move there, the morals are still
  gone when this release returns. The old text is kept in the browser's storage, but nothing on the
  page brings it back. Should the morals outlive a week that can't be read?
- **A singer with just seven smaller beliefs won't hear you own up to any of them.** Play case 7 to
  Thursday morning, and pick musical. The page refuses and says why, though the ticket excepts only
  "a singer" and what she has seen proved. This is the question at the top of README.md.
- **A fib that you've owned up to can still cost her the belief.** On Monday say glossy, hen, Sun on
  her wing; dainty, hen, I loathe cheese; and own up to dainty. On Tuesday say dainty, hen, Sun on her
  wing, which she believes. Then say inky, hen, I adore cheese, and she stops believing that she's
  dainty, though that now rested on true evidence alone. Should owning up free a belief from the fib?
