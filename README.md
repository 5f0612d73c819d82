# A Ladder of Compliments

A fable to play in a web page. You are the fox, and the crow has a new cheese every day for a week.
She won't believe that she can sing until she believes several smaller things, and she acts on every
one of them in public.

Each morning you can pay her three compliments. Pick a **quality** on the ladder, a **comparison**
and a piece of **evidence**, watch her feathers, and say it. Please her enough and the cheese falls.
Each afternoon she tries out her new talents, and the fable reports what that does to her and to
you. There are eight morals to find. The **?** button gives the arithmetic, and the browser keeps
your week.

    stet run --watch    # serves it at http://127.0.0.1:8080
    stet test           # some of the page tests need Chromium
    stet prove

It's written in Stet, whose pages are experimental. It has been tried only in Chromium.

## The rules that it keeps

These are proved, for any compliments in any order.

- **She accepts a claim only when it's close enough** to something that she believes or has seen
  proved. She accepts it exactly when your credit covers the distance from the nearest such thing,
  it contradicts nothing, and it isn't song too soon. However it's dressed up, it has to be one of
  those things or a neighbor of one, so she never skips a rung.
- **She never believes that she can sing without believing seven smaller things.** The four that she
  knows from the start don't count.
- **Each new belief adds one to the support for its neighbors,** and lengthens no claim's distance.
- **She notices every direct contradiction, and imagines none.** That includes one with a compliment
  that she refused. A direct contradiction is one of four pairs of opposite qualities, or one of
  three pairs of opposite fibs.
- She believes only what you've told her, and never a thing and its opposite. Only a contradiction
  takes a belief away, and never one that a triumph has proved.
- **Each venture has at least one belief behind it, and she has all of those beliefs when she
  attempts it.** By the end of an afternoon she has acted on everything that she believes.
- Fluffed feathers mean that she'll accept, unless it's a contradiction. Bristling ones mean that
  she won't.

The rest is only tested: the ladder's layout, what each comparison and piece of evidence is worth,
suspicion, pleasure, which venture she picks, the score, saving, and that song and each of the eight
endings can be reached. So is what the page shows, including that it prints each venture's beliefs.
Most of the prose and the drawings have only been read and looked at.

## Where the brief was silent

- A contradiction also costs her the earlier belief, unless a triumph has proved it or she already
  thinks that she can sing. Once you've said both things, saying either is a contradiction.
- Her feathers don't warn of a contradiction, since keeping the story straight is the fox's job.
- A fiasco doesn't cure her of a belief. Having sung once, she sings every day.
- A reload in the afternoon tells that afternoon again from its first venture.

## The code

It's all in site/src.

- **Rules,** with no vars or views: qualities, compliments, crow, ventures, week, endings and
  notebook.
- **State:** game.
- **Prose:** words, thoughts and tales.
- **The page:** app, masthead, guide, ladder, morning, composer, bubble, afternoon, epilogue and
  fable.
- **The picture:** scene, staging, audience, regalia, keepsakes and the `_picture` files.

It uses Stet's look, icons, dialogs and tooltips. It leaves out combobox, because the choices are
few and have to be seen side by side; toasts, because her reactions have to stay until they've been
read; and zoomable, because the story moves the camera.
