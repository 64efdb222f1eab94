# Signed, a Neighbor

Somebody's kettle sings opera at three in the morning, and the building communicates only by notes.
This is a game for one player, in a browser, about being mistaken for other people. You leave an
anonymous note each night, and your five neighbors blame it on whoever it looks like. You can frame
them, befriend them or invent a tenant for the empty attic. After a week, everyone votes on whose
kettle it is, and every note's true author is revealed.

## Your first night

You need Stet, and Node 22.15 or later. Run this in the project's folder, and open
http://127.0.0.1:8080.

    stet run --watch

A new game opens at Monday's desk. If you have one under way, press "Start over".

1. Choose "Complain" and "Lobby". In the row "Write like", press "Rao", and the note turns into pencil
   on graph paper.
2. Press "Pin it up". The morning says "Your note was in the lobby, where everyone read it." Dr. Rao
   fears she wrote it in her sleep, and the other four think it's from her. Mr. Grimsby "Leaves a
   regulation fruitcake at Dr. Rao's door." You earn the stamp "The perfect forgery".
3. Press "Why?" beside Mrs. Pym. It lays your note beside the one that she remembered, and says "The
   closest note she had seen scores 5 of 5, and was signed by Dr. Rao."
4. Close that, and press "Wait for nightfall" to go on to Tuesday.

That night goes the same way whoever owns the kettle. From there, try mixing two people's habits. The
Noticeboard has every note so far, Neighbors says what each resident notices and how they react, and
Mischief lists ten things to try for, which can all be done in one week.

## The rules

### Notes

1. You pin one unsigned note on each of seven nights. You choose its message, its landing and five
   habits: the paper, the pen, the greeting, the phrasing and the punctuation. Any message will do
   that you haven't used that week.
2. A night puts up your note, then its answers, then any clue, and nothing else. An answer replies to
   your message, on the same landing. It's in its writer's own style, except that they pick up from
   your note the one habit that they never notice.
3. Each note has one true author, and the reveal reports that author correctly. A signature is never
   false, and the tenant is never an author. No move changes an earlier note, a guess about it or
   its author.

### Guesses

4. Nobody reads above their own landing, and everyone who passes an unsigned note makes one guess at
   it. They go only by its visible habits and the notes that they've seen, so neither its message nor
   any friend or enemy sways them.
5. A reader scores a note against each one that they remember. A habit in common gets a point, or two
   if they have an eye for it, or none if they never notice it. The best match wins, or the latest in
   a tie, and its supposed author is blamed. If nothing scores two, the attic tenant is. The reader
   remembers the new note under that name, so one mistake can lead to another.
6. Residents guess at their own notes too, since keeping quiet would give them away, but the reveal
   doesn't count those guesses. One who is taken in by your forgery of their own hand concludes that
   they wrote it in their sleep, and acts accordingly.
7. Every guess can show the resemblance behind it, from the morning or from the Noticeboard. Any note
   on the meeting's board opens too, there and at the reveal, and the chosen seat stays chosen. Before
   the accusation, it tells no more than it does on the Noticeboard.

### Friends and enemies

8. A message is cross, kind or pro-kettle. That and their own temper decide whether each reader of your
   note answers, retaliates with a prank or bakes a cake. A prank or a cake is meant for whoever they
   blame, and an answer always goes on the board. The residents' own notes are only guessed at.
9. A standing is exactly the cakes less the pranks left between two people. Each resident has one with
   each other resident, with you and with the tenant. It's the same from both sides, and starts each
   week at 0. Answers, and things left at one's own door, count for nothing. At 2 or more the pair are
   friends, and at −2 or less they're enemies.
10. Nobody leaves cake for an enemy, so enemies never make up. The baker eats it, and it's on no
    doorstep, changes no standing and earns no mischief. Eating isn't retaliating, so it doesn't spoil
    "A quiet word". Everyone acts on the standings of the night before, and a morning's deeds are then
    counted together.
11. Each morning announces the pairs who became friends or enemies, or stopped being friends. Neighbors
    draws who is which, and each card has that person's standings. Every standing opens to its cakes
    and pranks, and each of those opens the guess that led to it.

### The mystery and the meeting

12. On nights 2, 4 and 6, the kettle's owner leaves a clue, which is a pro-kettle note in disguise.
    Exactly one habit, the giveaway, is in all three. The owner is the only resident whose signed note
    has it.
13. Nothing but the clues hints at the owner, who follows the same rules as everyone else. A returning
    player can learn to tell the owner from the first clue alone, which is fair detective work.
14. After the seventh night you accuse someone, or own up. That's final, and the solution is given
    out only then.
15. No resident ever votes against themselves or a friend. A friend of yours votes as you do, unless you
    accuse them or one of their friends, yourself included. Every other vote goes by the notes.
16. By the notes, a pro-kettle note counts as one against whoever the voter blames for it, even if it's
    a confession. Against their enemy it counts as two, and a confession as three. Against a friend it
    counts for nothing. They accuse whoever else has the most against them, and the latest note settles
    a tie. With nothing against anyone else they abstain, even if they have an enemy.
17. Each resident has one vote, and so do you. The most votes convict, and a tie convicts nobody.
18. Until the accusation, Neighbors says how each resident would vote by the notes so far, whichever
    seat is chosen, and marks your friends. The meeting says how they'd vote with the chosen seat, and
    what the verdict would be. The reveal's votes are the same as that last forecast.
19. At the reveal, a vote says that it followed yours, or else lists the notes that the voter holds
    against the accused, by their day, their first words and what they counted for. Each opens that
    voter's guess. A voter who went by the notes, even to abstain, names the friends whom they blamed
    for a pro-kettle note and spared.

### Thinking it over

20. "Think it over" gives a line for each resident. It says whom they'd accuse by the notes if the note
    on the desk were pinned, with the cakes and pranks that it would bring. Where Neighbors now says
    otherwise, the line gives both. It marks those who would be your friend, and those who would stop
    being one. Nobody is shown accusing themselves or someone who would be their friend.
21. The lines leave out that night's clue, since the guesses at it would hint at the owner before it's
    up. On those nights the desk warns that the owner's note usually turns some of the votes.
22. Thinking changes nothing, and no line says whom anyone would blame for the note. The lines start
    folded each night and after a reload, and a look at another section leaves them as they were.

### The tenant

23. The seafarer and the phantom have faces of their own at the desk. Everywhere else there's one attic
    tenant, with one face, and a line for each rumor about them.
24. You can give the tenant any name, even a neighbor's. So that no two people go by one name,
    "(attic)" follows it everywhere but on their own door. The whole name shows there, and the cakes
    are piled to stay clear of it.

### Controls and saving

25. No note is pinned, and nobody is accused, unless you press the button for it, by pointer, Enter or
    Space. Enter on a tile or a seat chooses it, as Space does, and does nothing more.
26. The game and the note on your desk are kept in your browser, and its tabs share them. In a tab that
    has missed another's moves, a press that would move the game on, or start it over, only brings that
    tab up to date. The save may name the kettle's owner in plain text, and does. A game that was saved
    before there were standings is counted by these rules, even at its reveal.
27. "Start over" always asks first, and declining changes nothing. "Play another week" doesn't ask. Both
    clear the tenant's name. Any week, even the first, can have any owner and any giveaway.

### The screen

28. The page is made for windows from 360 to 1,920 pixels wide, and for a default font size from 16 to
    24 pixels. At those sizes no screen ever scrolls sideways, even as it appears. The text grows with
    the setting, and the tiles take more rows to keep their words whole. Only the tenant's name may
    break in the middle of a word, and words that are part of a drawing go by the drawing's size.
29. The seats have smaller lettering in a narrow panel. Where they take more than one row, the reveal's
    strings end at a row of faces above them.
30. Every score and every choice that can be seen in ordinary colors can be seen in high-contrast mode,
    in a dark theme or a light one. There a chosen tile is filled, and the focus is a ring. Notes keep
    their own paper and ink.

## What's proved

The proofs hold for every game that can be played, unless a step stops with an error. They take as
given where each resident lives, what they notice, how they write and what their temper is. They cover
what the game works out, and not what the page shows of it.

- **Notes.** Rules 1 to 3 are proved, and so is that the reveal's list for a person has each of their
  notes once, and no others.
- **Guesses.** Rules 4 and 5 are proved, and so is that the resemblance of rule 7 is the real one behind
  the guess.
- **Friends and enemies.** Rule 8 is proved. So are rule 9's count, the friends and enemies that it makes,
  and the list of cakes and pranks behind it. Of rule 10, it's proved which cakes are eaten, that they
  count in no standing, and that enemies stay enemies. It's also proved that no later night changes what
  was done, and that comparing two days finds just the pairs for rule 11 to announce. Choosing the right
  two days is only tested.
- **The mystery and the meeting.** Rules 12 and 14 to 17 are proved. So is which notes and which spared
  friends belong to a vote in rule 19.
- **Thinking it over.** The votes and the marks of rule 20 are proved to be those of the next morning,
  if you pin the note, except that the votes leave out the clue of rule 21. The vote after "instead of",
  and whom a line never accuses, are proved too.
- **The tenant.** It's proved that no two people go by one name, as rule 24 says.

The compiler also checks three things about the page.

- For rule 13, it refuses a screen that reads the owner straight from the game or the save, or that
  plays a night on a copy of the week. A screen could still work the owner out.
- For rule 22, it refuses a "Think it over" button that changes the game or the desk. That doesn't cover
  the unfolded lines.
- For rule 25, it lets only "Pin it up" ask the game to pin a note, and only the accusation's button ask
  it to accuse. That doesn't cover which presses set those buttons off.

## What's only tested

Everything else is only tested. That includes the mischief, the wording of the notes, saving, starting
over, the check for a tab that has fallen behind, and that the page passes on your choices and shows
what the rules worked out. The main tests go this far.

- Generated weeks are compared with second versions of guessing, standings, voting and thinking it
  over, which are written separately.
- Every guess of one week is opened, and those of its first three nights are followed back to a signed
  note. That week's notes are also opened at the meeting, and traced to their authors at the reveal.
- Every standing of two weeks is added up, and for two weeks each seat's forecast is compared with its
  reveal.
- For rule 13, games with different owners are compared for their words and faces, and for the lines of
  "Think it over" on all seven nights. Forecasts may differ only as the guesses at the clues call for.
- One week earns all ten kinds of mischief with each of the 25 pairs of an owner and a giveaway. The
  first night above is played with all 25 too.
- A note's paper, ink and strokes are read out of each place that draws one, for all eight papers and
  pens. Their pixels are checked only at the desk and in "Why?", so the tests could miss a style sheet
  that spoils a note somewhere else.
- For rule 24, the doors are tried with piles of up to ten cakes and names of up to 22 letters.
- For rule 28, each kind of screen of one week is measured in 33 windows by test/fit.py, and in 558 by
  slow/every_window.py. Its width is also followed through each animation, on an emulated phone.
- For rule 30, each kind of screen is compared with its ordinary colors, by its pixels, at 1,280 wide
  and in both of Chromium's themes.

Three things were seen only by eye, in screenshots. The larger layouts and the high-contrast ones look
right as a whole. The lines on Neighbors and the reveal's strings are easy to follow in high contrast.
A name of 22 W's is legible once it's squeezed onto its plate.

## Known limits

- Stet's pages are experimental, and this one has been tried only in Chromium. No real phone, Windows
  contrast theme or screen reader has been tried.
- The keyboard's focus is dropped in two places: when a guess is followed back to a signed note, and
  while "Listen" sings. Tab still works in both, and Escape still closes the note.
- Because of rule 21, at least one line of "Think it over" usually differs from the morning on nights
  2, 4 and 6. In random games, that happened on over 99%, 91% and 81% of those nights.
- Larger text narrows the panel a little. So near 720 and 1,024 pixels wide, the seats' names may not
  grow until the setting is above 20.
- The fit is measured in Liberation's fonts, which are as wide as Arial and Times. In one as wide as
  DejaVu Sans nothing scrolls sideways, but a few names break or spill.
- The tests check that the arias play and are in a kettle's range, but nobody has listened to them.

## The code

    stet prove             # proves the claims
    stet test              # runs the tests, some of them in Chromium
    stet test --scripts    # also checks colors, high contrast, fit and motion, by the scripts in test/
    slow/every_window.py   # checks the fit in many more windows, after `stet build`
    stet release           # writes the site to site/dist

In site/src, rules/ has the game and its claims, with no vars or views. game.stet holds what's saved,
and is the only file that may use the browser's storage. draft.stet edits the note being written.
views/ has the screens, which are given the owner only by `game.solution`. art/ has the drawings, and
the strokes of the handwriting, which needs no font. site/style.css has the palette, and lists the
widths at which the layouts switch.

A file's tests are beside it, and subjects such as saving and the keyboard have their own files in
site/src. To write a test of the page, start from helpers.tests and the weeks in rules/plots.tests. The
spec functions, rules/plain.tests, `plain_suspect` and the tests' own lists of colors and names repeat
the code on purpose, so keep them apart from what they check.

The scripts in test/ drive Chromium through chromium.py, for what Stet's page tests can't do. Most of
them visit the screens that test/weeks.py lists, so a new screen belongs there.

The page uses Stet's look, icons, tabs, dialogs and tooltips. It leaves out extra/data_table, since
its only grid is a set of radio buttons and has no records to sort or filter. The standings and the
forecast are short lists with no columns, and a standing opens as the browser's own `<details>`. It also
leaves out toasts, since a morning's news should stay until it has been read.
