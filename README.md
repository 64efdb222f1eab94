# Signed, a Neighbor

Somebody's kettle sings opera at three in the morning, and the building communicates only by notes.
You have seven nights and one anonymous note a night. Your five neighbors blame each note on whoever
it looks like, and then answer it, retaliate, or leave cake at that person's door. Cakes make friends,
pranks make enemies, and both decide how the building votes.

- **At night,** choose a message, a paper, a pen, a greeting, a phrasing and a way to punctuate, and
  a landing to pin it on. Copy a neighbor, mix several, or invent a tenant for the empty attic.
  "Think it over" says what the note would do to the vote.
- **In the morning,** see who blamed whom. "Why?" lays your note beside the one it reminded them of.
- **At the meeting,** everyone votes on whose kettle it is, and every note's true author is revealed.
  The real owner has left three disguised notes, and one habit gives them away.

There are ten kinds of mischief to try for along the way. The game is kept in your browser, and so
is the note on your desk.

    stet run --watch       # serves it at http://127.0.0.1:8080, and needs Node 22.15 or later
    stet prove             # proves the claims
    stet test              # runs the tests, a few of them in Chromium
    stet test --scripts    # also checks colors, high contrast, fit and motion, by the scripts in test/
    slow/every_window.py   # checks the fit in many more windows, after `stet build`
    stet release           # writes the site to site/dist

It's written in Stet, whose pages are experimental. It has been tried only in Chromium.

The page is made for windows from 360 to 1,920 pixels wide, and for a default font size from 16 to 24
pixels. It's also made for high-contrast mode, in a dark theme or a light one.

## The rules

1. **Residents guess only from a note's visible features and the notes that they've seen.** A reader
   scores a note against each one they remember: a point for each habit in common, two for the one
   they have an eye for, and none for the one they never notice. The best match wins, or the latest
   of them in a tie, and its supposed author is blamed. If nothing scores two, the attic is. The
   reader then remembers the new note under that name, so one mistake can lead to another. Nobody
   reads above their own landing.
2. **Every guess can show the resemblance behind it,** from the morning or from the noticeboard.
3. **Each note has one true author, and the reveal reports that author correctly.**
4. **No note is pinned, and nobody is accused, unless the player pressed the button for it,** by
   pointer, Enter or Space. Enter on a tile or a seat chooses it, as Space does, and does nothing more.
5. **Before the accusation, opening a note at the meeting tells no more than the Noticeboard does.**
   Any note on the meeting's board opens, there and at the reveal, and the chosen seat stays chosen.
6. **A standing is exactly the cakes less the pranks left between two people, and the page can show
   every one.** Each resident has one with each other resident, with you and with the tenant. It's the
   same from both sides, and starts each week at 0. Answers, and things left at one's own door, count
   for nothing. At 2 or more the pair are friends, and at −2 or less they're enemies.
7. **Nobody leaves cake for an enemy.** They eat it, so it's on no doorstep, changes no standing and
   earns no mischief. Everyone acts on the standings of the night before, and a morning's deeds are
   then counted together.
8. **No resident ever votes against themselves or a friend.** A friend of yours votes as you do, unless
   you accuse them or one of their friends, yourself included. Every other vote goes by the notes. A
   pro-kettle note counts as one against whoever the voter blames for it, even a confession. Against
   their enemy it counts as two, and a confession as three. Against a friend it counts for nothing.
   They accuse whoever else has the most against them, the latest note settles a tie, and with nothing
   against anyone else they abstain. You have one vote too. The most votes convict, and a tie convicts
   nobody.
9. **Friends and enemies never sway a guess, and nothing but the clues hints at the kettle's owner,**
   who follows the same rules as everyone else.
10. **Thinking it over changes nothing, and counts by the meeting's rules.** It gives a line for each
    resident: whom they'd accuse by the notes if the note on the desk were pinned, with the cakes and
    pranks that it would bring. Where Neighbors now says otherwise, the line gives both. It marks those
    who would be your friend, and those who would stop being one. Nobody is shown accusing themselves
    or someone who would be their friend, and no line says whom anyone would blame for the note.
11. **Every score and every choice that can be seen in ordinary colors can be seen in high-contrast
    mode.** There a chosen tile is filled, and the focus is a ring. Notes keep their own paper and ink.
12. **At those widths and font sizes, no screen ever scrolls sideways,** even as it appears. The text
    grows with the setting, and the tiles take more rows to keep their words whole. Only the tenant's
    name may break in the middle of a word. Words that are part of a drawing go by the drawing's size.

The brief left the rest open, and these are the choices made.

- A message can be used once a week. Its tone and the reader's temper decide what the reader does.
- Only your notes get answers, pranks and cakes. The residents' own notes are just guessed at.
- A resident who answers picks up one habit from your note, which is the one they never notice.
- Residents guess at their own notes by the same rule, since keeping quiet would give them away. The
  reveal doesn't count those guesses. One who is taken in by a forgery of their own hand concludes
  that they wrote it in their sleep, and acts accordingly.
- Each morning announces the pairs who became friends or enemies, or stopped being friends. Enemies
  never make up, since no cake passes between them. Eating a cake isn't retaliating, so it doesn't
  spoil "A quiet word".
- Neighbors draws who is friends or enemies with whom, and each card has that person's standings. A
  standing opens to its cakes and pranks, and each of those opens the guess that led to it.
- Until the accusation, Neighbors says how each resident would vote on the notes so far, whichever seat
  is chosen, and marks your friends. The meeting says how they'd vote with the chosen seat, and what
  the verdict would be. The reveal's votes are the same as that last forecast.
- The lines of "Think it over" start folded each night and after a reload. A look at another section
  leaves them as they were.
- Those lines leave out the note that the owner is about to pin on nights 2, 4 and 6, since the guesses
  at it would hint at the owner before the clue is up (rule 9). On those nights the desk warns that
  it usually turns some of the votes.
- A returning player can learn to tell the owner from Tuesday's clue alone. That's fair detective work,
  so the clues stay as they are.
- At the reveal, a vote says that it followed yours, or else lists the notes that the voter holds
  against the accused, by their day, their first words and what they counted for. Each opens that
  voter's guess. A voter who went by the notes, even to abstain, names the friends whom they blamed
  for a pro-kettle note and spared.
- The seats have smaller lettering in a narrow panel. Larger text narrows the panel a little, so near 720
  and 1,024 pixels wide their names may not grow until the setting is above 20. Where the seats take more
  than one row, the reveal's strings end at a row of faces above them.
- A game that was saved before there were standings is counted by these rules, even at its reveal.
- The seafarer and the phantom have faces of their own at the desk. Everywhere else there's one attic
  tenant, with one face, and a line for each rumor about them.
- The tenant can be given any name, even a neighbor's, so "(attic)" follows it everywhere but on their
  own door. The whole name shows there, and the cakes are piled to stay clear of it.
- "Start over" always asks first, and declining changes nothing. "Play another week" doesn't ask. Both
  clear the tenant's name. A new week can have any owner and any giveaway, and so can the first.
- The save may name the kettle's owner in plain text, and does.
- Tabs share one game and one desk. In a tab that has missed another's moves, a press that would move
  the game on, or start it over, only brings that tab up to date.

## What's proved

These hold for every game that can be played, unless a step stops with an error. They take as given
where each resident lives, what they notice, how they write and what their temper is.

The proofs cover the rules. Of the page around them, the compiler checks just the few things named below.
It's only tested that the page passes on the note and the seat that you chose, saves the game, and shows
what the rules worked out.

**Guesses**

- Everyone who passes an unsigned note makes one guess about it. Nobody reads above their own landing.
- Only the styles and signatures that a reader has seen sway their guess. Changing what any note
  says, or anything about a note that's upstairs or still to come, leaves the guess the same. So no
  standing sways one.
- Every guess points to the best match among the earlier notes that its reader passed, scored as rule 1
  says, or to the latest of them in a tie. With two points or more, the suspect is whoever they blamed
  for that note. Otherwise it's the attic tenant.

**Notes and their authors**

- A night puts up your note unchanged, then an answer from each reader whose temper calls for
  one, then on nights 2, 4 and 6 the owner's note, and nothing else.
- An answer is its writer's reply to that night's message, on the same landing. It's in their own
  style, apart from the habit that they never notice, which is your note's.
- Each reader of your note answers, retaliates or bakes, as their temper says. A prank or a cake is meant
  for whoever they blame, and an answer always goes up on the board.
- Each note has one author. Yours is you, an answer's is its writer, a disguised note's is the owner,
  and a signature is never false. The tenant is never an author. The reveal's list for a person has
  each of their notes once, and no others.
- No two people go by one name, whatever is on the doorbell. Only the tenant's has the word "attic".
- No move changes an earlier note, a guess about it or its author. Starting over replaces the whole game,
  and is only tested.
- At night, the rules accept any note with an unused message. Before that, the page checks that your tab
  hasn't fallen behind another, and that check is only tested.
- The compiler lets only "Pin it up" ask the game to pin a note, and only the accusation's button ask it
  to accuse. Which presses set those buttons off is only tested.

**Friends and enemies**

- A standing is the cakes less the pranks that either has left at the other's door, and is the same from
  both sides. Answers, eaten cakes and things at one's own door aren't in it. The list behind it has
  just those cakes and pranks, in order. Friends are at 2 or more, and enemies at −2 or less.
- A cake is eaten exactly when its baker and their suspect were enemies before that note went up.
  Nothing else is eaten, no later night changes what was done, and enemies stay enemies.
- Comparing two days finds just the pairs who became, or stopped being, friends or enemies. That the
  morning's news compares the right two days is only tested.

**The mystery and the meeting**

- By the meeting, all three of the owner's notes are up. Exactly one habit is in all three, and the
  owner is the only resident whose signed note has it.
- The solution is given out after the seventh night and your accusation, and never before. The
  accusation is final.
- The compiler refuses a screen that reads the owner straight from the game or the save, or that plays
  a night on a copy of the week. A screen could still work the owner out, so it's only tested that none
  gives a hint.
- No resident votes against themselves or a friend, whomever you accuse. Unless they're following you,
  they accuse nobody without a pro-kettle note, not even an enemy.
- A resident follows your vote exactly when they're your friend, and you accuse neither them nor a
  friend of theirs. Otherwise they go by the notes, each of which counts as rule 8 says.
- By the notes, nobody accuses someone they suspect less than somebody else, and they abstain only if
  they have nothing against anyone else. Between equal suspects, the accused is the one whom they blame
  for the latest pro-kettle note.
- A voter's evidence is the pro-kettle notes that they passed and blamed on the accused, and no others.
  Those whom they spared are just the friends whom they blamed for such a note.
- Each resident's vote, and yours, is counted once. Whoever has more than anyone else is convicted, and
  a tie convicts nobody.

**Thinking it over**

- On nights 1, 3, 5 and 7, each line gives the vote that its resident will have by the notes in the
  morning, if you pin the note.
- On nights 2, 4 and 6, it gives that vote without the owner's new note, so the morning's vote may differ.
  REVIEWS.md found that at least one usually does.
- The vote after "instead of" is the resident's vote by the notes so far.
- On every night, "Would be your friend" marks just those who will be your friends in the morning.
  "Would stop being your friend" marks just those who are your friends now, and won't be then.
- No line has anyone accuse themselves, or someone who will be their friend in the morning.
- The compiler refuses a "Think it over" button that changes the game or the note on the desk. That the
  unfolded lines don't change them is only tested.

## What's only tested

- That a note is drawn in the style that it's guessed from. The tests read the paper, the ink and the
  strokes out of each place that draws one, in a week that has all eight papers and pens. The note on
  the desk and both notes in "Why?" are also checked by their pixels, for each paper's and pen's color.
  The tests could miss a style sheet that spoils a note somewhere else.
- The wording of notes, that each habit of language shows in it, and that it fits on the paper.
- That the page shows the proved evidence. One test opens every guess of a whole week, and another
  follows each reader's guesses back to a signed note.
- That the reveal shows the proved authors, at both ends of every string, for one whole week.
- That nothing but the clues hints at the owner. Games with different owners are compared for their
  words and faces, and a resident who sees their own hand says the same whether guilty or not. The
  forecast may differ, but only as the guesses at the clues call for.
- That the page shows the proved standings, from 0 in a new week. For two whole weeks, every one is
  opened and added up. The picture's lines are traced to their faces, and its names measured on a phone.
- That the reveal's votes and verdict are the last forecast's, for every seat in two weeks. Both call
  the same proved functions.
- That the desk shows the proved lines for the note that's on it, says "instead" only where a vote
  differs, and starts them folded each night.
- That thinking it over hints at the owner on no night. On each of the seven, for all five owners, the
  lines are compared with a second version that leaves out the owner's next note, and the rest of the
  desk has to read the same.
- That a note on the meeting's board tells just what it does on the Noticeboard, for one whole week.
- That a new week can have any owner and any giveaway, for a newcomer and after starting over.
- That Enter on a tile or a seat only chooses it, and that "Start over" asks first.
- That a vote's links read differently, the count of readers who were fooled, and the piles at each door.
- That no cake or prank touches a door's plate, for piles of up to ten cakes and names of up to 22 letters.
- High contrast, by the pixels of each kind of screen at 1,280 wide, in both of Chromium's themes. Every
  word, drawing and mark of a score or a choice is compared with how it shows in ordinary colors.
- That nothing scrolls sideways, spills, overlaps or breaks a word, on each kind of screen of one week.
  The gate tries 33 windows, with 16, 20 and 24 pixel text, and slow/every_window.py tries 558, with
  every size between. The page's width is also checked through each animation, on an emulated phone.
- The mischief, including one week that earns all ten with each of the 25 possible kettles.
- Everything else that the page draws and says, and that its buttons make the moves they name. So are
  saving, reloading, two tabs at once, a tab that has fallen behind, the fit of the sections, the four
  tabs, the desk's lines and a long name on a phone, and that the keyboard's focus stays in sight at the
  desk.

Generated weeks are also compared with second versions of guessing, standings and voting, which are
written separately. So is what thinking it over says on each of their nights.

These were checked only by eye, in screenshots: that the larger layouts and the high-contrast ones look
right as a whole, that the lines in Neighbors' picture and the reveal's strings are easy to follow in high
contrast, and that a name of 22 W's is legible once it's squeezed onto its plate. No real phone or Windows
contrast theme has been tried. The fit is measured in Liberation's fonts, which are as wide as Arial and
Times. In one as wide as DejaVu Sans nothing scrolled sideways, but a few names broke or spilled.

The tests check that the arias play and are in a kettle's range. Nobody has listened to them.

## The code

In site/src, rules/ has the game and its claims, with no vars or views. game.stet holds what's
saved, and draft.stet edits the note being written. views/ has the screens, and art/ the drawings. The
handwriting is the page's own, drawn from the strokes in art/alphabet.txt, so it needs no font.
A view is given the owner only by `game.solution`, and only game.stet may use the browser's storage.

Stet's page tests can't force colors, set the default font size or size a page as a phone does. So
test/chromium.py drives Chromium for the scripts that need those, and test/measures.js measures the page.
They visit the screens that test/weeks.py lists, so a new screen belongs there.

The page uses Stet's look, icons, tabs, dialogs and tooltips. It leaves out extra/data_table, since
its only grid is a set of radio buttons and has no records to sort or filter. The standings and the
forecast are short lists with no columns, and a standing opens as the browser's own `<details>`. It also
leaves out toasts, since a morning's news should stay until it has been read.
