# Signed, a Neighbor

Somebody's kettle sings opera at three in the morning, and the building communicates only by notes.
You have seven nights and one anonymous note a night. Your five neighbors blame each note on whoever
it looks like, and then answer it, retaliate, or leave cake at that person's door.

- **At night,** choose a message, a paper, a pen, a greeting, a phrasing and a way to punctuate, and
  a landing to pin it on. Copy a neighbor, mix several, or invent a tenant for the empty attic.
- **In the morning,** see who blamed whom. "Why?" lays your note beside the one it reminded them of.
- **At the meeting,** everyone votes on whose kettle it is, and every note's true author is revealed.
  The real owner has left three disguised notes, and one habit gives them away.

There are ten kinds of mischief to try for along the way. The game is kept in your browser.

    stet run --watch    # serves it at http://127.0.0.1:8080, and needs Node 22.15 or later
    stet prove          # proves the claims
    stet test           # runs the tests, a few of them in Chromium
    stet release        # writes the site to site/dist

It's written in Stet, whose pages are experimental. It has been tried only in Chromium.

## The rules

1. **Residents guess only from a note's visible features and the notes that they've seen.** A reader
   scores a note against each one they remember: a point for each habit in common, two for the one
   they have an eye for, and none for the one they never notice. The best match wins, or the latest
   of them in a tie, and its supposed author is blamed. If nothing scores two, the attic is. The
   reader then remembers the new note under that name, so one mistake can lead to another. Nobody
   reads above their own landing.
2. **Every guess can show the resemblance behind it,** from the morning or from the noticeboard.
3. **Each note has one true author, and the reveal reports that author correctly.**

The brief left the rest open, and these are the choices made.

- A message can be used once a week. Its tone and the reader's temper decide what the reader does.
- Only your notes get answers, pranks and cakes. The residents' own notes are just guessed at.
- A resident who answers picks up one habit from your note, which is the one they never notice.
- Residents guess at their own notes by the same rule, since keeping quiet would give them away. The
  reveal doesn't count those guesses. One who is taken in by a forgery of their own hand concludes
  that they wrote it in their sleep, and acts accordingly.
- At the meeting, each resident accuses whoever else they blame for the most pro-kettle notes, with
  a confession counting as three. You have one vote too, and a tie convicts nobody.

## What's proved

These hold for every game that can be played.

- Each guess on the board is the one that follows from the note's style and from what its reader
  remembered at the time. The board holds no true authors, apart from the signatures on show.
- Everyone who passes a note forms a view of who wrote it, and nobody else does.
- Every guess points to an earlier note on a landing that its reader passes, with the score that the
  two notes really have, and no earlier note that they passed scores higher. If that score is two or
  more, the suspect is whoever they blamed for that note. Otherwise it's the attic tenant.
- Each note has one recorded author, and later play never changes it. Your note is recorded as
  yours, an answer as the work of a resident who says those words, and a disguised note as the
  owner's. The tenant is never an author. The reveal's list for a person has their notes and no others.
- Each reader of your note does one thing about it, as their temper says, at their suspect's door.
- Exactly one habit is in all three of the owner's notes, and no other resident has it.
- No resident accuses themselves, or anyone they suspect less than somebody else.

## What's only tested

- The scoring itself, and that ties go to the latest note. The proofs use the same scoring as the
  game, so generated weeks are also compared with a second version that's written separately.
- Which landings each resident passes, how much suspicion a note carries, the verdict, and the count
  of readers who were fooled.
- The mischief, including one week that earns all ten with each of the 25 possible kettles.
- The wording of notes, and that it fits on the paper.
- Everything that the page draws and says, including that the reveal shows the proved lists. So are
  saving, reloading, two tabs at once, and the fit of the sections on a phone.

The tests check that the arias play and are in a kettle's range. Nobody has listened to them.

## The code

In site/src, rules/ has the game and its claims, with no vars or views. game.stet holds the saved
game, and draft.stet the note being written. views/ has the screens, and art/ the drawings. The
handwriting is the page's own, drawn from the strokes in art/alphabet.txt, so it needs no font.

The page uses Stet's look, icons, tabs, dialogs and tooltips. It leaves out extra/data_table, since
its only grid is a set of radio buttons and has no records to sort or filter. It also leaves out
toasts, since a morning's news should stay until it has been read.
