# Reviews

## 2027-01-09, of bbc9d2f

One small bug, in how the page is drawn, and one choice for the owner. No fault was found in the rules
or in saving.

### Bug: in high-contrast mode, every score shows as 0, and no tile shows as chosen

Seen in Chromium with `forced-colors: active` and a dark scheme emulated, which is what a Windows
contrast theme sets.

- **Input.** On Monday, choose "Complain", Letterhead, Fountain pen, Yo, Clinical and Exclaiming, and
  pin it in the lobby. In the morning, press Dex's "Why?".
- **Right answer.** The pen scores two, and Mrs. Pym's best score is 2 of 5, so those dots are filled,
  as they are in ordinary colors. SPEC.md says that every guess can show the resemblance behind it.
- **What it did.** Every dot is empty: on all five "Why?" buttons, beside each habit, and under
  "Everyone's best score". So Mrs. Pym shows 0 of 5, below a sentence that says 2 of 5.
- **At the desk,** in the same mode, the chosen message, habits and landing should stand out. They look
  just like the other tiles, so the choices can be told only from the note and the building's picture.

### For the owner to decide: on nights 2, 4 and 6, "Think it over" seldom matches the morning

The lines leave out the note that the kettle's owner pins on those nights. README.md says so and gives
a good reason, since counting it would hint at the owner. But the desk says only that it "may turn a
vote", and it usually turns some. A player can spend a message on votes that never come.

- **Input.** The kettle is Mr. Grimsby's, and the giveaway is his paper. Pin "Complain" in the lobby,
  written like yourself. On Tuesday, think over "Confess" in the lobby, written like Dex, and pin it.
- **The lines** say that Dex would abstain, and that the other four would accuse Dex.
- **In the morning** only Mrs. Pym accuses Dex. Mr. Grimsby accuses Madame Valeska, Dex accuses Mrs. Pym,
  Dr. Rao accuses Mr. Grimsby, and Madame Valeska accuses Dr. Rao. The confession is used up.
- **How often.** In the model described below, with 5,000 random games for each night, some line
  differed from the morning on over 99% of Tuesdays, 91% of Thursdays and 81% of Saturdays. On average
  3.8, 2.0 and 1.4 of the five lines did.

Is that what you want, and is the desk's warning strong enough?

### What was tried

All of it was on the release build, in Chromium. No other browser, real phone or screen reader was tried.

- **The proved rules.** 142 random weeks were played through the page and compared with a separate model.
  Its guessing, standings and voting were written from README.md's rules, and its tables and clues copied
  from the code. That covered each night's lines, each morning's guesses, deeds and news, the standings,
  six guesses' evidence a week, the forecast for every seat, the verdict and each note's author. Nothing
  differed.
- **Doing it twice.** Double clicks and double taps on "Think it over", "Pin it up" and "Wait for
  nightfall", and Enter held on "Pin it up" and "Start over". None made a second move or changed the desk.
- **Saved work.** Two tabs, coming Back to a tab after another had played, "Start over" left open while
  another tab pinned a note, full storage, a save cut short, and one with its moves repeated.
- **The tenant's name.** A neighbor's, blanks, markup, emoji past the limit, Hebrew, invisible characters
  and Japanese input.
- **The screen.** Each stage, the Noticeboard, Neighbors and "Why?", from 360 to 1,920 pixels wide with the
  widest name, and the desk in dark mode. At 320 pixels, less a scrollbar, the reveal scrolled sideways.
- **The keyboard.** Following a guess back to a signed note drops the focus, but Tab and Escape still work.
- **What's called proved.** Slips were planted in a copy. The compiler refused a second view that pins, a
  view that reads the owner or the save, and a "Think it over" button that changes the desk. `stet prove`
  still passed when the unfolded lines changed the desk or started the week over, when "Pin it up" pinned
  on another landing, when game.stet refused every note, and when it left Dex's deeds out of the standings.

## 2027-01-09, a second review, of 6a024cb

Two small bugs, both in layout, and one choice for the owner. Again, no fault was found in the rules or
in saving. The code hasn't changed since the first review, so its bug and its question still stand.

### Bug: on common phones, the reveal is wider than the screen

Seen in Chromium emulating a touch phone, 412 by 915 pixels, with no name on the doorbell.

- **Input.** With Mr. Grimsby's kettle, and his paper as the giveaway, pin these in the lobby: "Complain"
  and "Threaten" like Dex, "Insinuate" like a phantom, "Invite to tea" and "Offer earplugs" like yourself,
  "Review it" like a seafarer, and "Confess" like Dr. Rao. Own up, which ends the week with three stamps.
- **Right answer.** The page is 412 pixels wide, like the screen. README.md lists the sections' fit on a
  phone among the things that are tested.
- **What it did.** The page is 446 wide, and a swipe slides it 34 pixels sideways. It was still that wide
  after 20 seconds, and after swiping down to its foot. Your signed note, opened under "You wrote 8
  notes", hung over the screen's right edge. In other runs the width came right after a note had been
  opened and closed.
- **Where else.** The same week is 397 wide on a 390 screen, and 455 on a 430 one. A week with all ten
  stamps also overflows at 375 and 844. Both weeks fit at 360. With reduced motion, the first fits at 412.
  In a desktop window of a phone's width, any overflow is gone within three seconds.

### Bug: with larger text, "Think it over" runs off the desk

- **Input.** Set Chromium's default font size to 24 pixels ("Very large"), and open Monday's desk in a
  window 1,280 pixels wide.
- **Right answer.** Both buttons are inside the panel and the tiles can be read, as they are at 16 pixels.
  The desk's text follows that setting, so its layout should too.
- **What it did.** "Think it over" sticks 52 pixels out of the panel and past the window's edge, so the page
  scrolls sideways. Nineteen words break in the middle, as in "Notepa/d" and "Sympathi/ze", and "A seafarer"
  overlaps "A phantom". The button still works.
- **Where else.** At 20 pixels ("Large"), the button is out of the panel on tablets from 744 to 1,180 wide,
  and the page scrolls sideways from 744 to 810. At the usual 16, only "Questioning" breaks, at 720 and 1,024.

### For the owner to decide: Tuesday's clue alone names the owner

The meeting tells the player to compare three clues, and README.md invites another week. But each of the
25 kettles has its own Tuesday clue, and they follow a pattern. That clue has one of Mr. Grimsby's habits
only when the kettle is his, and one of yours only when it isn't. So a player who has noticed can convict
or clear him on Wednesday morning, from one note. Rule 9 allows it, since it's a clue. Should the mystery
last longer for someone who plays again?

### What was tried

All of it was on the release build, in Chromium. No other browser, real phone or screen reader was tried.

- **What the first review didn't compare.** 95 random weeks were played in one tab, with no reload, beside
  a separate model whose tables and clues were copied from the code. It checked each morning's stamps, the
  doorsteps and their piles, the believers, the number of rumors, each resident's view of the Noticeboard,
  the final stamps and who was fooled. Four scenes a week were also compared with a fresh load of the same
  save. Nothing differed. The week that earns all ten kinds of mischief does so with all 25 kettles.
- **Drawing.** All 4,608 mixes of message, pen, phrasing and punctuation stay on the paper.
- **Other double presses.** "Accuse", "Play another week", "Go to the meeting", both answers to "Start over"
  and a note's Close, at 13 sizes, by mouse or touch. No second press changed the game or the desk.
- **Storage.** With it blocked, the page says so and a whole week can be played. Quitting the browser keeps
  the game and the desk. Clearing the site's data under an open tab starts a new week.
- **The screen.** "Why?" on a phone held sideways, and the morning, Neighbors and "Start over" in dark mode.
  With the processor slowed six times, the slowest press on a board of 28 notes took half a second.
- **The keyboard.** The arrows skip used messages, and the caret stays put in the tenant's name. "Listen"
  drops the focus while it sings, but Tab goes on from the right place.
