# Reviews

## 2027-01-09, of bbc9d2f

One small bug, in how the page is drawn, and one choice for the owner. No fault was found in the rules
or in saving.

### Bug: in high-contrast mode, every score shows as 0, and no tile shows as chosen

Seen in Chromium with `forced-colors: active` and a dark scheme emulated, which is what a Windows
contrast theme sets.

- **Input.** On Monday, choose "Complain", Letterhead, Fountain pen, Yo, Clinical and Exclaiming, and
  pin it in the lobby. In the morning, press Dex's "Why?".
- **Right answer.** The pen scores two, and Mrs. Pym's best score is 2 of 5, so those dots are filled,
  as they are in ordinary colors. SPEC.md says that every guess can show the resemblance behind it.
- **What it did.** Every dot is empty: on all five "Why?" buttons, beside each habit, and under
  "Everyone's best score". So Mrs. Pym shows 0 of 5, below a sentence that says 2 of 5.
- **At the desk,** in the same mode, the chosen message, habits and landing should stand out. They look
  just like the other tiles, so the choices can be told only from the note and the building's picture.

### For the owner to decide: on nights 2, 4 and 6, "Think it over" seldom matches the morning

The lines leave out the note that the kettle's owner pins on those nights. README.md says so and gives
a good reason, since counting it would hint at the owner. But the desk says only that it "may turn a
vote", and it usually turns some. A player can spend a message on votes that never come.

- **Input.** The kettle is Mr. Grimsby's, and the giveaway is his paper. Pin "Complain" in the lobby,
  written like yourself. On Tuesday, think over "Confess" in the lobby, written like Dex, and pin it.
- **The lines** say that Dex would abstain, and that the other four would accuse Dex.
- **In the morning** only Mrs. Pym accuses Dex. Mr. Grimsby accuses Madame Valeska, Dex accuses Mrs. Pym,
  Dr. Rao accuses Mr. Grimsby, and Madame Valeska accuses Dr. Rao. The confession is used up.
- **How often.** In the model described below, with 5,000 random games for each night, some line
  differed from the morning on over 99% of Tuesdays, 91% of Thursdays and 81% of Saturdays. On average
  3.8, 2.0 and 1.4 of the five lines did.

Is that what you want, and is the desk's warning strong enough?

### What was tried

All of it was on the release build, in Chromium. No other browser, real phone or screen reader was tried.

- **The proved rules.** 142 random weeks were played through the page and compared with a separate model.
  Its guessing, standings and voting were written from README.md's rules, and its tables and clues copied
  from the code. That covered each night's lines, each morning's guesses, deeds and news, the standings,
  six guesses' evidence a week, the forecast for every seat, the verdict and each note's author. Nothing
  differed.
- **Doing it twice.** Double clicks and double taps on "Think it over", "Pin it up" and "Wait for
  nightfall", and Enter held on "Pin it up" and "Start over". None made a second move or changed the desk.
- **Saved work.** Two tabs, coming Back to a tab after another had played, "Start over" left open while
  another tab pinned a note, full storage, a save cut short, and one with its moves repeated.
- **The tenant's name.** A neighbor's, blanks, markup, emoji past the limit, Hebrew, invisible characters
  and Japanese input.
- **The screen.** Each stage, the Noticeboard, Neighbors and "Why?", from 360 to 1,920 pixels wide with the
  widest name, and the desk in dark mode. At 320 pixels, less a scrollbar, the reveal scrolled sideways.
- **The keyboard.** Following a guess back to a signed note drops the focus, but Tab and Escape still work.
- **What's called proved.** Slips were planted in a copy. The compiler refused a second view that pins, a
  view that reads the owner or the save, and a "Think it over" button that changes the desk. `stet prove`
  still passed when the unfolded lines changed the desk or started the week over, when "Pin it up" pinned
  on another landing, when game.stet refused every note, and when it left Dex's deeds out of the standings.
