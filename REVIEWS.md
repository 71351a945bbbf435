# Reviews

The bugs below have all been fixed, and the owner has settled the questions. README.md says what
holds today.

## 2027-01-08, at c147764

Two small bugs, both in How to play. None was found in the rules, the degrees or the saves.

### What was tried

All of it was on the built page, in Chromium.

- 98 random conversations (3,175 words sent, 233 keys worn out), with all six people and many seeds,
  against a separate model. It checked the costs, runners-up, lookalikes, peeks, hints, degrees,
  worn-out keys and endings, with reloads along the way. They all agreed, and no word took over
  0.4 s. The draw was only checked to kill letters of the next message that could be spared.
- The ticket's cases, Copy, and saves made by real builds of both older versions.
- Two tabs taking turns, a frozen tab, an older version's tab, full storage and a save cut short.
- Double clicks and taps, capitals, 12-key words, a 60-word conversation that ends at 672°, and
  screens from 320 to 1,300 wide.

### Bugs

1. **On a small phone, How to play opens with its beginning out of sight.**
   - Input: on a 375 by 667 screen, tap How to play.
   - Right answer: it opens at its heading. Its first sentence is the one that says what to do:
     "Some keys are dead, so type something close and press space."
   - What it did: it opened scrolled to the bottom, 141 pixels down, so that its first words are "and
     sends that, right or wrong." At 360 by 640, the whole first paragraph is hidden. You can scroll
     up to it. At 390 by 844 it all fits.

2. **After How to play is clicked and closed, Space opens it again, and doesn't send the word.**
   - Input: in Sam's first try, type `xorry`. With the mouse, click How to play, and then Got it.
     Press Space.
   - Right answer: "sorry" is sent. README.md has Space press a button only "if you've tabbed to" it,
     and Tab was never pressed.
   - What it did: How to play opened again, and `xorry` stayed unsent. More presses of Space only
     close it and open it. Nothing is lost, and the phone's own space bar still sends.

### For the owner to decide

1. **A tab that's still running the older version can wipe all six conversations.** README.md names
   this gap, but it takes no move: picking another person is enough. With such a tab open, finish Sam
   and send Mom two words in a new tab, and then click Alex in the old one. Both conversations go
   back to their first word, with no warning. Hearts are kept. Is that acceptable at each release?
2. **A double click or tap on Leave it gives up two words.** After `aorry o atw your goat`, it leaves
   both "sorry" and "cake", and the 14° for "cake" is gone before you've seen it offered. Should so
   quick a second press be ignored? That would slow someone who means to leave several.
3. **The key that you hammered can be passed over though the apology could spare it.** README.md
   names the search's gap, but now it also costs you another key. In Mom's first try,
   `z u musswd ypur paryy` and then `ddd ddd dzd` wears out Z, pressed once, and not D, pressed eight
   times. The search finds no way to "best" without D, but `bcsg` wins outright. The search misses
   the same way for D and O in Priya's first try. Is a wider search worth changing how saves replay?
4. **A word that you're done with still protects its keys.** In Sam's first try,
   `xorry o atw your cakw that waz rhdw of mw z z nakw yoj anothwr` and then `mmz mm mm` wears out Z,
   pressed once, and not M, pressed six times. Only "me" needs M, and it arrived as meant a message
   ago. Is it still a "needed word" in SPEC.md's sense?
5. **A save that can't be read loses every heart without a word,** as README.md says. With its last two
   characters cut off, a save with Sam forgiven opened as a new game. The browser keeps the old text,
   but the page never mentions it. Should it say so?

## 2027-01-08, a second look, at bd54666

Three more small bugs, all in how the page handles taps, scrolling and keys. None gives a wrong
correction or costs a heart. The code hasn't changed since the review above, so its findings stand.

### What was tried

All of it was on the released page, in Chromium, with touch emulated for phones and tablets. The
rules weren't checked against a model again.

- Focus and input: leaving the tab in mid-word, mixing clicks with real keys, held keys, arrows
  through the contacts, typing behind How to play, and letters from other alphabets.
- Layout: a scrolled thread, second taps on the last word, tablets, a phone on its side, the page
  once hearts are earned, large text, dark mode and forced colors.
- Saves: storage that's blocked, cleared in mid-game, or full and then freed, Back to a page that has
  fallen behind, and Try again in another tab. Moves were lost only where the page said that it
  couldn't save, or where storage was cleared.
- The heaviest play: twelve conversations of 60 wrong words, two for each person, with 12 keys to a
  word and up to 16 dead. No word took over 0.4 s, and each reopened in under 2 s with the same report.

### Bugs

1. **On a tablet, a second tap on the space bar can discard the conversation that it just finished.**
   - Input: on an 820 by 1180 touch screen, in Sam's first try, send
     `xorry o atw your cakw that waz rhdw of mw o wkll nakw yoj` and type `anothwr`. Tap the space
     bar 25 pixels from its left end and 5 from its top, and tap there again 0.6 s later.
   - Right answer: the second tap does nothing, as on a phone or a desktop. outro.stet says that it
     "presses no button", and SPEC.md promises a look at the finished conversation.
   - What it did: it pressed Try again, which now covers the top 10 pixels of that end of the bar.
     The conversation and its report were gone for good, before Sam's last line had arrived. The
     hearts were kept. It's the same at 1024 by 768. Taps less than half a second apart did no harm.

2. **Once the thread is scrolled up a little, what you send and what they answer stay out of sight.**
   - Input: on a 375 by 667 touch screen, in Sam's first try, send `xorry o atw your goat`. Drag the
     thread back a little (13 pixels is enough), and then send `camw` three times.
   - Right answer: sending shows your bubble and their answer, and then "You wore out your W key."
     The thread has room for only about four lines there, so scrolling back is ordinary.
   - What it did: the thread still ended at "“goat”? The lease says no pets." The three follow-ups,
     their answers, both notices and the next prompt were all below it, with only the scroll bar to
     say so. Ten more words didn't bring it down, and the farewell was hidden too. You can scroll
     down by hand. One notch of the wheel hides the notice on a desktop as well.

3. **After a visit to another tab, Space presses the last key that you clicked, and doesn't send.**
   - Input: in Sam's first try, click the phone's keys `xorry` with the mouse. Switch to another
     browser tab and back, and press the real Space.
   - Right answer: "sorry" is sent, as it is without the visit. README.md has Space press a button
     only "if you've tabbed to" it.
   - What it did: the word became `xorryy`, and another Space made it `xorryyy`. If the last click
     was on the phone's Backspace, Space erases a letter. The phone's own space bar still sends. This
     breaks the same rule as bug 2 of the first review, but needs no dialog.

### For the owner to decide

1. **Should the whole keyboard still fit 375 by 667 once you have an ending?** The row of hearts
   pushes the phone down, so the bottom 11 of the 36 pixels of Space, Peek and Hint are off the
   screen. They still work, and the last try's warning is in view.
2. **Should the page work with large text, or forced colors?** With the browser's font at 24 pixels on
   375 by 667, the thread has no height while a word is on offer, so no answer can be read then. With
   forced colors, a dead key differs from a working one only by its tilt and a faint crack.
