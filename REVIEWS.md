# Reviews

## 2027-01-08, at c147764

Two small bugs, both in How to play. None was found in the rules, the degrees or the saves.

### What was tried

All of it was on the built page, in Chromium.

- 98 random conversations (3,175 words sent, 233 keys worn out), with all six people and many seeds,
  against a separate model. It checked the costs, runners-up, lookalikes, peeks, hints, degrees,
  worn-out keys and endings, with reloads along the way. They all agreed, and no word took over
  0.4 s. The draw was only checked to kill letters of the next message that could be spared.
- The ticket's cases, Copy, and saves made by real builds of both older versions.
- Two tabs taking turns, a frozen tab, an older version's tab, full storage and a save cut short.
- Double clicks and taps, capitals, 12-key words, a 60-word conversation that ends at 672°, and
  screens from 320 to 1,300 wide.

### Bugs

1. **On a small phone, How to play opens with its beginning out of sight.**
   - Input: on a 375 by 667 screen, tap How to play.
   - Right answer: it opens at its heading. Its first sentence is the one that says what to do:
     "Some keys are dead, so type something close and press space."
   - What it did: it opened scrolled to the bottom, 141 pixels down, so that its first words are "and
     sends that, right or wrong." At 360 by 640, the whole first paragraph is hidden. You can scroll
     up to it. At 390 by 844 it all fits.

2. **After How to play is clicked and closed, Space opens it again, and doesn't send the word.**
   - Input: in Sam's first try, type `xorry`. With the mouse, click How to play, and then Got it.
     Press Space.
   - Right answer: "sorry" is sent. README.md has Space press a button only "if you've tabbed to" it,
     and Tab was never pressed.
   - What it did: How to play opened again, and `xorry` stayed unsent. More presses of Space only
     close it and open it. Nothing is lost, and the phone's own space bar still sends.

### For the owner to decide

1. **A tab that's still running the older version can wipe all six conversations.** README.md names
   this gap, but it takes no move: picking another person is enough. With such a tab open, finish Sam
   and send Mom two words in a new tab, and then click Alex in the old one. Both conversations go
   back to their first word, with no warning. Hearts are kept. Is that acceptable at each release?
2. **A double click or tap on Leave it gives up two words.** After `aorry o atw your goat`, it leaves
   both "sorry" and "cake", and the 14° for "cake" is gone before you've seen it offered. Should so
   quick a second press be ignored? That would slow someone who means to leave several.
3. **The key that you hammered can be passed over though the apology could spare it.** README.md
   names the search's gap, but now it also costs you another key. In Mom's first try,
   `z u musswd ypur paryy` and then `ddd ddd dzd` wears out Z, pressed once, and not D, pressed eight
   times. The search finds no way to "best" without D, but `bcsg` wins outright. The search misses
   the same way for D and O in Priya's first try. Is a wider search worth changing how saves replay?
4. **A word that you're done with still protects its keys.** In Sam's first try,
   `xorry o atw your cakw that waz rhdw of mw z z nakw yoj anothwr` and then `mmz mm mm` wears out Z,
   pressed once, and not M, pressed six times. Only "me" needs M, and it arrived as meant a message
   ago. Is it still a "needed word" in SPEC.md's sense?
5. **A save that can't be read loses every heart without a word,** as README.md says. With its last two
   characters cut off, a save with Sam forgiven opened as a new game. The browser keeps the old text,
   but the page never mentions it. Should it say so?
