# Sorry for the Typos

A word puzzle. You owe six people an apology, but your phone has dead keys, and it replaces
everything you type with the nearest of its 2,000 or so words. Make the typos that it will fix in
your favor. Wrong corrections are sent anyway, people answer them, you can try to put them right with
an asterisk, and a report at the end shows how much worse you made things.

It's a page of HTML and SVG, written in Stet. Stet's pages are experimental, and this one has only
been tried in Chromium, with touch emulated. Its page tests run there too.

    stet run --watch    # serves it at http://127.0.0.1:8080
    stet test           # runs the tests
    stet prove          # proves the claims
    stet release        # writes the site to site/dist

## How to play

Type the highlighted word as nearly as you can, on the phone's keys or your own, and press Space.
Backspace takes back keystrokes, but nothing takes back a correction. More keys die as you go.
If you've tabbed to a button since your last click, Space presses that instead. How to play opens at
its heading, and nothing is typed or sent while it's open.

- **Costs.** A wrong key costs 1 for each hop to the right one, a missing letter costs 2, and an
  extra letter costs 3. The cheapest word wins.
- **Ties** go to the word used most recently, even if it was sent by mistake, and then to the
  alphabet. Each conversation starts with a few unfortunate words in its history.
- **The battery** has 5% to spare. Peek (or `?`) shows the correction before you send it, for 1%.
  Hint gives you a winning typo, for 2%.
- **The lookalikes** you're warned of begin with the wrong words that the closest typos most often
  become. There are at most five, so others can still catch you. If none is named, all of the
  closest typos work.
- **Their temper** starts at 60°. A right word takes off 4°, and a wrong one adds 8°, 14° or 20°,
  depending on the word. Finish at 0° to be forgiven. Finish at 100° or more, and you're blocked.
  Only the final temper counts, so you can pass 100° and come back.

Whenever you send or leave a word, the thread goes to its end, and follows what arrives. If you
scroll back, it stays there until you next send or leave one. Typing, Peek and Hint don't move it.

### Follow-ups

Once a message has gone out, each of its wrong words is offered in order, before the next prompt and
before more keys die. Type it again and press Space, or press **Leave it** to give it up for good.
A press of Leave it is ignored if it comes less than half a second after the one that left a word.

- **You get three tries** at a word, starred "\*goat", "\*\*goat" and "\*\*\*cake". Each is corrected
  like any word, joins the history, and goes out as its own bubble. Until a key has worn out, the
  same keys die afterward as would have anyway.
- **A right one** takes back just what the wrong word added, without the 4° for a right word. So
  you're forgiven only if all 15 words were right the first time. **A wrong one** adds its own 8°,
  14° or 20°, for good. Leaving a word changes nothing.
- **They answer each one,** and never in the same way twice running. They have lines for a right
  word, for a new wrong one, and for a wrong one that you've already sent in place of that word.
- **Help** is for the word on offer, and the runners-up are those of your latest try at it.
  Follow-ups use no battery. A peek or a hint costs what it always does, and lapses when you send
  or leave. The typo that "would have got you" a word is withheld while you can still follow it up.
- **The phone's clock** doesn't move for a follow-up.
- **The ending** is judged only when nothing is left on offer. The report counts the words that
  arrived as meant the first time, and those that you put right.

### Worn-out keys

If the third follow-up to a word is wrong too, it can wear out one key, unless that try ends the
conversation. The composer warns of that on every last try, apart from one that will end the
conversation. Degrees and battery aren't affected.

- **It's the key that you pressed most** in those three tries, and among equals, the one that you
  pressed last. Only keystrokes that were sent count, so not the original word, a peek, or anything
  erased.
- **A key that the apology can't spare is passed over,** as it is before a message: every word has
  to keep a misspelling that wins outright, even one that you're done with. The next of your keys in
  that order goes instead, and if none of them can be spared, nothing wears out. That's common:
  three of `aorry` cost you O, since "rude" needs R and "your" needs Y.
- **It dies at once,** even with more words on offer, and is like any other dead key until the
  conversation ends. "You wore out your W key." follows their answer, in the thread and in Copy.
- **It's extra.** Keys still die before each message by the same draw, which passes over any that
  are already dead, or can no longer be spared.

### Saves and limits

Everyone's first try has the same dead keys, until one wears out, and the same moves always lose the
same keys. Progress is kept in the browser, apart from a half-typed word. If a tab has missed what
another one saved about the same person, its next move only brings it up to date.

- **A conversation from before follow-ups** opens as it was played, as if the wrong words of its
  completed messages had been left. The message that was under way can be followed up.
- **A third try from before keys wore out** wears out nothing. One that's sent now does count, even
  if the first two are older.
- **A tab that's still running either older version** can't see newer moves, and loses them if it
  saves.
- **Try again** discards the finished conversation without asking, and draws the dead keys afresh.
  They may be the same ones, above all for Priya and Alex, whose words leave few keys to spare.
- **For two seconds after the tap or click that ends a conversation,** another within 32 pixels of
  it presses nothing. The same goes for one that closes How to play over a finished conversation.
- **A save needn't outlast a change to the words or the costs.** It holds only your moves, so it
  would replay with other corrections.
- **A save may not outlast a crash.** A browser that's killed can lose the last minute of play, and
  if two tabs save in the same instant, one move is lost. A save that can't be read gives a fresh
  start without saying so.
- **The search for misspellings** stays near each word, so it may spare a key that it could have
  killed.
- **On a small phone, the hearts push the keyboard down.** Once you have an ending, the bottom 11
  pixels of Space, Peek and Hint are off a 375 by 667 screen. They still work.
- **Large text can squeeze out the thread.** With the browser's font at 24 pixels on that screen, it
  has no height while a word is on offer.
- **With forced colors,** a dead key differs from a working one only by its tilt and a faint crack.

## The rules it keeps

These are proved, for every input. Beside each is where its proof stops. A *move* is sending a word,
leaving one, a peek or a hint. A typo *wins outright* if it costs less as its word than as any other.

| Proved | Only tested |
|-|-|
| **Costs** are whole numbers. A word's cost is that of the cheapest way to line your keystrokes up with it, and the steps that explain it add up to that. A wrong key costs the fewest hops to the right one. (`keys`, `nearness`) | That the layout is QWERTY. |
| **The correction** is the cheapest word. A tie goes to the word used most recently, and then to the first in the dictionary. A built-in word that's typed correctly is never replaced. (`autocorrect`) | That the dictionary is in alphabetical order. |
| **The runners-up** have their true costs, and leave out no better word. The cheapest comes first, and then the one used most recently. No word is shown twice, unless the dictionary repeats it. (`autocorrect`) | That the dictionary repeats none, that there are four runners-up, and that the alphabet settles their remaining ties. |
| **Sending** a word or a follow-up. The same keystrokes and history always give the same correction. Until the apology is over, whatever you type on the working keys can be sent. The correction goes out whether it's right or not, and no move unsends it. (`conversation`) | That the page passes on just what you typed. |
| **Follow-ups.** Once a message is out, each of its wrong words is offered in order, and no other word is. It stays on offer until it's left, put right or tried a third time, and never comes back. Each try has one more star, and uses no battery. The next message's keys don't die until nothing is on offer. (`conversation`) | That follow-ups don't change which keys die next, unless one has worn out. The order of the bubbles, and of the report's words. |
| **Worn-out keys.** Only a wrong third follow-up wears out a key, never more than one, and never on the try that ends the conversation. Of the keys that you pressed in those three tries and that are found to be spare, it's the one pressed most, and among equals, last. If there's such a key, it dies at once. A warning is due before each third try that doesn't end the conversation, and before no other word, so no key wears out without one. (`keyboard`, `conversation`) | Finding the spare keys: see below. That the composer shows the warning when it's due. |
| **Winning back degrees.** A right follow-up takes back what its wrong word added, and a wrong one adds its own. Nothing is taken back twice, so at best, follow-ups cancel what the wrong words added. (`temper`) | |
| **Dead keys.** While any key is dead, every word of the apology, even one that you've sent, has a typo on the working keys that wins outright and is no longer than the word. No move changes the apology or brings a key back. (`keyboard`, `conversation`) | That keys do die before each message, and which ones, even after one has worn out. |
| **You're never stuck.** Whatever you've sent so far, the next word, or the one on offer, can still be sent as meant. If no key is dead yet, that needs it to be a built-in word. (`conversation`) | That the apologies use only built-in words, and that each fits in the 12 keystrokes that the page lets you type. |
| **A peek** shows the same correction and runners-up that sending would. **A hint** wins outright as the next word, or as the one on offer. Both are gone once you send or leave a word. They use battery only when they're given, and never send a word, change the history, kill a key or take away help that you've paid for. (`conversation`) | |
| **The typo that "would have got you" a word** wins outright as that word, and is never given while you can still follow that word up. (`conversation`) | That it's given afterward, and is for the word that you picked. |
| **Endings.** There's an ending exactly when every word is sent and nothing is on offer. You're forgiven exactly when every word arrived as meant the first time, which is when you finish at 0°. You're blocked exactly when you finish at 100° or more. (`temper`) | The three endings between. |
| **Saving.** A move or Try again changes a saved conversation exactly when that's the one you were shown. A new ending never costs you a heart, and Blocked never replaces another ending. What's saved for one person leaves the other five alone. (`progress`) | That the page saves each move and ending, and knows which conversation it showed. That a reload or a second tab shows it as you played it, with the same keys lost. |
| **Old saves.** One from before follow-ups opens with no follow-up sent or on offer. One from before keys wore out opens with no key worn out. (`progress`) | That they otherwise read as you played them. |

Several of those rules share these gaps.

- **Finding the spare keys.** A key is spare if every word has a typo that wins outright without it.
  It's proved that only such keys die, but not that the search finds them, and it does miss some. So
  a key that you pressed less may wear out in place of the one that you hammered.
- **The numbers** are only tested: 2 for a missing letter and 3 for an extra one, the degrees that a
  word adds or takes off, and the battery's 5%, 1% and 2%.
- **All that the page draws and does** is only tested, such as which word is highlighted, the degrees
  on show, the chart, the notices, second taps, what Space presses and where things scroll to. So
  are the word lists, the replies and the lookalikes. That the cracks keep off the keys' labels has
  only been checked by eye.
- **Older versions** aren't covered. A tab that's still running one drops the newer moves of all six
  conversations when it saves, which it does even if you only pick another person.
- **No proof says that the code can't panic.** Indexes and sums that the compiler can't prove safe
  are checked as the page runs.

## The code

It's all in site/src. The rules have no vars or views, and build on each other in this order: `keys`,
`nearness`, `autocorrect`, `misspellings`, `keyboard`, `conversation`, `temper`, `transcript` and
`progress`. The writing is in `stories`, `replies` and words/, which `dictionary` reads. `game` has
the state, and the rest are views.

A conversation is saved as its seed and its moves, so changing the words or the costs can change
how a saved one replays. A test in progress.tests replays a first try for each person, and fails if
one of those comes out differently. Another fails on any edit to the words, their tones or the
starting histories. Two more check that saves from before follow-ups, and from before keys wore out,
read just as they did then. Each of those versions' moves are kept in a list of their own, since the
same keystrokes would now be taken for follow-ups, or cost a key.

The page uses Stet's look, icons, tabs, dialog, toasts and data table. It leaves out
widgets/shortcuts, since the keys here are typing and not commands, and widgets/tooltips, since
everything has to be readable on a touch screen.
