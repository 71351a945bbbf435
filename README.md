# Sorry for the Typos

This is a word puzzle about making the right mistakes. You owe six people an apology, but your phone
has dead keys, and it replaces everything you type with the nearest of its 2,000 or so words. You
win by finding the typos that it will fix in your favor. Wrong words are sent anyway, people answer
them, and a report at the end shows how much worse you made things.

## Your first message

Run this in the project's folder, and open http://127.0.0.1:8080.

    stet run --watch

You've eaten Sam's birthday cake, and you mean to say "sorry i ate your cake". Sam's temper is at
60°, and your E, S and I keys are dead. Type each of these, and press Space after it.

| You type | The phone sends | Sam's temper | Why |
|-|-|-|-|
| `aorry` | worry | 68° | A touches both S and W, and you've used "worry" lately. |
| `o` | i | 64° | O touches I. |
| `atw` | ate | 60° | W touches E. |
| `your` | your | 56° | All of its keys work. |
| `cakw` | cake | 52° | That ends the message, so you're offered another go at "sorry". |
| `xorry` | \*sorry | 44° | X touches S but not W, so this follow-up wins back the 8°. |

The thread now ends like this, and you have two more messages to go.

    Me: worry i ate your cake
    Sam: “worry”? Are you typing with your mouth full?
    Me: *sorry
    Sam: Oh. “sorry.” Yeah, that makes more sense.
    Sam: It had my NAME on it.
    (Your U key died.)

## The rules

Type the highlighted word as nearly as you can, in up to 12 keystrokes, on the phone's keys or your
own. Space sends whatever you've typed. Backspace takes back keystrokes, but nothing unsends a word.

### Corrections

The phone sends the word that costs least. A wrong key costs 1 for each hop to the right one, a
missing letter costs 2, and an extra letter costs 3, so a built-in word that's typed correctly is
never replaced. You're shown four other words as runners-up, best first, with the steps that make up
each cost.

A tie goes to the word used most recently, even by mistake, and then to the alphabet. Each
conversation starts with a few unfortunate words in its history, and every word that you send joins
them. The same keystrokes and history always give the same correction. A typo that costs less as its
word than as any other *wins outright*, whatever the history.

### Help

- **The lookalikes** that you're warned of begin with the wrong words that the closest typos most
  often become. There are at most five, so others can still catch you. If none is named, all of the
  closest typos work.
- **Peek** (or `?`) shows the correction and the runners-up before you send, for 1% of battery.
  **Hint** gives you a typo that wins outright, for 2%. You have 5%, which nothing else uses, and
  you pay only for help that you get. It lasts until you send or leave a word, and changes nothing
  else.
- **Once a wrong word can't be followed up any more,** you're shown a typo that would have won
  outright.

### Follow-ups

Once a message is out, each of its wrong words is offered in order, before the next prompt and
before more keys die. You get three tries at it, which are corrected like any word, and go out in
bubbles of their own, as in "\*goat", "\*\*goat" and "\*\*\*cake". Or you can press **Leave it**,
which costs nothing. A word that's been left, put right or tried three times never comes back.

While a word is on offer, the help is for that word, and the runners-up are those of your latest try
at it. They answer each follow-up, and never in the same way twice running. They have lines for a
right word, a new wrong one, and one that you've already sent in place of that word.

### Dead keys

Keys die as each message begins, and stay dead for the rest of the conversation. But a key only dies
if the apology can *spare* it: every word, even one that you're done with, has to keep a typo on the
working keys that wins outright and is no longer than the word. So you're never stuck.

You can also **wear out** one key, by missing the third try at a word, unless that try ends the
conversation. You're warned before each try that could cost you one, and before no other.

- Of the keys that can be spared, it's the one that you pressed most in those three tries, and among
  equals, the one that you pressed last. The original word, peeks and erased keystrokes don't count.
  Three of `aorry` cost you O, since "rude" needs R and "your" needs Y. If none of your keys can be
  spared, nothing wears out.
- It dies at once, even with more words on offer, and is then like any other dead key. It costs no
  degrees or battery. "You wore out your O key." follows their answer, in the thread and in Copy.
- It's extra. The draw before each message goes on, and passes over any key that's dead or can no
  longer be spared. Until a key wears out, the same keys die whatever you send.

### Temper and endings

Their temper starts at 60°. A word that's right the first time takes off 4°. A wrong word or
follow-up adds 8°, 14° or 20°, depending on the word. A right follow-up takes back just what the
original word added, so what a wrong follow-up adds is there for good.

The conversation ends when all 15 words are sent and nothing is on offer. Only the final temper
counts, so you can pass 100° and come back. You're forgiven at 0°, which takes every word right the
first time, and blocked at 100° or more. There are three endings between. The report counts the
words that arrived as meant the first time, and those that you put right.

Everyone's first try with a person has the same draw of dead keys, and the same moves always lose
the same keys. **Try again** discards a finished conversation without asking, and draws afresh. You
may get the same keys, above all with Priya and Alex, whose words leave few to spare. A new ending
never costs you a heart, and Blocked never replaces another ending.

Your progress with each person is kept separately in the browser, apart from a half-typed word.

## What's proved, and what's only tested

A rule that's proved holds for every input. One that's tested has held for the cases that were
tried.

- **Corrections** are proved: the costs and their steps, the winner, the ties, and the order of the
  runners-up, which leave out no better word. It's only tested that the layout is QWERTY, that the
  dictionary is alphabetical and repeats no word, and that the alphabet settles ties among the
  runners-up.
- **Sending** is proved: anything on the working keys can be sent until the apology is over, its
  correction goes out, and no move unsends it or changes the apology.
- **Peeks and hints** are proved. So is the typo that would have won, and that it's never shown
  early. That it's shown afterward, for the word that you picked, is only tested, as are the
  lookalikes.
- **Follow-ups** are proved: which word is on offer, for how long, and with how many stars. The
  order of the bubbles and of the report's words is only tested, and so are the answers.
- **Dead keys** are proved to stay dead, to be only those that can be spared, and never to leave you
  stuck. The last rests on two things that are only tested: the apologies use built-in words, and
  each fits in 12 keystrokes. Which keys the draw kills, and that it kills any, is only tested too.
- **Wearing out** is proved: when it happens, when the warning is due, and which key goes, of those
  that are found to be spare. Finding them is only tested. The search stays near each word and does
  miss some. So the draw may pass over a key that it could have killed, and a key that you pressed
  less may wear out in place of the one that you hammered.
- **Temper and endings** are proved: what a follow-up adds or takes back, when there's an ending,
  and when it's Forgiven or Blocked. The three endings between are only tested.
- **Saving** is proved to keep your best ending's hearts, never to put Blocked over another ending,
  to leave the other five people alone, and to change a conversation just when it's the one that you
  were shown. An old save is proved to gain no follow-up or worn-out key from rules that came later.
  It's only tested that the page saves each move and ending, knows which conversation it showed, and
  reopens it as you played it. No proof covers a tab that's running an older version.

The sizes of the costs, degrees and battery charges, the number of runners-up and the word lists are
only tested. So is all that the page draws and does, including passing on just what you typed. That
the cracks keep off the keys' labels has only been checked by eye. No proof says that the code can't
panic: indexes and sums that the compiler can't prove safe are checked as the page runs.

## The fine print

You can play without knowing any of this.

### The page

- If you've tabbed to a button since your last click, Space presses that, and doesn't send.
- How to play opens at its heading, and nothing is typed or sent while it's open.
- Whenever you send or leave a word, the thread goes to its end, and follows what arrives. If you
  scroll back, it stays there until the next one. Typing, Peek and Hint don't move it.
- The phone's clock doesn't move for a follow-up.
- A press of Leave it is ignored less than half a second after the one that left a word.
- For two seconds after a tap or click that ends a conversation, or closes How to play over a
  finished one, another within 32 pixels of it presses nothing.

### Saves

- If a tab has missed what another one saved about the same person, its next move only brings it up
  to date. If two tabs save in the same instant, one move is lost.
- A browser that's killed can lose the last minute of play. A save that can't be read gives a fresh
  start without saying so.
- A save holds only a seed and your moves, so after a change to the words or the costs, it may
  replay with other corrections.
- A conversation from before follow-ups opens as it was played, as if the wrong words of its
  completed messages had been left. The message that was under way can be followed up.
- A third try from before keys wore out wears out nothing. One that's sent now does count, even if
  the first two are older.
- A tab that's still running either older version can't see newer moves. It drops them from all six
  conversations when it saves, which it does even if you only pick another person.

### Screens

- Stet's pages are experimental, and this one has only been tried in Chromium, with touch emulated.
- On a 375 by 667 screen, your hearts push the bottom 11 pixels of Space, Peek and Hint out of sight
  once you have an ending. They still work.
- On that screen, with the browser's font at 24 pixels, the thread has no height while a word is on
  offer.
- With forced colors, a dead key differs from a working one only by its tilt and a faint crack.

## The code

The game is a page of HTML and SVG, written in Stet, and it's all in site/src.

    stet test       # runs the tests, with those of the page in Chromium
    stet prove      # proves the claims
    stet release    # writes the site to site/dist

**The rules** have no vars or views, and build on each other in this order: `keys`, `nearness`,
`autocorrect`, `misspellings`, `keyboard`, `conversation`, `temper`, `transcript` and `progress`.
The writing is in `stories`, `replies` and words/, which `dictionary` reads.

Start at `Conversation.play`. conversation.stet has that, and what's always true of a conversation.
Each rule has a part in conversation/, with its code first and then its proofs: `sending`,
`follow_ups`, `dead_keys`, `wear` and `battery`. The last part, `versions`, has the saved moves, and
replays each by the rules that it was made under. Throughout, a `place` is a word's number in the
apology, and an *original* is that word as it first arrived.

**The page** keeps its state in `game`, and `input` says what each key press does. The rest are
views. They use Stet's look, icons, tabs, dialog, toasts and data table. They leave out
widgets/shortcuts, since the keys here are typing and not commands, and widgets/tooltips, since
everything has to be readable on a touch screen.

**The tests** are beside what they test, except that worn_keys.tests and old_saves.tests each follow
one subject through the page. playing.tests has the helpers that play, and saves.tests those that
write a save. app.tests plays the example above. Tests in progress.tests and old_saves.tests fail if
an edit to the words, their tones, the starting histories or the rules changes how their saves
replay.
