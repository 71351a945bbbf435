# Sorry for the Typos

A word puzzle. You owe six people an apology, but your phone has dead keys, and it replaces
everything you type with the nearest of its 2,000 or so words. Make the typos that it will fix in
your favor. Wrong corrections are sent anyway, people answer them, and a report at the end shows how
much worse you made things.

It's a page of HTML and SVG, written in Stet. Stet's pages are experimental, and this one has only
been tried in Chromium.

    stet run --watch    # serves it at http://127.0.0.1:8080
    stet test           # runs the tests
    stet prove          # proves the claims
    stet release        # writes the site to site/dist

## How to play

Type the highlighted word as nearly as you can, on the phone's keys or your own, and press Space.
Backspace takes back keystrokes, but nothing takes back a correction. More keys die as you go.

- **Costs.** A wrong key costs 1 for each hop to the right one, a missing letter costs 2, and an
  extra letter costs 3. The cheapest word wins.
- **Ties** go to the word used most recently, even if it was sent by mistake, and then to the
  alphabet. Each conversation starts with a few unfortunate words in its history.
- **The battery** has 5% to spare. Peek (or `?`) shows the correction before you send it, for 1%.
  Hint gives you a winning typo, for 2%. The lookalikes you're warned of are only the likeliest.
- **Their temper** starts at 60°. A right word takes off 4°, and a wrong one adds 8°, 14° or 20°,
  depending on the word. Finish at 0° to be forgiven. At 100° or more, you're blocked.

Everyone's first try has the same dead keys, and Try again draws them afresh. Progress is kept in
the browser.

## The rules it keeps

These are proved, for every input:

- A word's cost is a whole number, and is the cheapest of all the ways to line the keystrokes up
  with it. The steps that explain a cost add up to it. (`nearness.stet`)
- No word costs less than the correction, and none that ties with it was used more recently. The
  runners-up are in order, have their true costs, and leave out no better word. A built-in word
  that's typed correctly is never replaced. (`autocorrect.stet`)
- The same keystrokes and history always give the same correction. It's sent whether it's right or
  not, and no move unsends it. Peeks and hints send nothing and leave the history alone.
  (`conversation.stet`)
- Keys are dead only if every word of the apology has a misspelling, on the working keys, that costs
  less as that word than as any other. So whatever you've sent so far, the next word can still be
  sent as meant. (`keyboard.stet`, `conversation.stet`)
- You're forgiven exactly when every word arrived as meant. (`temper.stet`)

These are only tested:

- That keys do die. The search for misspellings stays near each word, so it may spare a key that it
  could have killed.
- That the keyboard is given all of a story's words to protect.
- That the distance between two keys is the number of hops, and that the alphabet settles the
  remaining ties.
- The word lists, the replies, the lookalikes, the battery, which typo a hint shows, how much a wrong
  word adds to their temper, and the other endings.
- Saving, and all that the page draws and does.

## The code

It's all in site/src. The rules have no vars or views, and build on each other in this order: `keys`,
`nearness`, `autocorrect`, `misspellings`, `keyboard`, `conversation`, `temper`, `transcript` and
`progress`. The writing is in `stories`, `replies` and words/, which `dictionary` reads. `game` has
the state, and the rest are views.

A conversation is saved as its seed and its moves, so changing the words or the costs can change
how a saved one replays.

The page uses Stet's look, icons, tabs, dialog, toasts and data table. It leaves out
widgets/shortcuts, since the keys here are typing and not commands, and widgets/tooltips, since
everything has to be readable on a touch screen.
