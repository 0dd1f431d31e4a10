# Reviews

## 2027-01-08, of 9b927c8

Rows run from the peak down, and pulls are numbered as on the page. Everything was seen in Chromium, on the released site, unless it says otherwise.

### Bugs

1. **Choosing the stall that a tab already shows ignores a later game there, and the next pull loses that game.**
   - *Input:* In tab A, choose stall 12 and pull nothing. Open tab B, pull 2, 3, 5, 7, 4, 4 and close it. In tab A, choose stall 12 under Stalls.
   - *Right:* Six pulls have been made. README.md says "Choosing a stall carries on with the game that was last played there, in any tab". Choosing stall 1 first, and then stall 12, does give the six.
   - *Seen:* No pulls, and no message. After pulling 1, choosing stall 1 and choosing stall 12 again, there's one pull, and the six are gone.
   - The model in bookmark.tests expects what was seen, so the tests and README.md disagree. If a tab should keep its own game here, even an unplayed one, the owner can change that sentence instead.
2. **"Copy the current stall" panics on a daily stall with an order of over 40 oz.** No player meets this before 2035.
   - *Input:* With the clock at 2035-08-24, choose "Stall of the day", whose last order is 41 oz orange. Choose Stalls, "Make a stall" and "Copy the current stall".
   - *Right:* A message that says why it can't be copied, as flipping gives for such a stall. How to play offers a copy of the stall that you're playing, with no exception.
   - *Seen:* An uncaught error, and "Something went wrong." Nothing is copied.

### For the owner to decide

README.md allows these, but each could hurt a player.

- **A flip can be refused though the player's own pulls, mirrored, finish it.** Make 9o / 3g 9o / 7v 8g 7o / 7r 7v 3g 1g / 8r 6o 9o 6v 8v / 1r 2g 4o 5r 2o 5v / 2v 6v 1v 4v 2g 7v 6o, with orders 10o 12r 8r 4g. Pull 1, 1, 1, 1, 2, 4, 4, 3, 3, 7, 4, 1, 2, 3, 2, 5 and flip it. The card says "There's no telling whether this stall can be finished when it's flipped", though the same pulls from the other side do finish it, by the rules' own functions.
- **A flip's target can be far too easy.** Make 3r / 9r 6r / 4r 1g 4v / 5o 4o 8r 5r / 7r 2v 8g 5g 6o / 2o 3g 8g 8o 6r 3v / 1r 1g 4o 2r 2r 1g 1g, with orders 10r 7v 5g 2v. Pull 1, 1, 1, 4, 1, 1, 1, 1, 2, 2, 6, 2 to meet its target of 12. Its flip has a target of 20, and those 12 pulls, mirrored, beat it. Stall 12's flip has a target of 14, and 1, 6, 5, 5, 1, 2, 6, 2, 3, 7, 3, 4, 4 does it in 13.
- **"Copy the current stall" wipes the draft at one click.** It doesn't ask, and there's no undo. The button is next to the title, and a draft that hasn't passed Check can't be saved anywhere else.
- **A crash can lose a score.** With the browser killed just after stall 2's card appeared, the score was gone at the next start.
- **A hint can tell a player to undo a game that can be won.** After 3, 4 on stall 12 it finds "no clear way", as README.md says.
- **A pen pulls at its first tap,** so one that can't hover never shows the avalanche.
- **The daily stall holds up the page,** for 0.1 to 1.3 seconds on the days of February 2027. No phone was tried.

The notice that the list is full also covers the par, Undo, Restart and Hint on a screen of 568 by 320. It goes after ten seconds, or can be closed.

### Tried, with nothing wrong

- 43 random made stalls of three and four rows, against a separate model: the par, the pyramid after each hinted pull, and the flip's pyramid and par.
- Flipping twice, with a full list, from two tabs at once, after going Back to the page, and after five cancelled checks. Double clicks on the card's buttons, a held Enter, and keys pressed in the maker.
- Outside the browser, Check on the flips of the twelve stalls and of 1,100 daily stalls from 2027 on. All can be played.
- Titles through a link, a reload and a flip: 30 emoji, joined emoji, markup, a newline, a NUL, a byte-order mark, a right-to-left override, only spaces, and only " flipped". Links that were cut short or had a full stop added.
- Seven rows with five heavy orders, where a link took up to 3.1 seconds to open and a hint 1.1. The widest titles on five phones' screens, blocked storage, and playing past midnight.
