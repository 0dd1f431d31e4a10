# Reviews

The four bugs below have since been fixed. Copying now asks before it replaces a draft, and a hint or an idle Restart no longer wipes a newer game. The other points stand.

## 2027-01-08, of 9b927c8

Rows run from the peak down, and pulls are numbered as on the page. Everything was seen in Chromium, on the released site, unless it says otherwise.

### Bugs

1. **Choosing the stall that a tab already shows ignores a later game there, and the next pull loses that game.**
   - *Input:* In tab A, choose stall 12 and pull nothing. Open tab B, pull 2, 3, 5, 7, 4, 4 and close it. In tab A, choose stall 12 under Stalls.
   - *Right:* Six pulls have been made. README.md says "Choosing a stall carries on with the game that was last played there, in any tab". Choosing stall 1 first, and then stall 12, does give the six.
   - *Seen:* No pulls, and no message. After pulling 1, choosing stall 1 and choosing stall 12 again, there's one pull, and the six are gone.
   - The model in bookmark.tests expects what was seen, so the tests and README.md disagree. If a tab should keep its own game here, even an unplayed one, the owner can change that sentence instead.
2. **"Copy the current stall" panics on a daily stall with an order of over 40 oz.** No player meets this before 2035.
   - *Input:* With the clock at 2035-08-24, choose "Stall of the day", whose last order is 41 oz orange. Choose Stalls, "Make a stall" and "Copy the current stall".
   - *Right:* A message that says why it can't be copied, as flipping gives for such a stall. How to play offers a copy of the stall that you're playing, with no exception.
   - *Seen:* An uncaught error, and "Something went wrong." Nothing is copied.

### For the owner to decide

README.md allows these, but each could hurt a player.

- **A flip can be refused though the player's own pulls, mirrored, finish it.** Make 9o / 3g 9o / 7v 8g 7o / 7r 7v 3g 1g / 8r 6o 9o 6v 8v / 1r 2g 4o 5r 2o 5v / 2v 6v 1v 4v 2g 7v 6o, with orders 10o 12r 8r 4g. Pull 1, 1, 1, 1, 2, 4, 4, 3, 3, 7, 4, 1, 2, 3, 2, 5 and flip it. The card says "There's no telling whether this stall can be finished when it's flipped", though the same pulls from the other side do finish it, by the rules' own functions.
- **A flip's target can be far too easy.** Make 3r / 9r 6r / 4r 1g 4v / 5o 4o 8r 5r / 7r 2v 8g 5g 6o / 2o 3g 8g 8o 6r 3v / 1r 1g 4o 2r 2r 1g 1g, with orders 10r 7v 5g 2v. Pull 1, 1, 1, 4, 1, 1, 1, 1, 2, 2, 6, 2 to meet its target of 12. Its flip has a target of 20, and those 12 pulls, mirrored, beat it. Stall 12's flip has a target of 14, and 1, 6, 5, 5, 1, 2, 6, 2, 3, 7, 3, 4, 4 does it in 13.
- **"Copy the current stall" wipes the draft at one click.** It doesn't ask, and there's no undo. The button is next to the title, and a draft that hasn't passed Check can't be saved anywhere else.
- **A crash can lose a score.** With the browser killed just after stall 2's card appeared, the score was gone at the next start.
- **A hint can tell a player to undo a game that can be won.** After 3, 4 on stall 12 it finds "no clear way", as README.md says.
- **A pen pulls at its first tap,** so one that can't hover never shows the avalanche.
- **The daily stall holds up the page,** for 0.1 to 1.3 seconds on the days of February 2027. No phone was tried.

The notice that the list is full also covers the par, Undo, Restart and Hint on a screen of 568 by 320. It goes after ten seconds, or can be closed.

### Tried, with nothing wrong

- 43 random made stalls of three and four rows, against a separate model: the par, the pyramid after each hinted pull, and the flip's pyramid and par.
- Flipping twice, with a full list, from two tabs at once, after going Back to the page, and after five cancelled checks. Double clicks on the card's buttons, a held Enter, and keys pressed in the maker.
- Outside the browser, Check on the flips of the twelve stalls and of 1,100 daily stalls from 2027 on. All can be played.
- Titles through a link, a reload and a flip: 30 emoji, joined emoji, markup, a newline, a NUL, a byte-order mark, a right-to-left override, only spaces, and only " flipped". Links that were cut short or had a full stop added.
- Seven rows with five heavy orders, where a link took up to 3.1 seconds to open and a hint 1.1. The widest titles on five phones' screens, blocked storage, and playing past midnight.

## 2027-01-08, a second review, of ac48db0

The code is the same as in the review above, whose two bugs are still open. This one looked elsewhere. Everything was seen in Chromium, on the released site, with phones' screens and touch emulated.

### Bugs

1. **A double click on an order's remove button removes the next order too.**
   - *Input:* Choose stall 12, and then Stalls, "Make a stall" and "Copy the current stall". The orders are 15r 9o 9r 6g 11r. Double-click the first order's ×, or double-tap it on a phone.
   - *Right:* 9o 9r 6g 11r. The player chose to remove one order, and never aimed at the 9o. Elsewhere the page drops the second half of a double click when another control has come under it, as on "Make a stall" and the market's tiles.
   - *Seen:* 9r 6g 11r. On the third order's ×, both 9r and 6g go. The draft is saved that way, and the maker has no undo.
2. **In a small window that's wider than it's tall, Hint and Restart are off the screen, and can't be scrolled to.**
   - *Input:* Open the page on a touch screen of 412 by 380, which is about half of an upright phone's split screen.
   - *Right:* Undo, Restart and Hint can all be pressed, after scrolling if need be, as they can at 412 by 420. Without a keyboard, there's no other way to ask for a hint.
   - *Seen:* Hint lies wholly past the right edge, and only 14 pixels of Restart show. Swiping sideways does nothing. The stall's title and advice are cut off, and on stall 12 the orders overlap and the chalkboard covers the end of the caption. At 360 by 310, Restart is gone too, and 9 pixels of Undo are left. Hint is also gone at 455 by 219, which is about a 1366-pixel laptop zoomed to 300%. The buttons need a width of 490.

### For the owner to decide

README.md allows these, but each could hurt a player.

- **An old tab can wipe a newer draft.** Open the maker in tab A. In tab B, give the draft a title and seven rows, and close the tab. In tab A, press "4" under Rows, which is chosen already and changes nothing. A new tab then has the starter, and B's draft is gone.
- **A hint in an old tab wipes a newer game.** In tab A, choose stall 12. In tab B, pull 2, 3, 5, 7, 4, 4 and close it. In tab A, press H, choose stall 1 and then stall 12. There are no pulls. The R key does the same, though the Restart button is disabled. This is near bug 1 of the review above, but needs no pull, and the stall isn't chosen while it's on show.
- **A friend's link can end a daily game.** Make three pulls on the daily stall before midnight, and open a link in that tab after it. "Stall of the day" is then the new day's, and the page offers no way back. It gives no warning.
- **Closing the card takes away "Play it flipped".** After Escape, the finished stall has no button for it, and choosing the stall again starts it over. A reload brings the card back, but nothing says so.
- **On an upright phone, "Copy the current stall" opens just where "Make a stall" was,** at 390 by 664 and at 412 by 780. A quick double tap is dropped, but a second tap 0.6 seconds after the first wiped the draft. That adds to the review above, which found that the button doesn't ask.

### Tried, with nothing wrong

- 52 random made stalls of five to seven rows, opened by link, against a separate model. There were 2,340 steps by mouse, touch and keys, with hints, Undo, Restart and reloads. The drawn fruit, the screen reader's rows, the scale, the stars and the best score all matched. A plain search confirmed 50 pars and 53 warnings that a game was lost, and gave up on 18 more warnings.
- The longest game, in which 28 tomatoes go in one bag, by following the hints.
- The daily stall in five time zones, on a leap day, on a day with no midnight, and with the market left open past midnight.
- Eight links in eight tabs at once. Links with a query, `index.html`, capital hex digits or `%3D`. A reload during a link's check, Back and Forward after it, and a Check that failed to load and was tried again.
- Closing the browser and starting it again, a frozen tab that sets a score after another has, and storage that fills up and is then freed.
- A title typed by an input method, and one of 200,000 characters. The number pad, digits that need Shift, Caps Lock, and double clicks on the twelve tiles on five screens.
- The maker in dark mode and in forced colors. In forced colors the game is playable, but the hinted tomato has no ring and the town shows through the chalkboard.
