# The Tomato Pyramid

A puzzle of small avalanches, in HTML and SVG. You run a market stall, and each customer wants an exact weight of tomatoes at one ripeness. Pull fruit from the bottom of the pyramid, plan what rolls down, and serve everyone in as few pulls as you can. There are twelve stalls, and a new one each day. You can also make your own, and send it to a friend as a link. Any that you've finished, you can try flipped.

Point at a tomato in the bottom row to see its avalanche, and click to pull it. On a touch screen, tap once to look and again to pull. The number keys pull too, Z undoes, R restarts and H gives a hint. Your browser keeps your best scores and your game at each stall, with what its hints promised. Each tab has its own game, and a new tab takes up the latest.

On a phone held sideways, the whole pyramid, the orders, the caption, the count of pulls and the three buttons are in view together. The advice and the ripeness key may need scrolling, and on the shortest screens so may the shelf under the counter.

In any window from 320 wide and 200 tall, the orders, the caption and the chalkboard can be read, and every pull and button pressed, by scrolling down if need be. One that's under 512 wide is laid out as an upright phone is.

It's written in Stet, whose pages are experimental. It has only been tried in Chromium.

    stet run --watch    # serves the page, and needs Node 22.15 or later
    stet prove          # proves the claims
    stet test           # runs the tests, some of them in Chromium
    stet release        # writes the site to site/dist

## Limits

- **A hint's search is cut short.** It takes about half a second on stall 12, and up to a second on the hardest made stalls that were tried. After pulling 3 and 4 on stall 12, it finds "no clear way", though a much wider search finishes in 18 pulls.
- **Making the daily stall holds up the page,** at each reload too. That's a quarter of a second on a usual day of 2027 and nearly two on the worst, and a phone may take longer.
- **Earlier days' stalls aren't offered.** An unfinished one can be played past midnight, but once you leave it the market has only today's.
- **A pen pulls at one tap.** It's treated as a mouse, so one that can't hover gets no preview.
- **A score may not outlast a crash.** A browser that's killed just after a game can lose it.
- **Full storage hides a game from other tabs.** The page says that it couldn't be saved, and its own tab keeps it. But once another tab has saved anything, choosing that stall goes back to what was saved there.

## The rules

- The heavier of the two tomatoes above a gap rolls into it, and the left one wins a tie. That goes on until there's nothing above the gap, so no fruit is left hanging.
- A tomato that comes to rest beside a very ripe one ripens a step: green, orange, red, very ripe.
- An order is accepted only when the bag's weight, in whole ounces, and its ripeness match.

The brief left these open, and they were decided here:

- Only the bottom row is *exposed*.
- *Beside* means to the left or right, in the same row. Only a tomato that rolled ripens, and by one step even between two very ripe ones.
- A bag's ripeness matches when every tomato in it has the ripeness that was ordered.
- Customers are served in turn. A tomato that fits the open bag always goes in, and any other goes in the sauce pot.
- Par is the fewest pulls possible, and earns three stars. Up to two more pulls earn two. Undo and hints are free.
- A hint never promises more pulls than a freshly loaded page would in the same position.
- If you follow the hints, you finish in no more pulls than any of them promised. A promise outlasts Undo, Restart, a reload and a visit to another stall. It holds in every position on its way, however you came there.
- Choosing a stall carries on with the game that was last played there, in any tab, or starts over if that was finished. That goes for the stall on show too. A reload keeps the tab's own game.
- A stall's saved game gives way only to a later pull, Undo or Restart that changes a game there, or to starting a finished one over. Asking for a hint isn't playing, though its promise is kept. Nor is a Restart with no pulls to take back.
- A stall never changes its pyramid, its orders or its par, since scores are saved against it. That goes for each date's stall too.

## Making and sharing a stall

"Make a stall", in the market, opens your draft: a title of up to 30 characters, a full pyramid of 3 to 7 rows, and 1 to 5 orders of 1 to 40 oz. Choose a tomato in the picture, and then its weight and ripeness. On a keyboard, the arrows choose, 1 to 9 set the weight, and G, O, R and V the ripeness. The draft outlasts a reload.

"Copy the current stall" replaces the draft, title and all, and so it asks first. Declining, or Escape, leaves the draft and Check's answer as they were. It doesn't ask if the draft is just as a new player's is, or if the copy would change nothing. A daily stall with an order of over 40 oz can't be copied, so the maker says why, asks nothing and keeps the draft.

A double click or tap on an order's × removes only that order.

Check answers with a *par*, which can't be beaten, or a *target*, which might be. Or it says that the stall certainly can't be finished, or that it couldn't tell. Up to four rows it's always certain, and a stall gets the same answer on every device. It runs in the background and can be cancelled, and took 2.5 seconds on the hardest stalls that were tried. Changing a tomato or an order withdraws its answer. Only a stall with a par or a target can be saved, played or shared.

Saved stalls are under "My stalls", and play like any other. A target earns stars as a par does, but is never called par or unbeatable, and stays when it's beaten. These stars don't count toward the 36. Made stalls with the same pyramid and orders are one stall, which saving renames and opening a link doesn't. The list holds 50, and drops nothing when it's full. Removing a stall asks first, and keeps its best score.

"Share" shows a link of at most 500 characters after the site's address. Opening it plays that stall, and lists it if there's room. One that's cut short, breaks a limit or wouldn't pass Check gets a message, and changes nothing that's saved.

These must always hold:

- Every made stall that can be played can be finished in the pulls shown, and one called par can't be beaten, whatever a link says.
- A link gives back exactly the stall that was shared.
- Making, opening or removing a stall never changes another stall's game, promises or best score.
- Copying never replaces work in your draft unless you agree.

The ticket left these open, and they were decided here:

- A *character* is a Unicode code point, so 🍅 is one and a flag is two. Thirty of the longest emoji wouldn't fit in a link. A longer title can be typed, but not saved or shared.
- A link holds only the title, the pyramid and the orders. The browser that opens it runs Check for itself, unless it has listed that stall already.
- A link to a stall that you've listed opens it under your title for it.
- Each tab has its own draft, and a new tab takes up the latest. A copy asks only about its own tab's draft.
- Rows come and go at the bottom of the pyramid, and one that's taken away comes back as it was. So work in such a row is still work, and a copy asks first.
- Sharing a draft doesn't save it. While the list is full, a draft can still be played and shared, and a listed stall renamed.
- A removed stall keeps its game and its promises too. If it's the one that you're playing, you play on.
- If two tabs take the last place in the list at the same instant, both stalls are kept, and it holds 51.

## Playing a stall flipped

When everyone is served, "Play it flipped" opens the same stall from behind the counter: every row is reversed, and the orders stay. That's a made stall like any other, with its own tile, game and best score. While the list is full, the page says so and it's played unlisted. If it's listed already, it opens as its tile would.

Its title is the first 22 characters of the title on show, and then " flipped". If that title already ends in " flipped", the ending is dropped instead.

These must always hold:

- A flipped stall has exactly the original's tomatoes, with each row reversed, and exactly its orders.
- Flipping never changes the maker's draft, a listed title, or any stall's best score.

The ticket left these open, and they were decided here:

- The left one still wins a tie, so a flipped stall isn't always a mirror image to play. The click runs Check, and the stall gets the answer that the maker or a link would give it. Stall 4's par goes from 5 to 7, stall 8's from 8 to 6, and stall 12 gets a target of 14.
- A flipped stall that can't be finished, or for which Check couldn't tell, isn't played or listed. The card stays, and says why.
- The same goes for a daily stall with an order of over 40 oz, which no made stall may have. The first from 2027 on is that of 2035-08-24.
- Cancel, or leaving the card in any way, calls off a flip that's still being checked.
- Flipping a numbered or a daily stall twice gives a made copy of it, with its own game and score. A listed stall whose rows read the same both ways is its own flip, and starts over.

## What's proved

The proofs cover the functions that work out the game, for every pyramid, line of orders and pull. They say nothing of one that stops with an error or never ends. That the page calls them at the right time, and shows and saves their answers, is only tested.

**Pulling and selling**

- Every tomato above the bottom row rests on two others.
- The heavier tomato takes each gap, the left one wins a tie, and the avalanche stops only when nothing is above the gap.
- Each tomato that rolls comes down one row, and ripens a step just when it lands beside a very ripe one. No other tomato changes, and the pyramid gets lighter by just the one that was pulled.
- Every bag that's sold has exactly the weight and the ripeness of its order.
- A tomato that fits is never wasted, the open bag never holds one that doesn't, and a full bag is sold at once. Every pull is counted.

**Scores and saved games**

- Par earns three stars, up to two more pulls earn two, and fewer pulls never earn fewer.
- The daily stall's par can be made and can't be beaten, and its score is kept under its own date.
- Finishing a stall makes its best score the lower of the old one and this game's, and changes no other stall's. An unfinished game sets no score.
- Your game is always what its pulls would give from the stall's start, even after Undo or taking up a saved game.
- A saved game gives back the same position, and every way to finish that hints have offered. Saving one changes no other stall's game, and drops no way that was saved before.
- Saving a hint's promise changes no stall's saved game, and drops no earlier promise.
- Choosing a stall gives its saved game and promises, whatever the tab was showing, or starts over if that game was finished. It changes no other stall's game. That the page saves over a game only for a pull, Undo or Restart that changed it is only tested.

**Hints and warnings**

- The way that a hint offers carries on from your pulls, starts with a tomato that can be pulled, and serves everyone.
- A hint says that there's no way to finish only when there's none. It may still find "no clear way" when there is one.
- Earlier hints never make a later one worse. It offers a way whenever a first hint in that position would, and never a longer one.
- Every way that a hint offers is remembered, through pulls, Undo and Restart. In any position along it, a hint offers a way that's no longer.
- A warning that an order can't be filled is always right, and is about a customer who's still waiting.
- The search behind hints and pars never overestimates the pulls that are left, and a way that it calls the shortest can't be beaten.

**Made stalls**

- A made stall opens with a full pyramid, and with just the tomatoes and the orders that it was given.
- A stall that passes Check can be finished in its par or its target, and a par can't be beaten. Check says that a stall can't be finished only when it can't. Up to four rows, it always says that or gives a par.
- A link has at most 500 characters from its #. It gives back exactly the title, pyramid and orders that were shared, and one that's cut short gives no stall.
- Two made stalls share a game and a score just when they have the same pyramid and orders. None shares them with a numbered or a daily stall.
- My stalls turns away only a new stall, and just when it already has 50 or more. Saving a listed stall replaces it where it stands, and a link or a flip leaves it as it is. That the rest of the list is left alone is only tested.

**Copying and flipping**

- A copy of a stall has its orders, and each tomato where it stood.
- A full pyramid of 3 to 7 rows, with 1 to 5 orders, can be copied unless an order is over 40 oz, and then it can't.
- Flipping reverses each row and keeps the orders, and flipping again gives back the same pyramid.
- A flipped title is the first 22 characters and then " flipped". If it already has that ending, the ending is dropped instead.

A flip starts from a copy. That the numbered and daily stalls have such a pyramid and that many orders is only tested, and so is asking before a copy replaces the draft.

## What's only tested

- **The twelve stalls' pars.** The build fails unless each stall's solution serves everyone. A test then runs the proved solver on each, to see that no shorter way does.
- **That a search finds anything.** The proofs would allow a solver that gave up, or a date whose stall was never found. So the solver is compared with a plain search, on whole games of four rows and on the last four pulls of games with up to seven rows, nine weights and five orders. A stall is made for every day of 2027 and 2028.
- **That stalls never change.** The twelve are pinned, and so are the daily stalls of those two years and of six distant dates. A daily stall depends on the solver and its estimate, as well as the generator.
- **How good hints and warnings are.** A hint's search is cut short to stay quick, so once you've left the known solution it may offer a longer way than the best, or find "no clear way". The warning that an order can't be filled may come some pulls after the game was lost.
- **Hints on the page.** Tests follow them to the end, through reloads, Undo, Restart and visits to another stall, and check after each event that the hint on show belongs to the position.
- **Saved games in the browser.** Writing one, and finding its stall again, are tested by comparing two tabs with a model as they pull, undo, restart, ask for hints, choose stalls, reload and close. A reload while the shared storage is full, and the tab's own isn't, was tried by hand, and a test starts from what that leaves.
- **Made stalls in the browser.** The ticket's eight cases are page tests. So are two tabs that save at once, a full list, full storage, a cancelled check, a beaten target, and that a link goes through Check. A saved stall's solution is replayed as it's read, but whether it's a par is taken on trust from the browser's own storage.
- **Keeping the draft.** Each kind of edit is followed by a copy, which has to ask just when there's work to lose. Every order's × is double-clicked and double-tapped, in lines of two to five.
- **Flipping in the browser.** The ticket's six cases are page tests. So are stalls whose par changes, one that can't be finished, one that Check couldn't tell, an order of over 40 oz, calling a flip off, another tab that lists the stall meanwhile, and the card on eleven phones' screens. That the draft and the best scores are left alone is only tested. Flipping with no network was tried by hand, and flipping stall 12 took 0.9 seconds.
- **How good Check is above four rows.** It finds the par of each of the twelve stalls. Its answers for 21 others are pinned, as are an id and a link, since links that have been sent depend on them. It couldn't tell for 18 of 80 random stalls of seven rows and four orders. Its time was measured by hand.
- **The page:** the preview, the drawing, the figures, the keys, touch, saving, and fitting the screen, which is tried at 27 widths and three heights from 320 by 200 up. Room for a mouse's scrollbar was checked by hand. Of the sound, only its switch is tested.

## The code

It's all in site/src, where each file's tests and styles lie beside it.

| Part | Files |
|-|-|
| The rules, with their claims | tomato, pyramid, order, stall, puzzle, attempt, scores |
| Looking ahead | forecast, supply, solver, hint |
| Only for the proofs | position, pile (apart from its Kind), proofs/supply, proofs/solver |
| The puzzles | levels, daily, notation |
| Made stalls, with their claims | design, draft, check, made, collection, link |
| The page's state and input | game, bookmark, keys, sound, workshop, my_stalls |
| Making, sharing and flipping | maker, stacker, check_board, share, arrival, flip |
| The picture | scene, layout, fruit, preview, pull_button, furniture, shelf, town, diagram |
| Around the picture | app, line, customer, portrait, chalkboard, caption, wording, picker, result, rating, help |

The claims about every way of playing on are stated of a model of the game, in position and pile, and each real pull is proved to follow it.

The page uses Stet's look, icons, dialogs, toasts and shortcuts. It leaves out extra/undo, since a game is its list of pulls, and replaying all but the last works after a reload too. It leaves out tooltips, since one would cover the avalanche that it describes. The maker's orders don't use extra/sortable, since there are at most five, and each is just two choices.
