# The Tomato Pyramid

This is a puzzle of small avalanches, which runs in a browser. You keep a market stall, and each customer wants an exact weight of tomatoes at one ripeness. You pull fruit from the bottom of a pyramid, plan what rolls down, and try to serve everyone in as few pulls as you can. There are twelve numbered stalls and a new one each day, and you can make your own and send it to a friend.

## Run it

The page is HTML and SVG, written in Stet, whose pages are experimental. You need Stet, Node 22.15 or later, and Chromium for the tests.

    stet run --watch    # serves the page at http://127.0.0.1:8080
    stet prove          # proves the claims
    stet test           # runs the tests, which takes about ten minutes
    stet release        # writes the site to site/dist

## Play the first stall

The page opens at "Opening time". Mei wants 7 oz of red, and then Tomás wants 11 oz of green. Here `3r` is a red tomato of 3 oz, and `g` and `o` are green and orange.

            6r
          2o  8g
        7r  5o  3r
      4g  9o  6g  2r
    3r  5g  1o  4r  8o
    1   2   3   4   5

1. Press 1. The 3 oz red goes in Mei's bag.
2. Press 4. The 4 oz red fills her bag. The 6 oz green is heavier than the 2 oz red beside it, so it rolls into the gap.
3. Press 2. The 5 oz green goes in Tomás's bag.
4. Press 4 again. The 6 oz green fills it, and a card says "Perfetto!" and gives you three stars.

With a mouse, point at a tomato to see its avalanche, and click to pull it. On a touch screen, tap once to look and again to pull. Z undoes, R restarts and H gives a hint.

## The rules

### What must always hold

- Every made stall that can be played can be finished in the pulls shown, and one called par can't be beaten, whatever a link says.
- A link gives back exactly the stall that was shared.
- A flipped stall has exactly the original's tomatoes, with each row reversed, and exactly its orders.
- Making, opening or removing a stall never changes another stall's game, promises or best score.
- Flipping never changes the maker's draft, a listed title, or any stall's best score.
- Copying never replaces work in your draft unless you agree.

### Pulling and scoring

- Only the bottom row can be pulled. The heavier of the two tomatoes above a gap rolls into it, and the left one wins a tie. That goes on until there's nothing above the gap, so no fruit is left hanging.
- A tomato that rolls to rest to the left or right of a very ripe one ripens by one step, even between two. The steps are green, orange, red and very ripe.
- Customers are served in turn. A bag is accepted only when it has the order's weight, in whole ounces, and every tomato in it has the order's ripeness. A tomato that fits the open bag always goes in, and any other goes in the sauce pot.
- *Par* is the fewest pulls possible, and earns three stars. Up to two more pulls earn two. Undo and hints are free.
- A stall never changes its pyramid, its orders or its par, since scores are saved against it. That goes for each date's stall too.

### Hints and saved games

- A hint promises a finish in so many pulls, and never in more than a freshly loaded page would in the same position.
- If you follow the hints, you finish in no more pulls than any of them promised. A promise outlasts Undo, Restart, a reload and a visit to another stall. It holds in every position on its way, however you came there.
- Your browser keeps your best score, your game and its promises for each stall.
- Each tab has its own game and its own draft, and keeps them through a reload. A new tab takes up the latest of each.
- Choosing a stall, even the one on show, carries on with the game that was last played there in any tab, or starts over if that was finished.
- A stall's saved game gives way only to a later pull, Undo or Restart that changes a game there, or to starting a finished one over. So a hint doesn't replace it, and nor does a Restart with no pulls to take back.

### Making a stall

- "Make a stall", under Stalls, opens your *draft*. It has a title, a full pyramid of 3 to 7 rows, and 1 to 5 orders of 1 to 40 oz.
- A title has up to 30 Unicode code points, so that it fits in a link. 🍅 is one, and a flag is two. A longer title can be typed, but not saved or shared.
- Choose a tomato in the picture, and then its weight and ripeness. On a keyboard, the arrows choose, 1 to 9 set the weight, and G, O, R and V set the ripeness.
- Rows come and go at the bottom, and one that's taken away comes back as it was. A double click or tap on an order's × removes only that order.
- "Copy the current stall" replaces this tab's draft, title and all. It asks first, unless the draft is just as a new player's is or the copy would change nothing. Work in a row that was taken away counts. Declining, or Escape, leaves the draft and Check's answer as they were.
- Check answers with a par, or with a *target*, which might be beaten. Or it says that the stall certainly can't be finished, or that it couldn't tell. Up to four rows it's always certain, and a stall gets the same answer on every device.
- Check runs in the background and can be cancelled. Changing a tomato or an order withdraws its answer.
- Only a stall with a par or a target can be saved, played or shared. A target earns stars as a par does, but is never called par or unbeatable, and stays when it's beaten.

### Keeping and sharing

- Saved stalls are listed under "My stalls", and play like any other. Their stars don't count toward the market's 36.
- Made stalls with the same pyramid and orders are one stall. Saving it again renames it, but a link or a flip opens it as its tile would, under your title.
- The list holds 50, and drops nothing when it's full. The page then says so, a new stall is played unlisted, a draft can still be shared, and a listed stall can be renamed. If two tabs take the last place at the same instant, both stalls are kept.
- Removing a stall asks first, and keeps its best score, its game and its promises. If it's the one that you're playing, you play on.
- "Share" shows a link of at most 500 characters after the site's address, which holds only the title, the pyramid and the orders. Sharing a draft doesn't save it.
- Opening a link runs Check, unless that stall is listed already, and then plays and lists it. A link that's cut short, breaks a limit or doesn't pass Check gets a message, and changes nothing that's saved.

### Flipping

- When everyone is served, "Play it flipped" opens the same stall from behind the counter. That's a made stall like any other, with its own tile, game and best score.
- Its title is the first 22 characters of the title on show, and then " flipped". If that title already ends in " flipped", the ending is dropped instead.
- The left one still wins a tie, so a flip gets its own answer from Check. Stall 4's par goes from 5 to 7, stall 8's goes from 8 to 6, and stall 12 gets a target of 14. A flip that doesn't pass isn't played or listed, and the card stays and says why.
- Cancel, or leaving the card in any way, calls off a flip that's still being checked.
- Flipping a numbered or a daily stall twice gives a made copy of it. A listed stall whose rows read the same both ways is its own flip, and starts over.
- A daily stall with an order of over 40 oz can be neither flipped nor copied. The page says why, asks nothing and keeps your draft. The first from 2027 on is that of 2035-08-24.

### Screens

- In any window from 320 wide and 200 tall, the orders, the caption and the chalkboard can be read, and every pull and button pressed, by scrolling down if need be. One that's under 512 wide is laid out as an upright phone is.
- On a phone held sideways, the whole pyramid, the orders, the caption, the count of pulls and the three buttons are in view together. The advice and the ripeness key may need scrolling, and on the shortest screens so may the shelf under the counter.

## Limits

- The page has only been tried in Chromium.
- A hint's search is cut short, to about half a second on stall 12 and a second on the hardest made stalls that were tried. So it may offer a longer way than the best, or none. After pulling 3 and 4 on stall 12, it finds "no clear way", though 18 pulls would finish.
- The warning that an order can't be filled may come some pulls after the game was lost.
- Check took 2.5 seconds on the hardest stalls that were tried. It couldn't tell for 18 of 80 random stalls of seven rows and four orders.
- A flip can be refused, or get an easy target, though your own pulls, mirrored, would finish it.
- Closing the card takes away "Play it flipped" until a reload.
- Making the daily stall holds up the page at each load, for a quarter of a second on a usual day of 2027 and nearly two on the worst. A phone may take longer.
- Earlier days' stalls aren't offered. An unfinished one can be played past midnight, but only until you leave it.
- Any change in an old tab's maker makes its draft the latest.
- If a link is for the unlisted stall that's on show, and another tab lists that stall during the link's check, the link's title shows until a reload.
- Full storage hides a game from other tabs. The page says that it couldn't be saved, and its own tab keeps it. But once another tab has saved anything, choosing that stall goes back to what was saved there.
- A browser that's killed just after a game can lose its score.
- A pen is treated as a mouse, so one that can't hover pulls at one tap, with no preview.
- The market scrolls sideways by a few pixels.

## What's proved

The proofs cover the functions that work out the game, for every pyramid, line of orders and pull. They say nothing of a call that stops with an error or never ends. That the page calls them at the right time, and shows and saves their answers, is only tested.

- **Pulling.** Tomatoes roll, ripen and fill bags just as the rules say. No other tomato changes, the pyramid gets lighter by just the one that was pulled, a full bag is sold at once, and every pull is counted.
- **Scores.** Stars follow their rule, and fewer pulls never earn fewer. Finishing a stall makes its best score the lower of the old one and this game's, and changes no other. An unfinished game sets no score.
- **The daily stall.** Its par can be made and can't be beaten, and its score is kept under its own date.
- **Saved games.** Your game is always what its pulls would give from the stall's start. Saving it gives back the same position and every promise, and changes no other stall's game. Saving a promise changes no game, and neither kind of save drops an earlier promise. Choosing a stall gives its saved game and promises, or starts a finished one over, and changes no other stall's game. Laying all this out for storage loses none of it.
- **Hints.** The way that a hint offers carries on from your pulls, starts with a tomato that can be pulled, and serves everyone. A hint is never worse than a first hint in that position, or than an earlier promise whose way passes through it. It says that there's no way to finish only when there's none.
- **Looking ahead.** A warning that an order can't be filled is always right, and is about a customer who's still waiting. The search never overestimates the pulls that are left, and a way that it calls the shortest can't be beaten.
- **Check.** A made stall opens with a full pyramid, and just the tomatoes and orders that it was given. Its par or target can be made, and a par can't be beaten. Check says that a stall can't be finished only when it can't, and up to four rows it always says that or gives a par.
- **Links.** A link keeps to its length, and gives back the title, pyramid and orders that were shared. One that's cut short gives no stall.
- **My stalls.** Two made stalls share a game and a score just when they're the same stall, and none shares them with a numbered or a daily one. The list turns away only a new stall, and just when it has 50 or more. Saving a listed stall replaces it where it stands, and a link or a flip leaves it as it is.
- **Copying and flipping.** A copy has the stall's orders, and each tomato where it stood. A stall within the maker's other limits is refused just when an order is over 40 oz. A flip's rows, orders and title follow their rules, and flipping again gives back the same pyramid.

## What's only tested

- **The twelve stalls' pars.** The build fails unless each stall's solution serves everyone. A test then runs the proved solver on each, to see that no shorter way does.
- **That a search finds anything.** The proofs would allow a solver that gave up, or a date whose stall was never found. So the solver is compared with a plain search, on whole games of four rows and on the last four pulls of games with up to seven. Check finds the par of each of the twelve stalls, and a stall is made for every day of 2027 and 2028.
- **That nothing saved or sent changes its meaning.** Tests pin the twelve stalls, the daily stalls of those two years and of six distant dates, Check's answers for 21 stalls, an id, a link and a saved game's text. A daily stall depends on the solver and its estimate, as well as on the generator.
- **Hints on the page.** Tests follow them to the end through every kind of interruption, and check after each event that the hint on show belongs to the position.
- **When a game is saved, and which tab wins.** Two tabs that play at random are compared with a model. Other tests have full storage and a damaged save.
- **Made stalls in the browser.** Tests make, check, save, rename, remove and share stalls, with a full list, with full storage and from two tabs at once. They show that a link goes through Check, and that the rest of the list is left alone. A saved stall's solution is replayed as it's read, but whether it's a par is taken on trust from the browser's storage.
- **Keeping the draft.** Each kind of edit is followed by a copy, which has to ask just when there's work to lose.
- **Flipping in the browser.** Tests cover a changed par, each refusal but that of having no network, calling a flip off, and another tab that lists the stall meanwhile. They show that the draft and the best scores are left alone, and that the numbered stalls and sample daily ones are within the maker's other limits.
- **The page.** Tests cover the preview, the drawing, the figures, the keys, touch and double clicks. They try its fit from 320 by 200 up. Of the sound, only its switch is tested.

Four things were only tried by hand: the times above, flipping with no network, room for a mouse's scrollbar, and filling the shared storage while a tab's own has room. A test starts from what that last one leaves.

## The code

The code is in site/src, where each file's tests and styles lie beside it. site/style.css has the styles that views share, and site/layouts.css names the page's layouts.

| Part | Files |
|-|-|
| The rules, with their claims | tomato, pyramid, order, stall, puzzle, attempt, scores, bookmark |
| Looking ahead | forecast, supply, solver, hint |
| Only for the proofs | position, pile, proofs/supply, proofs/solver |
| The puzzles | levels, daily, notation |
| Made stalls, with their claims | design, design/bytes, design/copying, design/flipping, draft, check, made, collection, link |
| What's saved, and when | progress (games and scores), workshop (the draft), my_stalls |
| Playing | game, keys, sound |
| Making, sharing and flipping | maker, stacker, check_board, share, arrival, flip |
| The picture | scene, layout, fruit, preview, pull_button, furniture, shelf, town, diagram |
| Around the picture | app, line, customer, portrait, chalkboard, caption, wording, picker, result, rating, help |
| Shared by the tests | drivers, samples, generators, plain_search |

The claims about every way of playing on are stated of a model of the game, in position and pile, and each real pull is proved to follow it. That model, the plain search, `seen_rolls` and the model of two tabs must stay independent of the code that they check.

The page uses Stet's look, icons, dialogs, toasts and shortcuts. It leaves out extra/undo, since a game is its list of pulls, and replaying all but the last works after a reload too. It leaves out tooltips, since one would cover the avalanche that it describes. The maker's orders don't use extra/sortable, since there are at most five, and each is just two choices.
