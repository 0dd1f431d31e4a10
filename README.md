# The Tomato Pyramid

A puzzle of small avalanches, in HTML and SVG. You run a market stall, and each customer wants an exact weight of tomatoes at one ripeness. Pull fruit from the bottom of the pyramid, plan what rolls down, and serve everyone in as few pulls as you can. There are twelve stalls, and a new one each day.

Point at a tomato in the bottom row to see its avalanche, and click to pull it. On a touch screen, tap once to look and again to pull. The number keys pull too, Z undoes, R restarts and H gives a hint. Your browser keeps your best scores and your game at each stall, with what its hints promised. Each tab has its own game, and a new tab takes up the latest.

On a phone held sideways, the whole pyramid, the orders, the caption, the count of pulls and the three buttons are in view together. The advice and the ripeness key may need scrolling, and on the shortest screens so may the shelf under the counter.

It's written in Stet, whose pages are experimental. It has only been tried in Chromium.

    stet run --watch    # serves the page, and needs Node 22.15 or later
    stet prove          # proves the claims
    stet test           # runs the tests, some of them in Chromium
    stet release        # writes the site to site/dist

## Questions for the owner

- **Should a hint search for longer?** It takes about half a second on the largest stall. After pulling 3 and 4 there, it finds "no clear way", though a much wider search finishes in 18 pulls. That would have to run in the background.
- **Is the wait for the daily stall too long?** Making it holds up the page, at each reload too. That's a quarter of a second on a usual day of 2027 and nearly two on the worst, and a phone may take longer. The stalls could be made ahead of time, for a larger download.
- **Should an earlier day's stall be offered?** An unfinished one can be played past midnight, but once you leave it the market has only today's.
- **Should a pen need two taps?** It's treated as a mouse, so one that can't hover pulls with no preview. Treating it as a finger would slow those that can.
- **Should scores outlast a crash?** A browser that's killed just after a game can lose that score. Preventing it means moving everyone's scores to another kind of storage.

## The rules

- The heavier of the two tomatoes above a gap rolls into it, and the left one wins a tie. That goes on until there's nothing above the gap, so no fruit is left hanging.
- A tomato that comes to rest beside a very ripe one ripens a step: green, orange, red, very ripe.
- An order is accepted only when the bag's weight, in whole ounces, and its ripeness match.

The brief left these open, and they were decided here:

- Only the bottom row is *exposed*.
- *Beside* means to the left or right, in the same row. Only a tomato that rolled ripens, and by one step even between two very ripe ones.
- A bag's ripeness matches when every tomato in it has the ripeness that was ordered.
- Customers are served in turn. A tomato that fits the open bag always goes in, and any other goes in the sauce pot.
- Par is the fewest pulls possible, and earns three stars. Up to two more pulls earn two. Undo and hints are free.
- A hint never promises more pulls than a freshly loaded page would in the same position.
- If you follow the hints, you finish in no more pulls than any of them promised. A promise outlasts Undo, Restart, a reload and a visit to another stall. It holds in every position on its way, however you came there.
- Choosing a stall carries on with the game that was last played there, in any tab, or starts over if that was finished.
- A stall never changes its pyramid, its orders or its par, since scores are saved against it. That goes for each date's stall too.

## What's proved

These hold for every pyramid, line of orders and pull. They say nothing of a call that panics or never ends.

- Every tomato above the bottom row rests on two others.
- The heavier tomato takes each gap, the left one wins a tie, and the avalanche stops only when nothing is above the gap.
- Each tomato that rolls comes down one row, and ripens a step just when it lands beside a very ripe one. No other tomato changes, and the pyramid gets lighter by just the one that was pulled.
- Every bag that's sold has exactly the weight and the ripeness of its order.
- A tomato that fits is never wasted, the open bag never holds one that doesn't, and a full bag is sold at once. Every pull is counted.
- Par earns three stars, up to two more pulls earn two, and fewer pulls never earn fewer.
- Recording a finished game makes that puzzle's best score the lower of its old one and this game's, and leaves every other puzzle's as it was. An unfinished game records nothing.
- When an order is found to be impossible to fill, it's one that's still waiting, and no way of playing on fills it.
- The solver's estimate of the pulls that are left is never too high, and no way beats one that it calls the shortest.
- On every date, the daily stall's par can be made and can't be beaten, and its id is that date.
- The game that you're in is always the puzzle's opening after the pulls that it lists, whether you pulled, went back or resumed a bookmark.
- The way that a hint offers begins with the pulls that you've made, goes on with a tomato that can be pulled, and serves everyone.
- A hint says that there's no way to finish only when there's none.
- Whatever was hinted before, a hint offers a way whenever a first hint in that position would, and never a longer one.
- Every way that a hint offers is remembered, through pulls, Undo and Restart. In any position along one, a hint offers a way that's no longer.
- A bookmark that's resumed on the same puzzle gives back the same position, and every remembered way. Marking one puzzle's place changes no other's, and drops no way that was saved before.

The claims about every way of playing on are stated of a model of the game, in position and pile, and each real pull is proved to follow it. The proofs stop at the answers of these functions. That the page calls them at the right time, and shows and saves what they give, is only tested.

## What's only tested

- **The twelve stalls' pars.** The build fails unless each stall's solution serves everyone. A test then runs the proved solver on each, to see that no shorter way does.
- **That a search finds anything.** The proofs would allow a solver that gave up, or a date whose stall was never found. So the solver is compared with a plain search, on whole games of four rows and on the last four pulls of games with up to seven rows, nine weights and five orders. A stall is made for every day of 2027 and 2028.
- **That stalls never change.** The twelve are pinned, and so are the daily stalls of those two years and of six distant dates. A daily stall depends on the solver and its estimate, as well as the generator.
- **How good hints and warnings are.** A hint's search is cut short to stay quick, so once you've left the known solution it may offer a longer way than the best, or find "no clear way". The warning that an order can't be filled may come some pulls after the game was lost.
- **Hints on the page.** Tests follow them to the end, through reloads, Undo, Restart and visits to another stall, and check after each event that the hint on show belongs to the position.
- **Bookmarks in the browser.** Writing one, and finding its puzzle again, are tested by comparing two tabs with a model as they play, change stalls, reload and close.
- **The page:** the preview, the drawing, the figures, the keys, touch, saving, and fitting the screen. Of the sound, only its switch is tested.

## The code

It's all in site/src, where each file's tests and styles lie beside it.

| Part | Files |
|-|-|
| The rules, with their claims | tomato, pyramid, order, stall, puzzle, attempt, scores |
| Looking ahead | forecast, supply, solver, hint |
| Only for the proofs | position, pile, proofs/supply, proofs/solver |
| The puzzles | levels, daily, notation |
| The page's state and input | game, bookmark, keys, sound |
| The picture | scene, layout, fruit, preview, pull_button, furniture, shelf, town, diagram |
| Around the picture | app, line, customer, portrait, chalkboard, caption, wording, picker, result, rating, help |

The page uses Stet's look, icons, dialogs, toasts and shortcuts. It leaves out extra/undo, since a game is its list of pulls, and replaying all but the last works after a reload too. It leaves out tooltips, since one would cover the avalanche that it describes.
