# The Suspiciously Lucky Family

A game about rigging a village raffle. Stop the wheel on the other families' tickets, so that the Luckhursts' gold ones join up and win in one outrageous streak. There are five fairs in a year, and the parish newsletter reports on each with mounting suspicion.

It's a page of HTML and SVG, written in Stet. Stet's pages are experimental, and this one has only been tried in Chromium.

    stet run --watch    # serves the page
    stet test           # runs the tests, some of which need Chromium
    stet prove          # proves the claims

## How to play

Press Space, the wheel or the big button to spin, and again to draw. P pauses, R restarts the fair, and ? opens the help. **Slow** halves the speed, and **Tips** marks a best run to draw next. Neither affects your score.

Your game is saved in the browser. Everybody begins in 1953, and gets the same wheels in the same year, so results can be compared.

## The rules

- A draw removes exactly the matching run under the pointer, including across the wheel's seam, and leaves the other tickets in order. The wheel stops dead, with no coasting.
- A run scores its length squared.
- The wheel quickens with each draw, and each fair starts at the same speed.
- Par is the most that the wheel's actual tickets can score, so it can be matched but not beaten. Rosettes go to 100%, 90% and 65% of par.
- Suspicion adds up the square of the Luckhursts' longest streak at each fair, as a share of the most that there could be in a year.

## What's proved

These hold for every wheel, in the functions that make the rules.

- A draw leaves just the tickets that aren't in the pointer's run, in their order. It takes at least one ticket, and none from another family.
- Each draw adds the square of the number of tickets that it took to the score.
- No order of draws beats par, and some order makes it.
- "Still possible" is the score plus the best that the remaining tickets allow, and the costs of the slips add up to its distance from par.
- The stop that's chosen for a tip loses nothing, and the game that's worked out for "one way to make par" does make par.
- The ticket that's picked for an angle is the one whose equal share of the circle holds that angle.
- The speed that's worked out is higher after each draw.

## What's only tested

- That the page passes those functions the right things, and shows their answers. Page tests watch the drawing, press when a ticket is under the pointer, and read back the wheel, its speed, the scoreboard and the newsletter.
- Dealing the wheels, rosettes, suspicion, the choice of headline, and the closing of the gap.
- Saving, reloading, two tabs at once, held keys, presses during the count, and fitting small screens.

The sound is only checked to play without errors. Nobody has listened to it.

## The code

It's all in site/src, where a file's tests and styles have the same name as it does.

| Files | What they have |
|-|-|
| wheel, par, raffle, spin | The proved rules |
| family, fair, season, progress | The year's fairs, and what's saved |
| sectors, award | The wheel's geometry, and the animation of a draw |
| gossip, report | What the village says and prints |
| game, options, sound | The state, and the sounds |
| The others, from app | The views |

Of Stet's own parts it uses the look, icons, dialog, shortcuts, toasts and extra/data_table.
