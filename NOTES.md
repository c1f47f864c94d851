# Notes

## Rules that must always hold
1. Groundwater only moves from a higher level to a lower one.
2. No water appears or vanishes. What seeps in from the hills is underground, or in the pool, or was
   pumped, or has evaporated.
3. A well yields nothing once the level is below its bottom.
4. Salt is counted in whole units, stays behind when water evaporates, and leaves a field only with
   drainage.
5. Pumping lowers the groundwater nearby first, and the pool follows over years, sooner for a nearer
   well. One beside the pool may lower it at once.
6. When water is short, groves that share the same wells go short together. Over any run of weeks
   with no order given, two that draw on the same wells throughout, and ask for the same turns, get
   totals that differ by one turn at most. A well that's dry, or has a share of 0, isn't drawn on.
7. I never spend dates that I don't have, and an order that's refused costs me nothing.
8. No grove goes short of a turn that the wells could have given it without taking one from another
   grove.
9. A grove's "Crop lost to thirst" never falls between harvests. Thirst costs it at least that much at
   the harvest, and exactly that much if it lacks nothing in the meantime.
10. The wells marked `(!` or `><` are just those that the sidebar counts as low or dry.
11. The outlook comes true. If I give just the orders that it assumes, and the weather is as it
    assumes, each year turns out exactly as shown.
12. The outlook gives away no weather. Villages that stand alike, with the same weather this year, have
    the same outlook whatever their seeds.
13. Looking changes nothing. The same orders give the same game whether I look at the outlook or not,
    and I can still undo them.
14. A standing order does just what I could have done by hand. The village fares exactly as if I'd
    pressed `d` on those wells first thing each winter.
15. A game with no standing orders goes as it would if there were no such thing.
16. Palms that lack nothing first bear in the year that I was told when I planted them.
17. A well reads 1.0 m or more just when it's marked `()`.

## Other rules
- A year runs from winter to a harvest at the end of autumn, and each season is twelve weeks.
- A dry year makes fields thirstier at once, and lets less in from the hills. A wet one does the
  opposite. No rain falls on the fields, and the first year is always a usual one.
- Nothing can be dug or planted in the hills or on the bed of the pool.
- A new well goes two to three meters below the water, and a deepening adds two, down to the bedrock.
  A meter costs 4 baskets and a grove costs 8. Clearing is free, and pays nothing back.
- A well reaches about three plots. It lifts only whole turns, only those that groves ask for, and no
  more than its share, which is from 0 to 24 a week in steps of two.
- A well is dry when less than a whole turn stands in it, and otherwise low when less than a meter
  does. Its share has no bearing on that, and it has the same mark in all three views.
- "Water in it" is rounded down to a tenth of a meter, in visits too, and a dry well reads "dry". Other
  depths are rounded to the nearest tenth.
- A grove asks for 0 to 6 turns a week, and starts with 3. Each turn comes from the well in reach that
  has most to spare. First turns are given before second ones, and so on.
- A grove is marked as short of water if it got fewer turns last week than it asked for then.
- An odd turn is one that could have gone instead to a grove that has fewer that week, and wanted it.
  Groves queue for them, and one that gets an odd turn goes to the back. So among groves that draw on
  the same wells and want one, none gets a second before each has had one. The queue lasts through
  seasons, years and changes of supply, shares or turns. A newly planted grove joins at the front.
- Groves that share wells, directly or through other groves, choose their wells first in rotation,
  week by week. Other groves have no bearing on that, or on whose odd turn it is.
- Two groves then trade turns, if each is in reach of the other's well, wherever that brings their
  fields' salt closer together. So the fresher water goes to the saltier field.
- A turn brings 2 units of salt, and 1 more for each 3 m, or part of that, by which the well's bottom is
  below the brackish level, 13 m above the bedrock.
- The cutaway draws fresh water solid and brackish water dotted, with or without color, and its legend
  has the same cells. The dots rise to the brackish level, or to the top of the water if that's lower, to
  a quarter of a row. A cell that has the top of the water and both kinds shows the commoner one.
- A field drains only what it can't hold. Over a usual year, that takes more than three turns a week.
  Drainage leaves the oasis with its salt, and doesn't return to the groundwater.
- Salt costs nothing up to 1,200 units, and the whole crop at 5,200. Thirst costs the whole crop when
  a grove gets 40% of its water or less.
- Palms die when thirst and salt take all of two harvests in a row, and their salt stays in the plot.
  What those two leave is counted in whole percent, rounded down. A harvest that merely rounds to 0
  baskets doesn't count.
- "Crop lost to thirst" counts what a grove has missed against its thirst for the whole year, in this
  year's weather, or from its planting to the harvest if it's newer. It's rounded down, stops at 100%,
  and starts again from 0% after a harvest. Young palms show it too.
- Palms bear 40% of a crop at three years old, 70% at four, and then all of it, which is 12 baskets on
  silt and 10 on gravel.
- Planting names the year of the first crop: this year plus two in winter, and plus three in any other
  season. If that's past year 40, it says that the game will end before they bear, and still plants them.
- Caravans pay 20 baskets a year for the pool at its first size, and in proportion as it shrinks or
  grows. A family eats 6, and a tenth of the store goes bad each year.
- Up to two families come in a year, if its income would have fed them too and the store holds half a
  year's food. If food runs out, the village keeps up to 16 baskets for its works, and half of the
  hungry families leave.
- Play ends after forty years, or early if the last family leaves. Fewer than five at the end counts
  as abandoned.
- A grove counts as hurt by salt once that costs it 5% of its crop.
- A new well has no standing order, even on the plot of one that had. Deepening a well or changing its
  share doesn't affect it. Any well can be given one, even at the bedrock or with a share of 0.
  Then `s` says that it can go no deeper, or else that it won't be deepened while its share is 0.
- Standing orders, and the outlook's deepening, come after a harvest, once the families have eaten and
  come or gone. So a well that's low now waits for the next one. Wells go from north to south, and
  then west to east. One that's at the bedrock, or that the store can't pay for, is passed over that
  year and keeps its order, and those after it are still tried.
- Nothing is dug after the harvest that ends the game.
- The harvest's message ends with how many wells were deepened, and then how many were passed over, each
  if there were any. A well is passed over if it's low or dry, has a standing order and a share above 0,
  and is at the bedrock or can't be paid for. The harvest that ends the game counts none.
- A harvest's message that wouldn't fit 80 columns has shorter wording, in a window of any size, and
  keeps every count.
- The record page doesn't tell of deepenings.
- The outlook carries out standing orders whichever way its deepening is switched. With that on, they're
  paid for first, and no well is deepened twice in a year.
- A visit shows the moment after a harvest and before its standing orders.
- "Well low or dry" names the first coming harvest that leaves a well so even after the standing orders,
  and before the deepening switch's own digging. A well that's passed over, or still low after its
  deepening, counts. So does any that's low or dry when the game ends, since nothing is dug then.
- A switch in the outlook keeps the chosen year, or takes the last if the game would now end sooner.
  The switches work in the list of years, and not during a visit.
- A visit starts with my own cursor and view. They carry over from one visit to the next, and go back
  to where they were when I leave the outlook.
- Games aren't saved, so quitting asks first once an order has been given or a season has passed.
- A new village's seed is one more than this one's last five digits, and 0 follows 99,999. A negative
  seed counts back from 100,000.
