# Notes

## Rules that must always hold
1. Groundwater only moves from a higher level to a lower one.
2. No water appears or vanishes. What seeps in from the hills is underground, or in the pool, or was
   pumped, or has evaporated.
3. A well yields nothing once the level is below its bottom.
4. Salt is counted in whole units, stays behind when water evaporates, and leaves a field only with
   drainage.
5. Pumping lowers the groundwater nearby first, and the pool follows over years, sooner for a nearer
   well. One beside the pool may lower it at once.
6. No grove goes short of a turn that the wells could have given it without taking one from another
   grove, and groves that share the same wells go short together. Over any run of weeks with no order
   given, two that draw on the same wells throughout, and ask for the same turns, get totals that differ
   by one turn at most. A well that's dry, or has a share of 0, isn't drawn on.
7. I never spend dates that I don't have, and an order that's refused costs me nothing.
8. A grove's "Crop lost to thirst" never falls between harvests. Thirst costs it at least that much at
   the harvest, and exactly that much if it lacks nothing in the meantime.
9. Palms that lack nothing first bear in the year that I was told when I planted them.
10. The map and the sidebar agree about every well. Those marked `(!` or `><` are just the ones that are
    counted as low or dry, and a well reads 1.0 m or more just when it's marked `()`.
11. A standing order does just what I could have done by hand. The village fares exactly as if I'd
    pressed `d` on those wells first thing each winter.
12. The outlook follows from what it assumes, and from nothing else. If I give just those orders and
    have that weather, each year turns out exactly as shown. Villages that stand alike, with the same
    weather this year, have the same outlook whatever their seeds.
13. Looking changes nothing. The same orders give the same game whether I look at the outlook or not,
    and I can still undo them.

## Other rules
These are the ones that neither SPEC.md nor README.md gives.

### Weather
- A year begins with winter, and the first is always a usual one. A dry year makes fields thirstier at
  once, and lets less in from the hills. A wet one does the opposite. No rain falls on the fields.

### Wells and watering
- A new well goes two to three meters below the water. No digging goes past the bedrock, and clearing
  pays nothing back.
- A well reaches about three plots. Its share is from 0 to 24 turns a week, in steps of two.
- A well is dry when less than a whole turn stands in it. Its share has no bearing on whether it's low or
  dry, and it has the same mark in all three views.
- A grove asks for 0 to 6 turns a week, and starts with 3. Each turn comes from the well in reach that
  has most to spare.
- An odd turn is one that could have gone instead to a grove that has fewer that week, and wanted it.
  Groves queue for them, and one that gets an odd turn goes to the back. So among groves that draw on
  the same wells and want one, none gets a second before each has had one. The queue lasts through
  seasons, years and changes of supply, shares or turns. A newly planted grove joins at the front.
- Groves that share wells, directly or through other groves, choose their wells first in rotation,
  week by week. Two groves then swap turns to even out their salt only if each is in reach of the
  other's well.

### Salt and crops
- A turn brings 2 units of salt, and 1 more for each 3 m, or part of that, by which the well's bottom is
  below the brackish level.
- Over a usual year, it takes more than three turns a week to make a field drain. Drainage leaves the
  oasis with its salt, and doesn't return to the groundwater.
- Salt costs nothing up to 1,200 units, and the whole crop at 5,200. A grove counts as hurt by salt once
  that costs it 5%. Thirst costs the whole crop when a grove gets 40% of its water or less.
- What thirst and salt leave of a crop is counted in whole percent, rounded down. So a harvest that
  merely rounds to 0 baskets doesn't count toward a grove's death. Dead palms leave their salt in the plot.
- "Crop lost to thirst" counts what a grove has missed against its thirst for the whole year, in this
  year's weather, or from its planting to the harvest if it's newer. It's rounded down, stops at 100%,
  and starts again from 0% after a harvest. Young palms show it too.
- Palms bear 40% of a crop at three years old, 70% at four, and then all of it. So the first crop comes
  in this year plus two if they're planted in winter, and plus three otherwise. If that's past year 40,
  planting says that the game will end before they bear, and still plants them.

### The village
- A year's income is its harvest and the tolls. Caravans pay 20 baskets for the pool at its first size,
  and in proportion as it shrinks or grows. A family eats 6, and a tenth of the store goes bad each year.
- Up to two families come in a year, and only if the store holds half a year's food. If food runs out,
  the village keeps up to 16 baskets for its works, and half of the hungry families leave.
- Fewer than five families at the end counts as abandoned.
- Games aren't saved, so quitting asks first once an order has been given or a season has passed.
- A new village's seed is one more than this one's last five digits, and 0 follows 99,999. A negative
  seed counts back from 100,000.

### Standing orders and the outlook
- Any well can be given a standing order, even at the bedrock or with a share of 0. Then `s` says that it
  can go no deeper, or else that it won't be deepened while its share is 0.
- Standing orders come once the families have eaten and come or gone, and only the harvest's message
  tells of them. A well with a share of 0 isn't counted as passed over.
- The harvest that ends the game has no deepening, in the outlook either. So it counts no well as passed
  over, and the outlook warns of any that it leaves low or dry, even one that's kept deep.
- The outlook's switches work in its list of years, and not during a visit. They keep the chosen year, or
  take the last if the game would now end sooner.
- A visit starts with my own cursor and view. They carry over from one visit to the next, and go back
  to where they were when I leave the outlook.

### The screen
- "Water in it" is rounded down to a tenth of a meter, in visits too, and a dry well reads "dry". Other
  depths are rounded to the nearest tenth.
- The cutaway's fresh and brackish water differ with or without color, and its legend has the same
  cells. The dots rise to the brackish level, or to the top of the water if that's lower, to a quarter of
  a row. A cell that has the top of the water and both kinds shows the commoner one.
- A harvest's message that wouldn't fit 80 columns has shorter wording, in a window of any size, and
  keeps every count.
