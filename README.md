# The Shrinking Oasis

A terminal game about a desert village and the water under it. You dig wells, plant date palms and
set watering turns for forty years. Every well makes a hollow in the groundwater, which dries up its
shallow neighbors and lowers the pool over years. Water sparingly, and salt collects in the
fields instead. Try to leave 28 families, and 40% of the pool.

    stet build
    tmp/main              # new weather each time
    tmp/main --seed 7     # the same weather again

It needs a window of 80 by 24, and draws larger pictures in a larger one.

| Key | What it does |
|-|-|
| arrows, or `h` `j` `k` `l` | Move on the map. The cutaway follows the cursor's row |
| `d` | Dig a well, or deepen one |
| `s` | Give a well a standing order to be kept deep, or take that away |
| `p` | Plant palms, and be told the year of their first crop |
| `+` `-` | Change a grove's turns, or a well's share of the pumping |
| `a` | Give every grove this grove's turns |
| `x` | Clear a plot |
| `u` | Take back an order from this season |
| Space, `y` | Let a season pass, or go on to the harvest |
| `v` | Show the fall of the water, or the salt, as numbers |
| `r` | Open the village record, which charts the harvests against the pool |
| `o` | Open the outlook, which shows where the village is heading |
| `?`, `q`, `n` | Help, quit, and a new village once the game is over |

On the map, `()` is a sound well, `(!` on purple is a low one, with less than a meter of water in it,
and `><` is a dry one. `Ψ4` is a grove with four turns a week, `Ψ!` is one that's short of water, `v`
is young palms and `†` dead ones. The ground reddens as the water under it falls, and fields whiten
with salt.

In a window under 104 columns wide, the salt and fall views have no room for a gap between numbers.
There, each plot is two characters wide, and every other column of numbers is bold and underlined.

In the cutaway, `█` is fresh water and `⣿` is brackish, which begins 13 m above the bedrock. The pool
isn't drawn to scale. It's drawn deeper, so that its fall is easy to see.

## Standing orders
`s` on a well has it kept deep, as its sidebar then says. That's free, and digs nothing at once. After
each harvest but the one that ends the game, each such well that's low or dry, and has a share above 0,
is deepened once at the usual price, just as if you'd pressed `d` on it first thing that winter. The
harvest's message says how many were. You can undo `s`, but not those deepenings. Deeper water is
saltier, so choose your wells.

Wells go from north to south, and then west to east. One that's at the bedrock, or that the store can't
pay for, is passed over that year and keeps its order. The message ends with how many were passed over.

## The outlook
Wells and salt take decades to do their harm. `o`, on the map or the record, plays a copy of your
village to the end of the game, with this season's orders. It charts the coming years with `▒` and `○`,
lists them, and gives the verdict that you'd get. It names the first coming harvest at which a well is
low or dry, salt hurts a grove, palms die, and the pool is under 40%. While you have orders that you
could undo, it also gives the final families and pool without them, so you can see if they're worth it.

It assumes that this year's weather holds, that later years are usual, and that you give no more
orders. **The real weather will differ,** and the outlook knows nothing of it. About half of all years
are wet or dry, so look again as they pass.

Your standing orders are always carried out in it, and it warns only of a well that's low or dry even
after them. The deepening switch's digging comes later, and doesn't quiet that warning. Visits are of
the moment just before standing orders, so there a well still shows as low when it's about to be deepened.

| Key | In the outlook |
|-|-|
| up and down, or `k` `j` | Choose a year |
| `w` | Switch a drought on or off: the five years after this one are dry |
| `d` | Switch deepening on or off: after each harvest, every low or dry well with a share is deepened once, if the store can pay. Those with standing orders go first, and aren't deepened again |
| Enter | Visit the chosen year, just after its harvest and before any deepening. The cursor and `v` work there |
| `[` `]` | Step back and on by a year, during a visit |
| Esc | Go back from a visit to the list, or from the list to the game |
| `o` | Go back to the game, as you left it |

## Limits
Groundwater doesn't run off away from the pool. With no pumping and a long run of wet years, it can
stand a little above the ground.

## What's proved
**Water**
- Each week, groundwater flows from each plot to its lower neighbors. The distant hills feed only the
  hill plots, and only where the water there is lower than theirs. The spring takes only what stands
  above the bed of the pool. Nothing else but pumping changes a level.
- That flow never piles water higher than anything that could have fed it, or drains it lower than
  anywhere that it could have run to.
- The water in the hills and the thirst of the fields follow that year's weather.
- No water appears or vanishes, underground, in the pool or in a field, and the fields receive
  exactly what's pumped.
- A well yields nothing if the level is below its bottom. In a week it gives whole turns, no more
  than its share or than stands in it, and only to groves in reach that ask for them.

**Sharing**
- No grove goes short of a turn that the wells could have given it without taking one from another.
  A well offers every whole turn that stands in it, up to its share.
- A grove that's short is at most one turn behind any other on the same wells. It counts as short just
  when it got fewer turns than it asked for, and changing its turns afterward doesn't alter that.
- When turns don't go round evenly, groves queue for the extra ones. Take two that have the same wells
  and ask for the same turns. If one gets a turn more in a week, it goes behind the other in the queue,
  and stays there until the other has caught up. A harvest leaves the queue alone. So their totals stay
  within one turn. Each week and harvest is proved, and whole runs of them are tested.
- The fresher water goes to the saltier field: after a week's watering, no two groves could bring their
  fields' salt closer together by swapping a turn.

**Salt**
- Each turn brings the salt of the well that gave it, by that well's depth, and a week brings a field
  no other salt.
- Every whole unit of salt that enters a field is still there or has drained away. Evaporation leaves
  it alone, no order or undo removes it, and in any season a field loses salt only if water drained
  from it. A field drains only what it can't hold.

**The village**
- An order never costs more than the store holds, and one that's refused changes nothing. Open ground
  can always be dug or planted if the store can pay, at 4 baskets a meter or 8 a grove, and the hills
  and the pool never can. Undo restores the game as it was before the last order.
- An order changes only what it's for. Deepening adds 2 m, or stops at the bedrock. A well's share goes
  up or down by two turns, and a grove's watering by one. Only clearing removes a well or living palms.
  Giving turns to all groves misses none.
- A season is twelve weeks, numbered from the start of the game, and the year is reckoned once, after
  autumn. Time stops after forty years, or when the last family leaves. Going on to the harvest stops
  at the next one.
- A harvest is 12 baskets a grove on silt and 10 on gravel, less what youth, thirst and salt cost.
  Palms die just when thirst and salt leave nothing for a second harvest in a row.
- A grove's crop lost to thirst never falls between harvests, and rises only if it misses water. When
  autumn ends, thirst costs it at least that much, and exactly that much if it has lacked nothing since.
  The figure's size, and that the sidebar shows it, are only tested.
- The year's income is that harvest and the tolls. Families leave just when it and the store can't
  feed them all, and none comes unless the income would have fed it too.
- Each year's entry in the record has its true harvest, dead groves, families, salt and pumping.

**Standing orders**
- Giving one or taking it away is free, and changes nothing else. A newly dug well has none, and no
  deepening, change of share, week or harvest gives a well one or takes it away.
- When you let one season pass, they're carried out once if it ends in a harvest, and otherwise not at
  all. That `y` and the outlook do the same is only tested.
- Carrying them out deepens each low or dry well that has one, and a share above 0, just once, as `d`
  would. A well is passed over only if it's at the bedrock, or what's left in the store can't pay for
  it. Nothing else changes but the store.
- The count of wells passed over is above 0 just when a well that should have been deepened wasn't.
  The exact counts, and the message that gives them, are only tested.
- If no well has one, or the game is over, carrying them out changes nothing at all.

**The outlook**
- It lists every coming harvest, from this year's to the end of the game.
- Copying the village for it changes nothing but the weather after this year, which is usual, or dry
  for five years in a drought. That it plays this copy as your two switches say is only tested.
- It gives away no weather: two villages that differ only in their seeds, and have the same weather this
  year, get the same coming years. That the screen gives nothing else away is only tested.
- No key that the outlook handles changes the game, the orders that can be undone, or your own page,
  cursor and view. The help and the question before quitting are only tested.
- Its deepening gives only orders to dig, at wells that have a share and under a meter of water.

**Where the proofs stop.** The claims use some of the game's own definitions, so a slip in one would
change both. These are only tested: which plots are hills, silt or pool, how high the ground is, how
far a well reaches, each year's weather and its numbers, how much a turn is and a field holds, what
youth, thirst and salt cost a crop, the pool's percentage and the tolls. That a season keeps what its
twelve weeks did, and does nothing more to the oasis, is tested too. The proofs cover calls that
return, and don't rule out a panic or an endless loop.

## What's only tested
- The hollow spreads, and the pool follows over years, sooner for a nearer well.
- That wells share the pumping, and that linked groves choose their wells first in rotation.
- Sharing between groves whose wells or wishes differ: that first turns come before second ones, and
  that the odd turns go round. The rota is compared with brute force on generated cases. Groves that
  share no well with a farm change nothing in its fields.
- How much salt drainage carries off, how many families come or leave, and the verdict.
- When deepening, clearing, changing turns and `s` are allowed, and that no order is taken after the end.
- Which standing orders go first when dates are short, and that the harvest's message fits. That the
  village fares just as if you'd pressed `d`: generated games are compared, after every order and
  season, with one that's dug by hand.
- That the outlook comes true. Generated villages are played for nine years, on seeds whose weather is
  as it assumes, and each year has to match in full. The last year of a game is checked too.
- That the outlook deepens each well that it should, once and in order, and its warnings, its
  comparison and its speed with 60 groves and 10 wells.
- The screens and the keys, including the map's colors, and that it marks just the wells that the
  sidebar counts as low or dry. A well's reading is checked against its mark at every millimeter up to
  2 m, and fresh water against brackish on an emulated terminal with each range of colors.
- What `s` promises, and that palms first bear in the year that you're told, in whichever of the 160
  seasons they're planted.
- The balance. Simple keepers play whole games, in which a modest village meets the goal, a greedy one
  dries the pool and a stingy one is ruined by salt. A separate search, which the tests don't
  repeat, found a win for each seed below 2,000. It isn't known that every seed has one.

Indexes, ranges and overflow are checked at run time wherever the compiler hasn't ruled them out.
