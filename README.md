# The Shrinking Oasis

This is a terminal game about a desert village and the water under it. It's for anyone who would like
to see how a choice that pays today can do its harm decades later.

You keep the village's water for forty years, by digging wells, planting date palms and setting their
watering turns. Every well makes a hollow in the groundwater, which dries up its shallow neighbors and
lowers the pool at the spring over years. If you water sparingly, salt collects in the fields instead.
Your goal is to leave 28 families, and 40% of the pool.

    stet build
    tmp/main              # new weather each time
    tmp/main --seed 7     # the same weather again

The game needs a window of 80 by 24, and draws larger pictures in a larger one.

## A first game
Start it with `tmp/main --seed 1`, and press these keys in turn.

| Press | To | The screen then says |
|-|-|-|
| Enter | Close the help. The cursor is on your one well | "10 families   80 baskets   pool 100%" |
| `o` | See where the village is heading if you do nothing | "Sand and salt" |
| `o` `l` `+` | Go back, and give the grove beside the well a fourth turn, which rinses its soil | "This grove is to have 4 turns a week." |
| `a` | Do the same for every grove | "Every grove is to have 4 turns a week." |
| `h` `s` | Have the well kept deep | "This well is to be deepened after any harvest that leaves it low or dry." |
| `h` `p` | Plant a fifth grove | "Planted palms, for 8 baskets. They'll first bear in year 3." |
| `+` `y` | Give it four turns too, and go on to the harvest | "Year 1 gave 48 baskets. 1 family came." |
| `o` | Look ahead again | "A quiet pool" |
| `o`, and `y` 39 times | Go back, and play to the end | "A quiet pool", "Families 12, goal 28" and "Pool 81%, goal 40%" |

You've saved the village from the salt, but it's too small to meet the goal. Press `n` for a new
village, or `q` to quit. Next time, try about 17 groves, with wells that are far from the spring.

## How to play
You pay for everything in baskets of dates, which the families also eat. Digging costs 4 baskets a
meter, planting costs 8 a grove, and other orders are free. A grown and healthy grove bears 12 baskets
a year on the silt around the pool, and 10 on gravel. Families come when there are dates to spare, and
leave when there aren't enough. The game ends early if the last one leaves.

| Key | What it does |
|-|-|
| arrows, or `h` `j` `k` `l` | Move on the map. The cutaway follows the cursor's row |
| `d` | Dig a well, or deepen one by 2 m |
| `s` | Give a well a standing order to be kept deep, or take that away |
| `p` | Plant palms, and be told the year of their first crop |
| `+` `-` | Change a grove's turns, or a well's share of the pumping |
| `a` | Give every grove this grove's turns |
| `x` | Clear a plot |
| `u` | Take back an order from this season |
| Space, `y` | Let a season pass, or go on to the harvest at the end of autumn |
| `v` | Show the fall of the water, or the salt, as numbers |
| `r` | Open the village record, which charts the harvests against the pool |
| `o` | Open the outlook, which shows where the village is heading |
| `?`, `q`, `n` | Open the help, quit, or start a new village once the game is over |

### Reading the screen
On the map, `()` is a sound well, `(!` on purple is a low one, with less than a meter of water in it,
and `><` is a dry one. `Ψ4` is a grove with four turns a week, and `Ψ!` is one that got fewer last week
than it asked for then. `v` is young palms, and `†` is dead ones. The ground reddens as the water under
it falls, and fields whiten with salt.

In a window under 104 columns wide, the salt and fall views have no room for a gap between numbers.
There, each plot is two characters wide, and every other column of numbers is bold and underlined.

In the cutaway, `█` is fresh water and `⣿` is brackish, which begins 13 m above the bedrock. The pool
is drawn deeper than it is, so that its fall is easy to see. Groundwater doesn't run off away from the
pool, so with no pumping and a long run of wet years, it can stand a little above the ground.

### Standing orders
Pressing `s` on a well has it kept deep, as its sidebar then says. That digs nothing at once. After
each harvest but the one that ends the game, each such well that's low or dry, and has a share above 0,
is deepened once at the usual price, just as if you'd pressed `d` on it first thing that winter. You
can undo `s`, but not those deepenings. Deeper water is saltier, so choose your wells.

Wells are taken from north to south, and then west to east. One that's at the bedrock, or that the store
can't pay for, is passed over that year and keeps its order, and those after it are still tried. The
harvest's message ends with how many were deepened and how many were passed over, if there were any.

### The outlook
Wells and salt take decades to do their harm. Pressing `o`, on the map or the record, plays a copy of
your village to the end of the game, with this season's orders. The outlook charts the coming years with
`▒` and `○`, lists them, and gives the verdict that you'd get. It names the first coming harvest at which
a well is low or dry, salt hurts a grove, palms die, and the pool is under 40%. While you have orders that
you could undo, it also gives the final families and pool without them, so you can see if they're worth it.

It assumes that this year's weather holds, that later years are usual, and that you give no more
orders. **The real weather will differ,** and the outlook knows nothing of it. About half of all years
are wet or dry, so look again as they pass.

Your standing orders are always carried out in it, and it warns only of a well that's low or dry even
after them. The deepening switch's digging comes later, and doesn't quiet that warning.

| Key | What it does in the outlook |
|-|-|
| up and down, or `k` `j` | Choose a year |
| `w` | Switch a drought on or off. With it on, the five years after this one are dry |
| `d` | Switch deepening on or off. With it on, the wells that have no standing order are deepened in the same way, after those that have one |
| Enter | Visit the chosen year, just after its harvest and before any deepening, so a well that's about to be deepened still shows as low. The cursor and `v` work there |
| `[` `]` | Step back and on by a year, during a visit |
| Esc | Go back from a visit to the list, or from the list to the game |
| `o` | Go back to the game, as you left it |

NOTES.md has the finer rules, and AGENTS.md shows a programmer around the code.

## What's proved
`stet prove` shows that these rules hold in every game. The proofs cover calls that return, and don't
rule out a panic or an endless loop.

**Water.** Each week, groundwater flows only to lower neighbors, seeps in only at the hills, and rises
into the pool only from above its bed. Nothing else but pumping changes a level. No water appears or
vanishes, and the fields receive exactly what's pumped. A well yields nothing once the level is below its
bottom. It gives whole turns, no more than its share or than stands in it, and only to groves in reach
that ask for them. The hills' water and the fields' thirst follow each year's weather.

**Sharing.** No grove goes short of a turn that the wells could have given it without taking one from
another. In any week, a grove that's short is at most one turn behind any other on the same wells. If two
groves have the same wells and ask for the same turns, one that gets an extra turn goes behind the other
in the queue, until the other has caught up. The fresher water goes to the saltier field, so that no two
groves could bring their salt closer together by swapping a turn.

**Salt.** Each turn brings the salt of the well that gave it, and a field gets no other. Every unit is
still there or has drained away. A field loses salt only if water drains from it, and it drains only
what it can't hold.

**Orders.** An order costs its price, and never more than the store holds. It changes only what it's for,
and one that's refused changes nothing. Open ground can always be dug or planted if the store can pay,
and the hills and the pool never can. Undo restores the game as it was before the last order.

**The year.** A season is twelve weeks, and the harvest comes once, after autumn. Going on to the
harvest stops at the next one, and time stops when the game is over. A harvest is each grove's full
crop, less what youth, thirst and salt cost. A grove's loss to thirst never falls between harvests, and
rises only if it misses water. Palms die just when thirst and salt leave nothing for a second harvest in
a row. Families leave just when the year's income and the store can't feed them all, and none comes
unless the income would have fed it too. The record has each year's true harvest, dead groves, families,
salt and pumping.

**Standing orders.** Passing a season carries them out once if it ends in a harvest, and otherwise not
at all. That deepens each well that's due just once, as `d` would, unless it's at the bedrock or what's
left in the store can't pay, and it changes nothing else but the store. The count of wells passed over is
above 0 just when one that was due wasn't deepened. A new well has no standing order, and no deepening,
change of share, week or harvest gives a well one or takes it away.

**The outlook.** It lists every coming harvest. The copy of your village that's made for it differs only
in its later weather. Two villages that differ only in their seeds, and have the same weather this year,
get the same coming years. No key that the outlook handles changes the game, the orders that can be
undone, or your own page, cursor and view.

## What's only tested
`stet test --scripts` tries these on chosen and generated games.

- The proofs share some definitions with the game, so only tests check those. They are the terrain and its
  height, a well's reach, the weather, the size of a turn, what a field holds, what youth, thirst and salt
  cost a crop, the pool's percentage and the tolls.
- A season keeps what its twelve weeks did. The hollow spreads, and the pool follows over years, sooner
  for a nearer well.
- Groves with the same wells and wishes stay within one turn over whole runs of weeks. Among other
  groves, first turns come before second ones, and the odd turns go round. Wells share the pumping, groves
  choose their wells in rotation, and those that share no well with a farm change nothing in its fields.
- Drainage carries off the right amount of salt, the right number of families come or leave, and the
  verdict fits the ending.
- Deepening, clearing, changing turns and `s` are allowed just when they should be, and no order is taken
  after the end.
- Standing orders go in the right order when dates are short, their counts are exact, and `y` and the
  outlook go on from what they dug. Generated games fare just as one that's dug by hand does.
- The outlook comes true, for nine years of generated villages and for the last year of a game. It plays
  its copy as the two switches say, gives the right warnings and comparison, and takes under a second
  with 60 groves and 10 wells. Its screen gives no weather away, and the help and the question before
  quitting change nothing there.
- The screens, keys and messages are right, including the first game above. Wells' marks agree with the
  sidebar, a grove's loss to thirst is the right size, `s` promises only what a well's depth and share
  allow, and palms first bear in the year that you're told.
- The game is balanced. A modest village meets the goal, a greedy one dries the pool, and a stingy one is
  ruined by salt. A separate search, which the tests don't repeat, found a win for each seed below 2,000.
  It isn't known that every seed has one.
