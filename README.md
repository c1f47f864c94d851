# The Shrinking Oasis

A terminal game about a desert village and the water under it. You dig wells, plant date palms and
set watering turns for forty years. Every well makes a hollow in the groundwater, which dries up its
shallow neighbors and reaches the spring years later. Water sparingly, and salt collects in the
fields instead. Try to leave 28 families, and 40% of the pool.

    stet build
    tmp/main              # new weather each time
    tmp/main --seed 7     # the same weather again

It needs a window of 80 by 24, and draws larger pictures in a larger one.

| Key | What it does |
|-|-|
| arrows, or `h` `j` `k` `l` | Move on the map. The cutaway follows the cursor's row |
| `d` | Dig a well, or deepen one |
| `p` | Plant palms |
| `+` `-` | Change a grove's turns, or a well's share of the pumping |
| `a` | Give every grove this grove's turns |
| `x` | Clear a plot |
| `u` | Take back an order from this season |
| Space, `y` | Let a season pass, or go on to the harvest |
| `v` | Show the fall of the water, or the salt, as numbers |
| `r` | Open the village record, which charts the harvests against the pool |
| `?`, `q`, `n` | Help, quit, and a new village once the game is over |

On the map, `()` is a well and `><` a dry one. `Ψ4` is a grove with four turns a week, `Ψ!` is one
that's short of water, `v` is young palms and `†` dead ones. The ground reddens as the water under
it falls, and fields whiten with salt.

## What's proved
- A week's flow between plots goes from each higher neighbor to each lower one. It never leaves a
  level above the highest or below the lowest that there was. The hills only add water to ground
  whose level is below theirs, and the spring only takes what stands above its lip.
- No water appears or vanishes, underground, in the pool or in a field, and the fields receive
  exactly what's pumped.
- Pumping a well yields nothing if the level is below its bottom. Otherwise it yields what's asked
  for, or all that stands in it.
- Every whole unit of salt that enters a field is still there or has drained away. Evaporation leaves
  it alone, no order removes it, and in any season a field loses salt only if water drained from it.
- An order never costs more than the store holds, and one that's refused changes nothing.
- The yearly reckoning sends nobody away if the income that it's given feeds everyone. Adding up
  that income is only tested.

## What's only tested
- The hollow spreads, and the spring responds years later.
- Which well gives each turn: only one in reach, within its share, and with shortages shared. The
  rota is compared with the best possible one on generated cases.
- Odd turns go round. Groves with the same wells and wishes stay within one turn of each other over
  any run of weeks, and groves that share no well with them have no bearing on whose turn it is.
  Generated farms are followed week by week, as their wells fall and run dry.
- Harvests, prices, the record, undo, the screens and the keys.
- The balance. Simple keepers play whole games, in which a modest village meets the goal, a greedy one
  dries the pool and a stingy one is ruined by salt. It isn't known that every seed can be won.

Indexes, ranges and overflow are checked at run time wherever the compiler hasn't ruled them out.
