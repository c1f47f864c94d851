# Reviews
The owner has since settled every question below, and NOTES.md has the rules.

## 2027-01-08, after standing orders
**No bug found.**

Tried, in the built program on a terminal:
- The eight cases of the ticket for standing orders. All came out as written.
- 16 whole games with standing orders, each beside one in which `d` was pressed by hand. Fourteen had
  random orders, and the largest had 100 groves, 24 wells and 16 deepenings after one harvest. Every
  year, the screens agreed, the message had the right count, the marked wells matched the sidebar's
  count, and the outlook's first year came true.
- `s` twice, after undo, at the bedrock, with a share of 0, on a well dug again, and in the last year.
- Scrolling the record, and the outlook's list, switches, visits and help. A new village after the end.
- Windows from 10 by 3 to 200 by 50, no color, pasted text, control keys, and negative and huge seeds.

Through a caller that isn't committed, the outlook of villages of up to 100 groves took 0.3 s at most.
Water did stand above the ground, as README.md warns, but by only 15 cm in 3,000 seeds with no well.

### For the owner to decide
None of these breaks a rule. Each starts with seed 1, and "the farm" is
`llllllllldkplpjpjphphp+++ahhhhhhhhk`, with its east well nine plots to the right of the cursor.

1. **Should the outlook warn of a well that's already kept deep?** It does, as NOTES.md says, and that
   hides the wells that still need attention. Make the farm and press `o`: "Well low or dry, year 2".
   It says just the same with `s` on the east well, and with `s` on both. So it doesn't tell you that
   the west well, which goes low later, needs an order too.
2. **Should the game say when it passes a standing order over?** Make the farm, press `ylxh`, and `sy`
   on the east well. The store can't pay, the well stays low, and the message is just "Year 2 gave 36
   baskets." The map does mark the well. Also, `s` promises "This well is to be deepened after any
   harvest that leaves it low or dry" even at the bedrock or with a share of 0, where it won't be.
3. **Should the record page tell of deepenings?** Make the farm, and press `sryyy` on the east well. It's
   deepened for 8 baskets after year 2, but that page has no message line, and by the time you return
   to the map, year 3's message has replaced the news.
4. **Should "Water in it" round down?** Press `l+++ah` and then Space 15 times. The well is `(!`, which
   the help explains as less than a meter, while its sidebar says "1.0 m".

### What's called proved
In a scratch copy, all 190 claims were still proved with three slips made together: `y` skipped standing
orders unless it was pressed in autumn, the outlook ignored them, and its two switches were swapped.
The real code has none of these slips. README.md now says that those parts are only tested.

## 2027-01-08, a second look
**No bug found.** This review went where the one above didn't: the older rules, the ends of the game and
other terminals. It didn't check what README.md calls proved.

Tried, in the built program on a terminal:
- Half a million random keys and mouse events on 24 seeds, with the window resized as they came, from
  1 by 1 to 500 by 160. Nothing panicked, and SIGTERM, SIGHUP and SIGINT each put the terminal back.
- A village of 10 wells pumped to the bedrock, with a dry pool, and then left to starve until the last
  family went in year 37. Its outlook had that year right, and the record kept its place with news that
  wraps to two lines.
- Orders and `y` typed behind the help, the question before quitting and a window that's too small. None
  was taken. Also Home, End, Page Down and Tab in the lists, bad options, and no terminal at all.
- Wells beside the pool, planting in each season, the death of palms, and 256 colors, 16 and none.

README.md says that it isn't known whether every seed has a win. Of the 100,000 that the game draws from,
I took 86 with the driest weather, early, late or overall. A caller that isn't committed won all 86,
though most of them only by waiting for some years before it grew the village.

### For the owner to decide
All but the last start with seed 1.

1. **May a well beside the pool lower it at once?** NOTES.md's rule 5, which must always hold, says that
   pumping lowers the spring "only years later", and the help says so too. Press
   `xllllllldlpkpjjplp+++a`, which leaves one well, at (18, 6), and then Space four times. The pool
   goes 99%, 97%, 95% and 93%, and the outlook ends at 73%. So a quarter of all its fall comes in the
   first year. That's fair for a well at the water's edge, so I don't call it a bug. But either the rule
   and the help should say "a distant well", or such a well should be slower.
2. **Should fresh and brackish water differ by more than color?** With 16 colors, as with `TERM=xterm`
   and no `COLORTERM`, the cutaway and its legend draw both in the same cyan, and with no color both
   are `█`. So you can't see how deep a well may go before it's saltier. The sidebar tells you only
   once it's dug. With 256 colors they differ.
3. **Should planting after winter say that it costs a year?** Press `l+ahhp+`, and the new grove first
   bears in year 3. Put a Space before the `p`, and it bears nothing until year 4, three years and nine
   months after it's planted. That follows NOTES.md, but both are told "They'll bear in three years",
   and the help says "from their third year".
4. **Should a harvest that rounds to no baskets count toward a grove's death?** Give no orders. Years 20,
   21 and 22 each give 0 baskets, and the palms die only at the third, since in year 20 salt cost them
   98% and not all. From the record alone, that looks like a break of "nothing for two harvests in a row".
5. **What should follow a seed over 99,999?** `--seed 20270108` is accepted, but `n` at the end then gives
   seed 70109, where NOTES.md says "the next seed".
