# Reviews

## 2027-01-08, after standing orders
**No bug found.**

Tried, in the built program on a terminal:
- The eight cases of the ticket for standing orders. All came out as written.
- 16 whole games with standing orders, each beside one in which `d` was pressed by hand. Fourteen had
  random orders, and the largest had 100 groves, 24 wells and 16 deepenings after one harvest. Every
  year, the screens agreed, the message had the right count, the marked wells matched the sidebar's
  count, and the outlook's first year came true.
- `s` twice, after undo, at the bedrock, with a share of 0, on a well dug again, and in the last year.
- Scrolling the record, and the outlook's list, switches, visits and help. A new village after the end.
- Windows from 10 by 3 to 200 by 50, no color, pasted text, control keys, and negative and huge seeds.

Through a caller that isn't committed, the outlook of villages of up to 100 groves took 0.3 s at most.
Water did stand above the ground, as README.md warns, but by only 15 cm in 3,000 seeds with no well.

### For the owner to decide
None of these breaks a rule. Each starts with seed 1, and "the farm" is
`llllllllldkplpjpjphphp+++ahhhhhhhhk`, with its east well nine plots to the right of the cursor.

1. **Should the outlook warn of a well that's already kept deep?** It does, as NOTES.md says, and that
   hides the wells that still need attention. Make the farm and press `o`: "Well low or dry, year 2".
   It says just the same with `s` on the east well, and with `s` on both. So it doesn't tell you that
   the west well, which goes low later, needs an order too.
2. **Should the game say when it passes a standing order over?** Make the farm, press `ylxh`, and `sy`
   on the east well. The store can't pay, the well stays low, and the message is just "Year 2 gave 36
   baskets." The map does mark the well. Also, `s` promises "This well is to be deepened after any
   harvest that leaves it low or dry" even at the bedrock or with a share of 0, where it won't be.
3. **Should the record page tell of deepenings?** Make the farm, and press `sryyy` on the east well. It's
   deepened for 8 baskets after year 2, but that page has no message line, and by the time you return
   to the map, year 3's message has replaced the news.
4. **Should "Water in it" round down?** Press `l+++ah` and then Space 15 times. The well is `(!`, which
   the help explains as less than a meter, while its sidebar says "1.0 m".

### What's called proved
In a scratch copy, all 190 claims were still proved with three slips made together: `y` skipped standing
orders unless it was pressed in autumn, the outlook ignored them, and its two switches were swapped.
The real code has none of these slips. README.md now says that those parts are only tested.
