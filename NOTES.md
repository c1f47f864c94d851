# Notes

## Open questions
- The spec gives no goal and no end. We chose a term of forty years, which is judged by the families
  that the village feeds and the pool that's left. Should play be able to go on after that?
- The spec doesn't say where drainage goes. Here it leaves the oasis with its salt, and doesn't
  return to the groundwater. Otherwise rinsing a field would cost nothing.
- The spec doesn't mention saving, so a game lasts until you quit.

## Rules that must always hold
1. Groundwater only moves from a higher level to a lower one.
2. No water appears or vanishes. What seeps in from the hills is underground, or in the pool, or was
   pumped, or has evaporated.
3. A well yields nothing once the level is below its bottom.
4. Salt is counted in whole units, stays behind when water evaporates, and leaves a field only with
   drainage.
5. Pumping lowers the ground water nearby first, and the spring only years later.
6. When water is short, groves that share the same wells go short together.
7. I never spend dates that I don't have, and an order that's refused costs me nothing.
