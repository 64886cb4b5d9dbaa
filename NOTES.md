# Notes

## Open questions about the spec
- **Should keys that were typed during a stall answer its pause?** They arrive when the terminal
  comes back, and it works like any other pause, so they do. A Space or P that was typed at the
  frozen screen flies on at once, and a Q that was meant to pause gives up. Ignoring them would take
  a second rule.

## Rules that must always hold
1. A sleeping side shows exactly what I last saw there, clearly dimmed. An open eye shows what's
   there now.
2. The real weather keeps moving, and acts on me, whether I look or not.
3. A half earns rest only on ticks when it sleeps, and closing both eyes earns it fastest.
4. A forced nap always takes the more tired half, and never without a warning.
5. I can't settle on the sea. Touching it ends the flight, and a flight that has ended stays ended.
6. Every flight ends with a map of the distance that I covered and the naps that I took.
7. The ocean can be crossed. Circling, choosing my naps and dodging storms each make that likelier.
8. Once the game can tell that my terminal has stalled, nothing happens to the bird until I fly on.
9. I never start more flaps than my first three plus those that I've earned by circling.

## Other rules
- "That side" is the screen's side. North is always up, so the left eye is the left half of the
  screen, whichever way the bird points.
- There are ten ticks a second, and the bird's day lasts a minute. A key takes effect on the next
  tick, so opening and closing an eye within one tick shows nothing new.
- A stall drops the flight keys that were waiting for the late tick. Taking off or flying on starts
  its count of 0.4 seconds afresh.
- Each half has its own energy, up to 1,000. The left starts at 700 and the right full. On each tick
  a waking half spends 2, or 10 while flapping, and a sleeping one earns 5, or 9 if both sleep.
- A nap pays from its first tick, and blinking is allowed.
- If the halves are equally tired, a forced nap takes the left first. The right follows on the next
  tick if its own warning has run out.
- A warning starts at 120 energy, and counts only waking ticks. Sleeping past 120 calls it off.
- From 28 columns up, the height's number and arrow and the flaps left show whole. The clock, the
  bar and the distance give way, in that order.
- Warnings are shortened if the screen is too narrow for them.
- A forced nap lasts until 400 energy, and the eye then opens by itself. The bird sinks faster
  meanwhile. A chosen nap lasts until the player ends it, even when the half is full.
- Starting a flap uses one, even if it's then cut short. ↑ does nothing and uses none during a flap
  or a warning, with an eye closed, or with none left.
- Every 30 ticks on which the bird circles and gains height give one flap back. They needn't be in a
  row, and count whichever eyes are closed. Nothing is saved up while it holds three.
- With an eye open, a circling bird follows the middle of its cloud. With both closed it doesn't, so
  the cloud drifts away.
- The bird and its course arrow are drawn live, over a sleeping side too. The gauges tell what the
  bird feels where it is, such as lift or a storm, even with both eyes closed.
- A painted storm has a pale outline. In 256 colors and true color, on a sleeping side at any hour,
  that has at least 2 to 1 against the open sea by the WCAG ratio, and the storm's arrows have at
  least 3 to 1 against their background. Night darkens neither.
- In 256 colors the sea is one flat blue, with no swell, shallows or shadows of clouds.
- No size of screen is refused, and each shows the same stretch of ocean, give or take a cell. A
  second warning is cut off under 28 columns, and there's no ocean under 5 rows.
- Lift gives out at 2,000 m. Storms keep 280 km from the home shore, and later ones are faster and closer
  together.
- Reaching the far shore anywhere wins. Returning to the home shore ends the flight too.
- The map marks a nap in a free cell beside where it began. One half's naps may share a mark.
- In 16 colors the map's sea is black, so that its scale and marks are easy to read.
- In 16 colors or none, the map's track is dotted only where the bird was awake. It's drawn in ┴, ┬
  or ┼ where the left half, the right or both slept. A cell goes by the bird's last tick there.
- To leave room for the map, the last screen drops its timeline under 13 rows, its legend under 9,
  and its counts of naps under 8.
- Q quits from the map only after its first second, so one that was meant to pause can't close it.
- Ctrl-C or a signal leaves at once, with no map. Nothing is saved.
