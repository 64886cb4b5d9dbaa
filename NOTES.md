# Notes

## Open questions about the spec
None.

## Rules that must always hold
1. A sleeping side shows exactly what I last saw there, clearly dimmed. An open eye shows what's
   there now.
2. The real weather keeps moving, and acts on me, whether I look or not.
3. A half earns rest only on ticks when it sleeps. At any depth, closing both eyes earns it fastest.
4. A forced nap always takes the more tired half, and never without a warning.
5. I can't settle on the sea. Touching it ends the flight, and a flight that has ended stays ended.
6. Every flight ends with a map of the distance that I covered and the naps that I took.
7. The ocean can be crossed. Circling, choosing my naps and dodging storms each make that likelier.
8. Once the game can tell that my terminal has stalled, nothing happens to the bird until I fly on.
9. I never start more flaps than my first three plus those that I've earned by circling.
10. A half reaches deep sleep only by sleeping unbroken, and nothing else cures its weariness.
11. Once I ask a deep eye in a chosen nap to open, it opens after exactly ten ticks of flight,
    whatever else I press.
12. Reach only chooses between `^` and `x`. It never changes the flight, or when and where a cloud
    has a mark.

## Other rules
- "That side" is the screen's side. North is always up, so the left eye is the left half of the
  screen, whichever way the bird points.
- There are ten ticks a second, and the bird's day lasts a minute. A key takes effect on the next
  tick, so opening and closing an eye within one tick shows nothing new, and doesn't break its nap.
- Wherever the game keeps its pace with no key held, it keeps it with any key held that doesn't
  pause or leave. Each repeat counts as a press, except that in flight, Ctrl-L doesn't redraw the
  screen within half a second of another Ctrl-L.
- A stall drops every flight key that was waiting for the late tick, even one that asks a deep eye
  to open. A dropped key hasn't asked for anything. Stirring that has begun goes on after the pause.
- Taking off or flying on starts a stall's count of 0.4 seconds afresh.
- Only Enter flies on from a stall's pause. Space, P, Q and Esc do nothing there, and Ctrl-C leaves.
- Ctrl-Z in flight pauses as P does, and then suspends, however briefly. At a pause or on the map it
  only suspends, and I come back to the screen that I left.
- Each half has its own energy, up to 1,000. The left starts at 700 and the right full. On each tick
  a waking half spends 2, or 5 if it starts the tick weary, or 10 while flapping.
- A half's depth is 0 after a tick that it spent awake, or that ends with its eye open. Each tick of
  sleep adds 1, or 2 if both sleep, even when the half is full.
- A tick of sleep, chosen or forced, earns by the depth before it: 1 while dozing (0 to 19), 5 while
  asleep (20 to 59) and 8 while deep (60 or more). If both halves sleep, it earns 2, 9 and 14.
- A deep eye that's asked to open stirs for ten ticks, and counts as asleep in every way. So S
  closes the other eye if that's open, and else opens it. Each eye goes by its own depth.
- The ticks of stirring belong to the same nap. Closing the eye as soon as it opens starts another.
- A half is weary 600 ticks after takeoff or its last tick of deep rest. That's any tick of sleep
  that it starts deep, even if it's full, stirring or in a forced nap.
- In a chosen nap, a half's gauge gives its stage, or "stirring". An open, weary half reads "weary",
  unless it's nodding off.
- The line of advice tells of every half that's stirring or weary, and names no key for either. Only
  a warning, an alarm or a forced nap comes before that.
- If the halves are equally tired, a forced nap takes the left first. The right follows on the next
  tick if its own warning has run out.
- A warning starts at 120 energy, and counts only waking ticks. Sleeping past 120 calls it off.
- From 28 columns up, the height's number and arrow and the flaps left show whole. The clock, the
  bar and the distance give way, in that order.
- Warnings are shortened if the screen is too narrow for them.
- A forced nap lasts until 400 energy, and the eye then opens by itself, with no stirring. The bird
  sinks faster meanwhile. A chosen nap lasts until the player ends it, even when the half is full.
- Starting a flap uses one, even if it's then cut short. ↑ does nothing and uses none during a flap
  or a warning, with an eye closed, or with none left.
- Every 30 ticks on which the bird circles and gains height give one flap back. They needn't be in a
  row, and count whichever eyes are closed. Nothing is saved up while it holds three.
- With an eye open, a circling bird follows the middle of its cloud. With both closed it doesn't, so
  the cloud drifts away.
- The picture is stretched to fill the screen, and the course arrow and the beak go by that. The
  arrow is within a cell of the course's line across the picture, and is whichever of eight looks
  nearest to it, taking a cell as twice as tall as it's wide. On a small screen it comes nearer to
  the bird, or covers part of it, so as to stay in sight.
- The bird and its course arrow are drawn live, over a sleeping side too. The gauges tell what the
  bird feels where it is, such as lift or a storm, even with both eyes closed.
- A cloud's `^` is an `x`, in the same cell and color, while its middle is more than 3 km away for
  each 14 m on the height gauge, in any direction. One that's exactly that far is within reach. My
  course, my flaps, lift, storms, the clouds' drift and a drooping wing don't count.
- A mark on a sleeping side stays `^` or `x` as I last saw it, so an old `^` may be out of reach.
- In 256 colors and true color, `^` and `x` are dark red on a white cell, which night doesn't
  darken. They have at least 3 to 1 by the WCAG ratio, on an open side or a sleeping one.
- A painted storm has a pale outline. In 256 colors and true color, on a sleeping side at any hour,
  that has at least 2 to 1 against the open sea by the WCAG ratio, and the storm's arrows have at
  least 3 to 1 against their background. Night darkens neither.
- In 256 colors the sea is one flat blue, with no swell, shallows or shadows of clouds. No cloud is
  violet there, since that's the storms' color. A thin one is pale blue or gray, and the very
  faintest isn't drawn.
- No size of screen is refused, and each shows the same stretch of ocean, give or take a cell. A
  second warning is cut off under 28 columns, and there's no ocean under 5 rows.
- Lift gives out at 2,000 m. Storms keep 280 km from the home shore, and later ones are faster and
  closer together.
- Reaching the far shore anywhere wins. Returning to the home shore ends the flight too.
- The map marks a nap in a free cell beside where it began. One half's naps may share a mark.
- In 16 colors the map's sea is black, so that its scale and marks are easy to read.
- In 16 colors or none, the map's track is dotted only where the bird was awake. It's drawn in ┴, ┬
  or ┼ where the left half, the right or both slept. A cell goes by the bird's last tick there.
- The last screen gives each half's time in deep rest. Its timeline has D in a column with any,
  unless that column has a forced nap's "!".
- The whole guide shows at 80 by 24, and leaves the height in sight.
- To leave room for the map, the last screen drops its timeline under 13 rows, its legend under 9,
  and its counts of naps under 8.
- A Q in the map's first second does nothing. After that, one Q changes "Q quit" to "Q again quits",
  and the next quits. Each map starts afresh. Before takeoff, one Q quits.
- Ctrl-C or a signal leaves at once, with no map. Nothing is saved.
