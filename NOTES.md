# Notes

## Open questions about the spec
None.

## Rules that must always hold
1. A sleeping side shows exactly what I last saw there, clearly dimmed. An open eye shows what's
   there now.
2. The real weather keeps moving, and acts on me, whether I look or not.
3. A half earns rest only on ticks when it sleeps. At any depth, closing both eyes earns it fastest.
4. A forced nap always takes the more tired half, and never without a warning.
5. I can't settle on the sea. Touching it ends the flight, and a flight that has ended stays ended.
6. Every flight ends with a map of the distance that I covered and the naps that I took.
7. The ocean can be crossed. Circling, choosing my naps and dodging storms each make that likelier.
8. Once the game can tell that my terminal has stalled, nothing happens to the bird until I fly on.
   Space, P, Q and Esc do nothing at that pause. A key that was waiting for the late tick has asked
   for nothing, but stirring that had begun goes on afterward.
9. I never start more flaps than my first three plus those that I've earned by circling, with any
   eyes closed. A flap that's cut short still counts.
10. A half reaches deep sleep only by sleeping unbroken, and nothing else cures its weariness. Sleep
    deepens, and deep sleep cures, even while the half is full, stirring or in a forced nap.
11. Once I ask a deep eye in a chosen nap to open, it opens after exactly ten ticks of flight,
    whatever else I press. Until then it's asleep in every way, so S closes the other eye if that's
    open, and else opens it. Each eye goes by its own depth.
12. A cloud's mark only informs me, and never changes the flight. Reach, which is the same in every
    direction, decides nothing but whether it's `^` or `x`.

## Other rules
These are the ones that neither SPEC.md nor README.md gives.

### Keys and time
- The bird's day lasts a minute.
- A key takes effect on the next tick, even if a pause comes between. So opening and closing an eye
  within one tick shows nothing new, and doesn't break its nap. Closing it as soon as its stirring
  is over starts another nap.
- Each repeat of a held key counts as a press, except that in flight, Ctrl-L doesn't redraw the
  screen within half a second of another Ctrl-L.
- Taking off starts a stall's count of 0.4 seconds, as flying on does.
- Ctrl-Z in flight pauses however briefly it suspends. At a pause or on the map it only suspends,
  and I come back to the screen that I left.
- On each map, a Q in the first second does nothing. After that, one Q changes "Q quit" to "Q again
  quits".
- Ctrl-C or a signal leaves at once, with no map. Nothing is saved.

### The flight
- The left half starts with 700 energy, and the right starts full.
- If a forced nap takes the left in a tie, the right follows on the next tick if its own warning has
  run out. The bird sinks faster in a forced nap, and the eye opens after it with no stirring.
- With an eye open, a circling bird follows the middle of its cloud. With both closed it doesn't, so
  the cloud drifts away.
- Lift gives out at 2,000 m. Storms keep 280 km from the home shore, and later ones are faster and
  closer together.
- Reaching the far shore anywhere wins.

### The picture
- No size of screen is refused. The picture is stretched to fill it, so each shows the same stretch
  of ocean, give or take a cell. There's no ocean under 5 rows.
- The bird and its course arrow are drawn live, over a sleeping side too. The arrow is within a cell
  of the course's line across the picture, and is whichever of eight looks nearest to it, taking a
  cell as twice as tall as it's wide. On a small screen it comes nearer to the bird, or covers part
  of it, so as to stay in sight.
- In 256 colors and true color, what I steer by can be read at any hour, and night doesn't darken
  it. By the WCAG ratio, `^` and `x` are dark red on a white cell with at least 3 to 1, awake or
  asleep. On a sleeping side, a storm's arrows have 3 to 1 against their background, and its pale
  outline has 2 to 1 against the open sea.
- In 256 colors the sea has no swell, shallows or shadows of clouds. Violet is kept for storms, so a
  thin cloud is pale blue or gray, and the very faintest isn't drawn.

### The gauges
- They tell what the bird feels where it is, such as lift or a storm, even with both eyes closed.
- In a chosen nap, a half's gauge gives its stage, or "stirring". An open, weary half reads "weary",
  unless it's nodding off.
- The line of advice tells of every half that's stirring or weary, and names no key for either. Only
  a warning, an alarm or a forced nap comes before that.
- On a narrow screen, the clock, the height's bar and the distance give way, in that order, and
  warnings are shortened. A second warning is cut off under 28 columns.
- At 80 by 24, the guide leaves the height in sight.

### The last screen
- The map marks a nap in a free cell beside where it began. One half's naps may share a mark.
- In 16 colors the map's sea is black. In 16 colors or none, its track is dotted only where the bird
  was awake, and is drawn in ┴, ┬ or ┼ where the left half, the right or both slept. A cell goes by
  the bird's last tick there.
- The timeline has D in a column with any deep rest, unless that column has a forced nap's "!".
- To leave room for the map, the screen drops its timeline under 13 rows, its legend under 9, and
  its counts of naps under 8.
