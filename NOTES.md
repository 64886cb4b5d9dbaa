# Notes

## Open questions about the spec
- **Which way is "that side"?** North is always up, so the left eye is the left half of the screen,
  whichever way the bird points. A view that turned with the bird would let one eye sweep the whole
  sky on each circle, and nothing could creep up on a sleeper.
- **Which half is "more tired" in a tie?** The left is taken first. The right is then the more
  tired one, and follows on the next tick if its own warning has run out.
- **What is "energy"?** Each half has its own, and rest is what refills it. There's no third store.

## Rules that must always hold
1. A sleeping side shows exactly what I last saw there, clearly dimmed. An open eye shows what's
   there now.
2. The real weather keeps moving, and acts on me, whether I look or not.
3. A half earns rest only on ticks when it sleeps, and closing both eyes earns it fastest.
4. A forced nap always takes the more tired half, and never without a warning.
5. I can't settle on the sea. Touching it ends the flight, and a flight that has ended stays ended.
6. Every flight ends with a map of the distance that I covered and the naps that I took.
7. The ocean can be crossed. Circling, choosing my naps and dodging storms each make that likelier.
