# Reviews

## 2027-01-07, at 32ce083
I ran the output of `stet build` on a pseudo-terminal, in true color, 256 colors, 16 and none, from
1 by 1 to 800 by 240. I tried held keys, random keys with resizes, pausing and restarting twice,
signals, a frozen or slow terminal and keys typed at it, the marks on oceans 2 and 4, and the last
screen of short and long flights. Nothing panicked, and I saw no rule of sleep or reach broken.

### Bug: on a large screen, holding a key slows the game and then pauses it as a stall
- **Input.** Run `tmp/main --seed 2` at 200 by 50 in true color, on a terminal that takes all output
  at once. Press Space, wait a second, and then hold ← with the common repeat of 30 a second.
- **Right answer.** The bird turns, and flies on at ten ticks a second, as NOTES.md says. The
  terminal is keeping up, so there's no stall. README.md recommends "80 by 24 or larger", and this
  size runs at full speed with no key held, on under half a core.
- **What it did.** It used a whole core and slowed to three or four ticks a second. After 1.7 to 3.7
  seconds, in three runs of three, it stopped with "The terminal fell behind."
- **Other cases.** Holding ↑ does the same, in 256 colors too. At 25 repeats a second, it played
  about 23 ticks of 40 and didn't pause. At 240 by 67, holding ← paused it within two seconds. 160
  by 48 is on the edge, and 140 by 40 or less kept up, as did 200 by 50 in 16 colors. The sizes will
  depend on the machine.

### For the owner to decide
- **An old `^` on a sleeping side can lead you into the sea.** This is the open question in
  NOTES.md. On ocean 4, close the left eye at 850 m. At 220 m that side still has three `^`, while
  every mark on the open side is `x`.
- **The game can run slow without saying so.** Only a tick that takes 0.4 seconds is reported. At 80
  by 24 in true color it sends about 560 KB a second. A link that took 200 KB a second gave about
  three ticks a second, and at 100 KB it paused before the first tick. With no key held, 400 by 120
  gave about six ticks a second, and 640 by 180 paused after two. README.md names no such limits.
- **The bird flies on unseen while output is buffered,** as README.md says. In 16 colors or none,
  even a local terminal that froze cost 13 ticks and 91 m before the pause. In 256 colors or true
  color it cost one tick.
- **Enter, typed at a frozen screen, answers the stall's pause unseen.** Freeze the terminal in
  flight, press Enter three seconds later, and let it go after 22 more. The bird is flying again at
  once. People often press Enter to see whether a link is alive.
- **The map's scale runs together on a narrow screen.** At 28 by 8 it reads
  `╷500 k╷1,00╷1,500╷2,00`.

## 2027-01-07, at ed81b36
I looked where the review above didn't, with the output of `stet build` on a pseudo-terminal and in
tmux. I tried steering by the arrow, tall and wide screens, the colors of marks by day and night,
suspending from a shell, odd and split key sequences, pastes, other values of TERM, a hangup, bad
arguments, and a second flight after R. Nothing panicked. The code hasn't changed since that review,
and I didn't try its bug again.

### Bug: on a tall screen, the course arrow points at a cloud that the bird will miss
- **Input.** Run `tmp/main --seed 17` at 80 by 48. Press Space, and at 969 m press ← twice. The bird
  and its `↖` now point straight at a `^`, about 15 columns left and 8 rows up.
- **Right answer.** The bird flies where its arrow points on the picture. The arrow is all that I
  have to aim by, and README.md recommends "80 by 24 or larger".
- **What it did.** It flew well north of the arrow's line, met no lift at all, and was down to 332 m
  nine seconds later. With three presses of ←, the arrow points clearly south of that `^`, and the
  bird finds its lift and is at 634 m by then.
- **Other cases.** Ocean 24 does the same at 920 m. At 80 by 48, a diagonal arrow is off by about a
  whole press of ←. At 80 by 24 it's true: three presses point at the same `^`. At 200 by 24 it errs
  the other way, going by the picture's scale.

### Bug: after Ctrl-Z and `fg`, the bird flies on at once, with no pause
- **Input.** Run `tmp/main --seed 2` from bash. Press Space, and a second later Ctrl-Z. Wait five
  seconds, and type `fg`.
- **Right answer.** The game is paused. README.md says that a tick that "would come 0.4 seconds or
  more after the one before" isn't played, and lists that as proved, "whatever held it up".
- **What it did.** It played that tick and went on, from about 1,130 m to 969 m in 2.3 seconds, in
  three runs of three. No ticks were played while it was suspended. Stopping it by `kill -TSTP` or
  `kill -STOP` does pause it.

### Bug: in 256 colors, closing an eye can erase a cloud's mark
- **Input.** Run `tmp/main --seed 108` at 80 by 24, with TERM=xterm-256color and no COLORTERM. Press
  Space twice, to take off and circle, and press A 24 seconds later, at 17:00.
- **Right answer.** The orange `^` near the top left corner stays, dimmed. SPEC.md says that a
  sleeping side "shows exactly what was last seen there".
- **What it did.** It drew that `^` in color 237 on color 237, so it couldn't be seen for the whole
  nap. Another went to 237 on 238.
- **Other cases.** I saw it only around dusk and dawn. Of 6,529 marks sampled from the test pilot's
  flights on oceans 1 to 12, 9 would vanish like this on a sleeping side. About 1 in 13 would have
  under 1.5 to 1 by the WCAG ratio, in true color too, which makes `^` hard to tell from `x`.

### For the owner to decide
- **A Q that's meant to pause a frozen screen can close the map unseen.** On ocean 4 in 16 colors,
  freeze the terminal at 45 m, and press Q two seconds later. The bird has touched the sea and the
  map's first second has passed, so the program quits. NOTES.md says that such a Q can't close it.
- **Clouds over the home shore are marked `^`, though flying to one ends the flight.** Ocean 2 has
  two at takeoff.
- **An arrow key that's split in transit can close an eye.** If the last byte of ← comes 60 ms after
  the first two, as it might on a poor link, it's read as D, and the right eye closes.
