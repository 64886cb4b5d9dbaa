# Reviews

## 2027-01-07, at 32ce083
I ran the output of `stet build` on a pseudo-terminal, in true color, 256 colors, 16 and none, from
1 by 1 to 800 by 240. I tried held keys, random keys with resizes, pausing and restarting twice,
signals, a frozen or slow terminal and keys typed at it, the marks on oceans 2 and 4, and the last
screen of short and long flights. Nothing panicked, and I saw no rule of sleep or reach broken.

### Bug: on a large screen, holding a key slows the game and then pauses it as a stall
- **Input.** Run `tmp/main --seed 2` at 200 by 50 in true color, on a terminal that takes all output
  at once. Press Space, wait a second, and then hold ← with the common repeat of 30 a second.
- **Right answer.** The bird turns, and flies on at ten ticks a second, as NOTES.md says. The
  terminal is keeping up, so there's no stall. README.md recommends "80 by 24 or larger", and this
  size runs at full speed with no key held, on under half a core.
- **What it did.** It used a whole core and slowed to three or four ticks a second. After 1.7 to 3.7
  seconds, in three runs of three, it stopped with "The terminal fell behind."
- **Other cases.** Holding ↑ does the same, in 256 colors too. At 25 repeats a second, it played
  about 23 ticks of 40 and didn't pause. At 240 by 67, holding ← paused it within two seconds. 160
  by 48 is on the edge, and 140 by 40 or less kept up, as did 200 by 50 in 16 colors. The sizes will
  depend on the machine.

### For the owner to decide
- **An old `^` on a sleeping side can lead you into the sea.** This is the open question in
  NOTES.md. On ocean 4, close the left eye at 850 m. At 220 m that side still has three `^`, while
  every mark on the open side is `x`.
- **The game can run slow without saying so.** Only a tick that takes 0.4 seconds is reported. At 80
  by 24 in true color it sends about 560 KB a second. A link that took 200 KB a second gave about
  three ticks a second, and at 100 KB it paused before the first tick. With no key held, 400 by 120
  gave about six ticks a second, and 640 by 180 paused after two. README.md names no such limits.
- **The bird flies on unseen while output is buffered,** as README.md says. In 16 colors or none,
  even a local terminal that froze cost 13 ticks and 91 m before the pause. In 256 colors or true
  color it cost one tick.
- **Enter, typed at a frozen screen, answers the stall's pause unseen.** Freeze the terminal in
  flight, press Enter three seconds later, and let it go after 22 more. The bird is flying again at
  once. People often press Enter to see whether a link is alive.
- **The map's scale runs together on a narrow screen.** At 28 by 8 it reads
  `╷500 k╷1,00╷1,500╷2,00`.
