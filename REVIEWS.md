# Reviews

## 2027-01-08, at 6611c90

Each bug was seen on the page in Chromium, at 1100 × 760 and in Calm unless it says otherwise. "The
coils" are two opposite clamps, 66 cm apart and 60 cm high, with 360° of twist on the blue one.

### Bugs, worst first

**1. A tent that's held low won't coil, and the coach's cure never works.**

- Input: choose the Original bag, clamp both white rings, and drag the clamps to 66 cm apart. Set
  the Tent slider to 25 cm, and then Twist to 360°. Do as the coach says: Twist to 0°, wait 4 s, and
  Twist to 360° again.
- Right: it coils, or the coach says what does work. README.md says that the coach "says what's
  off", and the help tells players in the wind to hold the tent at 25 cm.
- Seen: a tangle of 148 × 15 cm, which fits no bag, and "The wire hasn't settled into coils. If it
  won't, untwist it and wind it again." Every rewinding gives the same tangle and the same words.
  Untwisting, raising the tent to 60 cm and then winding gives 70 × 18 cm, but nothing suggests it.
- Through the rules alone, it also fails at 30, 35, 40 and 43 cm, and works at 46 cm. Twisting the
  other way or more slowly doesn't help, nor does raising the tangle. It fails in a Gale too.

**2. After a burst that leaves a clamp on, the coach says to move sideways, which never helps.**

- Input: choose the Original bag, make the coils, release blue, and wait 5 s. Press Add a clamp,
  which uses the white ring as the coach asks. Press Left 35 times, which leaves the clamps 66 cm
  apart and level, and set Twist to 360°.
- Right: the coils fit, as they did before the burst, or the coach says what's really off.
- Seen: 75 × 37 cm, and "The clamps are out of line. Move one sideways, until they face each other."
  Moving blue 6, 12 or 18 cm to either side leaves the same words, and 32 to 38 cm of thickness
  against the bag's 25. What works is setting blue's Height to 45 cm, which gives 72 × 18 cm.
- Through the rules alone, a player who tries lowering blue is told at 9 cm down that the clamps
  aren't level and to set them at the same height, though the tent fits at 12 cm down.

**3. A double click on one clamp's × releases two clamps.**

- Input: make the coils, and press Add a clamp. With the mouse, click the × of Red twice, 120 ms
  apart, without moving. The help says to double-tap a clamp to release it, so that's an easy slip.
- Right: only red is released. SPEC.md says that releasing a clamp frees only the point that it
  held, and after one click the coils still hold, at 69 × 21 cm.
- Seen: blue is released too, the tent bursts, and the fold is lost. With four clamps on, a double
  click on Violet's × releases white as well. A simulated finger's double tap released only violet.

**4. On a phone held sideways, pressing Add a clamp twice twists the first clamp.**

- Input: at 844 × 340, press Add a clamp twice in the same place, 300 ms apart.
- Right: two clamps, as at 390 × 800, 390 × 664, 375 × 553 and 1366 × 640. Every fold needs two.
- Seen: the button jumps up 103 pixels after the first press, and the second lands on the Twist
  slider. There's one clamp, twisted to 65°, and the clock is running.

### For the owner to decide

- **Choosing a bag mid-bout costs the best time, and only the help says so beforehand.** Choosing
  the first bag again doesn't undo it, so one stray press is enough. README.md already asks this.
- **Below 20 frames a second, the game and its clock run slow.** At 10, ten real seconds read 5.0 s.
  So a slow device gives more time to react, and best times that look better than they were.
- **A double click on "Try a smaller bag" can start the next bout.** The second click landed on the
  new hoop, clamped it and started the clock.
- **On the smallest screens, the windsock hides the top half of the Original bag.** That's at
  320 × 568 and 667 × 325. Sideways, the gauges or the close-up also cover part of the title.

### Also tried, with no bug found

- 600 random bouts of clamping, wrenching, pulling, carrying and hoisting, in all weathers. Segments
  kept their length to within a tenth at every frame, and every tent opened within 7 s of release.
- 60 lessons with uneven frames and random swaps, in all weathers. Each one packed its tent.
- Setting off at 1 m/s as soon as the coach allowed it before or during a gust, over 432 mixes of
  fold, stance and wind. None that was sent burst. One figure eight lost one of four clamps.
- Full storage, which the page reports, a save cut short, and another tab's save during a bout.
- Arrow keys behind the help, keys after the focused button is disabled or gone, a drag that ends
  off the canvas, clamps added in quick succession, and a Gale lesson at seven screen sizes.

No real phone or second browser was tried, and the sound wasn't listened to.
