# Reviews

Of the bugs below, only bug 4 is still open. The owner has settled that the points for them to
decide stay as they are.

## 2027-01-08, at 6611c90

Each bug was seen on the page in Chromium, at 1100 × 760 and in Calm unless it says otherwise. "The
coils" are two opposite clamps, 66 cm apart and 60 cm high, with 360° of twist on the blue one.

### Bugs, worst first

**1. A tent that's held low won't coil, and the coach's cure never works.**

- Input: choose the Original bag, clamp both white rings, and drag the clamps to 66 cm apart. Set
  the Tent slider to 25 cm, and then Twist to 360°. Do as the coach says: Twist to 0°, wait 4 s, and
  Twist to 360° again.
- Right: it coils, or the coach says what does work. README.md says that the coach "says what's
  off", and the help tells players in the wind to hold the tent at 25 cm.
- Seen: a tangle of 148 × 15 cm, which fits no bag, and "The wire hasn't settled into coils. If it
  won't, untwist it and wind it again." Every rewinding gives the same tangle and the same words.
  Untwisting, raising the tent to 60 cm and then winding gives 70 × 18 cm, but nothing suggests it.
- Through the rules alone, it also fails at 30, 35, 40 and 43 cm, and works at 46 cm. Twisting the
  other way or more slowly doesn't help, nor does raising the tangle. It fails in a Gale too.

**2. After a burst that leaves a clamp on, the coach says to move sideways, which never helps.**

- Input: choose the Original bag, make the coils, release blue, and wait 5 s. Press Add a clamp,
  which uses the white ring as the coach asks. Press Left 35 times, which leaves the clamps 66 cm
  apart and level, and set Twist to 360°.
- Right: the coils fit, as they did before the burst, or the coach says what's really off.
- Seen: 75 × 37 cm, and "The clamps are out of line. Move one sideways, until they face each other."
  Moving blue 6, 12 or 18 cm to either side leaves the same words, and 32 to 38 cm of thickness
  against the bag's 25. What works is setting blue's Height to 45 cm, which gives 72 × 18 cm.
- Through the rules alone, a player who tries lowering blue is told at 9 cm down that the clamps
  aren't level and to set them at the same height, though the tent fits at 12 cm down.

**3. A double click on one clamp's × releases two clamps.**

- Input: make the coils, and press Add a clamp. With the mouse, click the × of Red twice, 120 ms
  apart, without moving. The help says to double-tap a clamp to release it, so that's an easy slip.
- Right: only red is released. SPEC.md says that releasing a clamp frees only the point that it
  held, and after one click the coils still hold, at 69 × 21 cm.
- Seen: blue is released too, the tent bursts, and the fold is lost. With four clamps on, a double
  click on Violet's × releases white as well. A simulated finger's double tap released only violet.

**4. On a phone held sideways, pressing Add a clamp twice twists the first clamp.**

- Input: at 844 × 340, press Add a clamp twice in the same place, 300 ms apart.
- Right: two clamps, as at 390 × 800, 390 × 664, 375 × 553 and 1366 × 640. Every fold needs two.
- Seen: the button jumps up 103 pixels after the first press, and the second lands on the Twist
  slider. There's one clamp, twisted to 65°, and the clock is running.

### For the owner to decide

- **Choosing a bag mid-bout costs the best time, and only the help says so beforehand.** Choosing
  the first bag again doesn't undo it, so one stray press is enough. README.md already asks this.
- **Below 20 frames a second, the game and its clock run slow.** At 10, ten real seconds read 5.0 s.
  So a slow device gives more time to react, and best times that look better than they were.
- **A double click on "Try a smaller bag" can start the next bout.** The second click landed on the
  new hoop, clamped it and started the clock.
- **On the smallest screens, the windsock hides the top half of the Original bag.** That's at
  320 × 568 and 667 × 325. Sideways, the gauges or the close-up also cover part of the title.

### Also tried, with no bug found

- 600 random bouts of clamping, wrenching, pulling, carrying and hoisting, in all weathers. Segments
  kept their length to within a tenth at every frame, and every tent opened within 7 s of release.
- 60 lessons with uneven frames and random swaps, in all weathers. Each one packed its tent.
- Setting off at 1 m/s as soon as the coach allowed it before or during a gust, over 432 mixes of
  fold, stance and wind. None that was sent burst. One figure eight lost one of four clamps.
- Full storage, which the page reports, a save cut short, and another tab's save during a bout.
- Arrow keys behind the help, keys after the focused button is disabled or gone, a drag that ends
  off the canvas, clamps added in quick succession, and a Gale lesson at seven screen sizes.

No real phone or second browser was tried, and the sound wasn't listened to.

## 2027-01-08, a second look, at 8ef0e64

The code is as it was above, so those four bugs are still open, and these are numbered on from them.
Each was seen on the built page in Chromium, with the browser's own mouse, touch and key events. The
setting is 1100 × 760, Calm and the Original bag unless it says otherwise. "The coils" are as above.

### Bugs, worst first

**5. On a phone, scrolling down to the bags can undo the fold.**

- Input: at 390 × 800 with touch and the Hamper, make the coils. The bags are out of sight below the
  sliders. To reach them, put a finger in the middle of the Twist row, at (195, 610), and swipe
  straight up by 120 pixels.
- Right: the panel scrolls and the coils stay, as they do if the swipe starts on the word "Twist".
  The ticket is there so that a player can choose another bag and keep the fold.
- Seen: the panel scrolls, and Twist also jumps from 360° to 15°. The coils unwind from 70 × 18 cm to
  240 × 14. A swipe from (260, 634) rolls the clamp to 285°, and gives 241 × 19. The Height and Tent
  sliders jump too.

**6. Once a clamp has come off and gone back on, the coach can say the opposite of what's needed.**

- Input: make the coils, and press Add a clamp twice. Release red, wait 1 s, and press Add a clamp,
  which puts red back. The coils still fit. With red selected, press Left three times.
- Right: the tent is too wide, so the clamps have to come closer. If red was never released, the same
  presses get "Nearly! Try clamps about 66 cm apart", and later "Drag one clamp slowly toward the
  other". README.md says that the coach says what's off.
- Seen: 77 × 22 cm, and "The coils need some room. Ease the clamps a little apart." Doing so, three
  presses at a time, gives widths of 85, 94 and 103 cm, and the same words each time. Pressing Right
  twelve times, against the advice, makes it fit again.

**7. With four clamps on before the fold, following the coach goes round in a circle.**

- Input: clamp both white rings, wait 3 s, and press Add a clamp twice. The help recommends four
  clamps in the wind, and doesn't say to fold first. Then do as the coach says: drag blue to 66 cm
  from red, and twist it to 360°.
- Right: the coach says to release the extra clamps, as it does for some other folds. Releasing violet
  and white before the twist gives 70 × 18 cm.
- Seen: it says "Twist a clamp… A full turn makes coils." Blue slips off before the turn is done, even
  at 30° a second, and the hoop is open at 184 × 5 cm. The coach goes back to "Drag one clamp slowly
  toward the other." Putting blue back, dragging and twisting ended the same way three more times.
  The extra clamps were never mentioned.

**8. "Keep still" flickers to "Twist a clamp" as a gust flaps coils that fit.**

- Input: Gale, Holdall. Bring two opposite clamps to 66 cm apart. At 5 s set Twist to 330°, and at
  7.6 s set the Tent slider to 25 cm. That's stacked coils of 70 × 42 cm, which fit. Touch nothing,
  and watch the gust from 15 to 17 s.
- Right: the coach says to keep still for as long as carrying is a risk. README.md says that it "goes
  on saying so in the moments when the gust flaps the coils too large to fit", and at 350° in the
  Original bag it does.
- Seen: between 15.4 and 16.4 s, it changes three times from "It fits, but keep still…" to "Twist a
  clamp, with the slider or the wheel" and back, as the thickness flaps up to 49 cm. It flickers at
  335° too.

### For the owner to decide

- **On a phone, "Take it by the middle" leaves little room for a finger.** At 390 × 800, a drag that
  starts 8 pixels from the coils' middle packs them. One that starts 12 pixels toward blue takes that
  clamp alone, and bursts them.
- **At 375 × 553, the close-up hides the coils' middle and the blue clamp.** Presses go through it,
  but the player can't see what they're pressing.
- **After a click on the Twist slider, Shift with an arrow twists, and doesn't carry.** The help says
  that it carries. Holding Shift and Right for a second took the coils to 450° and 91 × 62 cm.
- **The least touch of the wheel over the scene ends Show me.** A scroll of 2 pixels stopped it with
  no word, and a bout that's finished from there earns nothing.
- **The scene has no width at 320 × 180,** which is a 1280 × 720 window zoomed to 400%.

### Also tried, with no bug found

- Through the rules alone: twisting at eleven gaps from 5 to 180 cm, and nine mixes of roll. Undoing
  what the coach pointed out, and rewinding when it asked, always ended in coils that fit.
- Folding again at five delays after unzipping each bag. One of the 15 missed, by 1 cm. It was caught
  the moment that it opened, and got bug 2's words.
- Clamps 4 to 16 segments from opposite, a clamp added during a hoist or a pull, and the wheel with
  Shift and with Ctrl, which the tests can't send.
- Folding and packing by finger at seven screen sizes, dark mode, and a lesson that ends behind the
  help.
- 32 lessons broken into with 30 random actions each, including turning the screen during a drag.
  Nothing panicked or was saved, and no "It fits" or "Zipped!" came with a reading over its limit.

Touch was Chromium's emulation, and the sliders in the steps above were set by script unless a click
or a swipe is named. No real phone or second browser was tried, and the sound wasn't listened to.
