# Reviews

## 2027-01-08, at e0f9f91

**No bug found.** Six cases are left for the owner, below.

### What was tried

The built page was driven in Chromium, and the geology by tests that aren't committed.

- Crater names on a desk and a phone, and the layout at ten sizes. Maps were saved in each coloring,
  pressing Save twice and changing the moon meanwhile. Each time there was one file, with the
  first moon's names, and with edges that match exactly even where a name runs across them.
- Six eras, removing one and going Back, a slider drag of 500 moves, Back between key presses,
  ten odd links, Escape, and a tap, a drag and a pinch.
- 2,340 random steps, with Back and Forward among them. Nothing panicked, and each of 39 reloads
  gave the same map, pixel for pixel.
- Every slider at its maximum. Playback is 60 frames a second with names on or off, and an age 1
  story opens in under 0.2 s.
- On 300 moons, half at the maximum and half with random forces in each age, all 79,194 spots that
  weren't called buried were on their own scar's ground. On 12 moons at the maximum, none of the
  167 scars that were called wiped out had a remnant of 5 km.

### For the owner to decide

The ones that matter most come first. Counts are for moons 0 to 299 with the opening forces, and
those about names use an estimate of a name's width.

1. **A name at the map's edge is cut in two, even in a saved map, which can't be rolled.** Open
   `?moon=14`, turn the names on and save the map. One crater reads "rwen" at the left edge, and
   "Br" at the right. About one saved map in four has a cut name, and one map in two on a phone
   (`?moon=76` shows "deda" and "Cad"). README.md chooses this, to keep names centered and the edges
   alike. The ticket also asks that names be easy to read.
2. **"Crossed since by" leaves out some real crossings, and the page doesn't say so.** On the
   opening moon, pick 106 Moric Ridge in age 9, and slide to age 14. The story lists only 117 Adora
   Ridge, though 171 Iseth Band, 97 km wide there, has cut its tip at 8°N 61°W. That moon's stories
   miss 85 of 1,259 crossings, as README.md's 5 km limit allows.
3. **A bad number in a link gives another moon, with no warning.** A link that picks up a
   sentence's period, `?moon=77&strain=100&impacts=1&drift=32.`, opens with a drift of 16, and
   `?moon=1000000` opens moon 6. README.md keeps "Part of this link couldn't be read." for `eras`.
4. **The time slider can't finish the age that it's stopped in.** Pick 278 Idian Ridge, press
   "Watch it happen" and let it stop. Clicking the slider at 24, dragging it to the right and
   pressing End all leave "During age 24", with 186 of the 193 cracks. After a Pause in age 9, a
   click on that age's bar does nothing either. It takes Play, or a move to another age and back.
5. **A click on a crater's dot can open another scar.** On the opening moon at 1440 by 900, the
   middle of Beleth's dot opens Liris Ridge, which the dot hides. That's so for about one dot in 70.
   The ticket says that clicks work as before, though its first case clicks a dot for its crater.
6. **A dot can cover part of another crater's name.** At 390 by 844, `?moon=76` has Rhara's dot on
   the tail of Agemar's g. README.md allows it, and it's about one moon in 60 on a phone.
