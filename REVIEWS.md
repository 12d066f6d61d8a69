# Reviews

## 2027-01-08, at e0f9f91

**No bug found.** Six cases are left for the owner, below.

### What was tried

The built page was driven in Chromium, and the geology by tests that aren't committed.

- Crater names on a desk and a phone, and the layout at ten sizes. Maps were saved in each coloring,
  pressing Save twice and changing the moon meanwhile. Each time there was one file, with the
  first moon's names, and with edges that match exactly even where a name runs across them.
- Six eras, removing one and going Back, a slider drag of 500 moves, Back between key presses,
  ten odd links, Escape, and a tap, a drag and a pinch.
- 2,340 random steps, with Back and Forward among them. Nothing panicked, and each of 39 reloads
  gave the same map, pixel for pixel.
- Every slider at its maximum. Playback is 60 frames a second with names on or off, and an age 1
  story opens in under 0.2 s.
- On 300 moons, half at the maximum and half with random forces in each age, all 79,194 spots that
  weren't called buried were on their own scar's ground. On 12 moons at the maximum, none of the
  167 scars that were called wiped out had a remnant of 5 km.

### For the owner to decide

The ones that matter most come first. Counts are for moons 0 to 299 with the opening forces, and
those about names use an estimate of a name's width.

1. **A name at the map's edge is cut in two, even in a saved map, which can't be rolled.** Open
   `?moon=14`, turn the names on and save the map. One crater reads "rwen" at the left edge, and
   "Br" at the right. About one saved map in four has a cut name, and one map in two on a phone
   (`?moon=76` shows "deda" and "Cad"). README.md chooses this, to keep names centered and the edges
   alike. The ticket also asks that names be easy to read.
2. **"Crossed since by" leaves out some real crossings, and the page doesn't say so.** On the
   opening moon, pick 106 Moric Ridge in age 9, and slide to age 14. The story lists only 117 Adora
   Ridge, though 171 Iseth Band, 97 km wide there, has cut its tip at 8°N 61°W. That moon's stories
   miss 85 of 1,259 crossings, as README.md's 5 km limit allows.
3. **A bad number in a link gives another moon, with no warning.** A link that picks up a
   sentence's period, `?moon=77&strain=100&impacts=1&drift=32.`, opens with a drift of 16, and
   `?moon=1000000` opens moon 6. README.md keeps "Part of this link couldn't be read." for `eras`.
4. **The time slider can't finish the age that it's stopped in.** Pick 278 Idian Ridge, press
   "Watch it happen" and let it stop. Clicking the slider at 24, dragging it to the right and
   pressing End all leave "During age 24", with 186 of the 193 cracks. After a Pause in age 9, a
   click on that age's bar does nothing either. It takes Play, or a move to another age and back.
5. **A click on a crater's dot can open another scar.** On the opening moon at 1440 by 900, the
   middle of Beleth's dot opens Liris Ridge, which the dot hides. That's so for about one dot in 70.
   The ticket says that clicks work as before, though its first case clicks a dot for its crater.
6. **A dot can cover part of another crater's name.** At 390 by 844, `?moon=76` has Rhara's dot on
   the tail of Agemar's g. README.md allows it, and it's about one moon in 60 on a phone.

## 2027-01-08, at 5298dab

**Two bugs,** which both need the browser's graphics to reset, as when a driver crashes or a phone
takes back the memory. Five more cases are left for the owner, and the six above still stand.

### Bugs

Both were seen in the built page, in headless Chromium 156 with `--enable-gpu
--use-angle=swiftshader --ignore-gpu-blocklist --enable-gpu-rasterization
--enable-unsafe-swiftshader`. The reset was forced by DevTools' `Browser.crashGpuProcess`, so this
says nothing of how often people meet one.

1. **A map is saved with much of it missing, and no warning.**
   - Input: on the opening moon, press the button that saves the flat map, and reset the graphics
     0.4 to 1.2 s later, while it's being painted.
   - Right: the whole map, or else no file and "This browser couldn't make the picture." Someone who
     saves a picture shouldn't have to open it to learn that it failed.
   - Seen: sarus-age-24-map.png is downloaded as usual, at 4096 × 2048, with no message. In seven
     tries of seven, 45 to 91% of it was transparent, from the top down and then in stripes. One try
     with the portrait gave the message, and one without those flags gave a whole map.
2. **The moon vanishes, and doesn't come back by itself.**
   - Input: open the page, let it sharpen, and reset the graphics. This one needs none of the flags.
   - Right: both pictures are painted again once the browser has restored their canvases, which it
     does. The page still describes a moon, and asks people to click its scars.
   - Seen: the stage and the small map are empty 30 s later, with no message, under "Sarus, 193
     cracks and 96 craters". Each returns only when what it shows is changed. So zooming brings back
     the globe, and leaves the small map empty.

### What else was tried

- Leaving the page and coming Back with a later era selected, with the browser's page cache on and
  off. No slider's old value was put into another era.
- A worker's script or the Wasm that won't load, and a server that goes away after the page opens.
- Saving both pictures at once, and saving while swapping the plates, playing, hiding the tab, or
  leaving and returning. Each file was the same, byte for byte.
- Three whole playbacks with names on and 200 swaps of the plates, which leaked nothing to speak of.
- A phone 320 pixels wide, large type, high contrast, and a story that closes under a slider's drag.
- On 40 moons, numbered from 0 to 999,999, the last event's mark, its story and a click all agreed.
- By tests that aren't committed: 27,000 tiles of maps at the maximum forces, in three sizes and at
  both poles, matched a painter that skips no event. On 300 moons with random forces, all 39,444
  cracks began above 40 ppm and across the stretch, and undoing one put ice back within a millimeter.

### For the owner to decide

1. **A thin ridge is hard to click where it crosses a crater.** On the opening moon's flat map at
   1440 by 900, 249 Aden Ridge is plain to see across Saruna Crater, from upper left to lower right.
   Six clicks right on it all opened Saruna, and no click within 3 pixels above or below opened Aden.
   Where that moon's ridges cross craters, a click on the very pixel misses 44% of the time, and 72%
   at a phone's width. Near misses are forgiven only on the original shell.
2. **On a phone, a scroll that begins on a force's slider changes the moon.** At 390 by 844, swiping
   up from the left of "Tidal strain" scrolls the page, and takes the strain from 75 to 19, which
   removes every crack. A plain slider does the same in Chromium, and Back undoes it.
3. **High contrast removes the color keys.** With forced colors, the Ages key is "Age 1" and "Age
   24" with nothing between, and the chart's key has no swatches, though the pictures keep their
   colors. The time slider's track lies over the bars, apart from its handle.
4. **The stage stays soft on a finer screen.** If the pixel ratio goes from 1 to 2 and the window
   keeps its size, as on moving it to another monitor, the canvas stays 796 pixels wide.
5. **Two presses do nothing that can be seen.** After "Watch it happen" on 289 Taloch Crater, the
   page says "Age 24 of 24" and offers Play, which only turns into "Grow it again". And dragging a
   slider away and back to its value leaves a step for Back that changes nothing.
