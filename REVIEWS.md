# Reviews

## 2027-01-09, of d6afa86

I read the code and its claims, and played the page in headless Chromium in real time, by keys, mouse
and emulated touch. I found three bugs. The first is rare, and the others are small.

### Bugs, worst first

**1. After the browser resets its graphics, the beam shows no ropes, and they still trip you.**

- Input: open `/?night=monday&pitch=3` and press F. Half a second after the beam comes on, have the
  browser lose its canvases and restore them, as it does when its GPU process restarts. Wait for the
  dark, and walk 18 strides east. I started Chromium with `--enable-gpu --use-gl=angle
  --use-angle=swiftshader --enable-unsafe-swiftshader --ignore-gpu-blocklist
  --enable-gpu-rasterization`, and sent the DevTools command `Browser.crashGpuProcess`. The canvas
  got `contextlost` and then `contextrestored`.
- Right answer: the rest of the sweep shows the field. SPEC.md says "Nothing invisible during the
  preview can trip the player."
- What it did: the beam and the feet came back, but the beam swept on over nothing, with no grass,
  tents, ropes or bed, and no warning. The 18th stride tripped on Tomasz's rope, which had never been
  shown. The same reset in the morning, once the replay was over, left the map black.

**2. On the smallest sideways screen, the sleepers' speech hides your feet.**

- Input: on a screen of 480 by 300, open `/?night=saturday&pitch=77`, wait for the dark, and walk 14
  strides east. The last one crosses two ropes.
- Right answer: the feet stay in view. SPEC.md has the player steer "seeing only their own feet",
  and README.md says that the game is laid out for this screen.
- What it did: Yuki's and Old Ned's bubbles filled three quarters of the field, and the second one
  covered the feet. They were still covered 1.5 s later, though the camper can walk on after 0.9 s,
  and the next two ropes are four strides ahead. The same walk was fine at 568 by 320 and 320 by 480.

**3. The map calls a high step "spot on" that was pressed after the trip, and never taken.**

- Input: open `/?night=monday&pitch=3`, wait for the dark, and walk 18 strides east, which trips on
  Tomasz's rope. Press Space, give up, and skip the questions.
- Right answer: a tag that says that it was late, or none. README.md says that the tag tells how early
  or late a high step was, and this one came too late to clear anything.
- What it did: the map tagged it "spot on", beside the trip's burst, while the report said "1 trip",
  "0 good high steps" and "1 needless high step".

### For the owner to decide

I tried each of these. README.md names the first four.

- **Stepping exactly onto a rope and back** is two trips from one side, and none from the other. On
  Monday, pitch 975 (16 east, 1 west) wakes Kofi twice, and pitch 2345 (21 east, 1 west) wakes nobody.
- **On a slow device, "I've seen enough" takes over a second.** Pressed as the beam came on, it took
  0.82 s at full speed, 1.09 s at 10 frames a second and 2.2 s at 5. With the processor slowed
  sixfold it took 1.06 s. The ticket makes no exception.
- **Confirmed answers are lost if you leave before sunrise.** I confirmed one and reloaded, and it
  wasn't kept.
- **A dare's link earns stars however often it's opened,** even after its map has been seen.
- **A saved logbook that can't be read loses every star, without a word.** One with six stars, cut
  short in its list of answers, opened as "0 of 21 stars".
- **F does nothing while Shift is down, or on a Russian layout,** though walking works in both. The
  wait then lasts its full 7.7 s. M doesn't work on that layout either. Caps Lock and Dvorak are fine.
- **The notice that nothing can be saved covers most of Step high** at 320 by 480, until it's
  dismissed. It was clear of the field and of "I've seen enough" on all 27 screens that I tried.

### Tried, with nothing found

- 21,000 campsites, 3,000 for each night. Every verified route earns three stars, and every rope
  begins at a corner of its own tent.
- Links with a pitch that's zero, negative, the largest or smallest Int, or broken.
- A night by touch on six phone screens, with a double tap on each "That's where".
- Enter held from the first screen into the dark, the mouse let go outside the field, F and M with the
  focus on a map's switch, and a new night begun while "Link copied" was showing.
- Storage that's full or blocked, an old logbook, and two tabs that were both in the questions.
- A walk of 852 m with 219 trips, on a fast clock. The report came up at once and its counts agreed.
  Two high steps' tags overlapped on that crowded map.

I tried no other browser and no real phone, and didn't listen to the sound.
