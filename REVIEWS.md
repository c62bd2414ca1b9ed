# Reviews

These have since been fixed: bugs 1 and 3 of the first review, bugs 1 to 3 of the second, and its
point about a mark on a rope's end. The rest still stand.

## 2027-01-09, of d6afa86

I read the code and its claims, and played the page in headless Chromium in real time, by keys, mouse
and emulated touch. I found three bugs. The first is rare, and the others are small.

### Bugs, worst first

**1. After the browser resets its graphics, the beam shows no ropes, and they still trip you.**

- Input: open `/?night=monday&pitch=3` and press F. Half a second after the beam comes on, have the
  browser lose its canvases and restore them, as it does when its GPU process restarts. Wait for the
  dark, and walk 18 strides east. I started Chromium with `--enable-gpu --use-gl=angle
  --use-angle=swiftshader --enable-unsafe-swiftshader --ignore-gpu-blocklist
  --enable-gpu-rasterization`, and sent the DevTools command `Browser.crashGpuProcess`. The canvas
  got `contextlost` and then `contextrestored`.
- Right answer: the rest of the sweep shows the field. SPEC.md says "Nothing invisible during the
  preview can trip the player."
- What it did: the beam and the feet came back, but the beam swept on over nothing, with no grass,
  tents, ropes or bed, and no warning. The 18th stride tripped on Tomasz's rope, which had never been
  shown. The same reset in the morning, once the replay was over, left the map black.

**2. On the smallest sideways screen, the sleepers' speech hides your feet.**

- Input: on a screen of 480 by 300, open `/?night=saturday&pitch=77`, wait for the dark, and walk 14
  strides east. The last one crosses two ropes.
- Right answer: the feet stay in view. SPEC.md has the player steer "seeing only their own feet",
  and README.md says that the game is laid out for this screen.
- What it did: Yuki's and Old Ned's bubbles filled three quarters of the field, and the second one
  covered the feet. They were still covered 1.5 s later, though the camper can walk on after 0.9 s,
  and the next two ropes are four strides ahead. The same walk was fine at 568 by 320 and 320 by 480.

**3. The map calls a high step "spot on" that was pressed after the trip, and never taken.**

- Input: open `/?night=monday&pitch=3`, wait for the dark, and walk 18 strides east, which trips on
  Tomasz's rope. Press Space, give up, and skip the questions.
- Right answer: a tag that says that it was late, or none. README.md says that the tag tells how early
  or late a high step was, and this one came too late to clear anything.
- What it did: the map tagged it "spot on", beside the trip's burst, while the report said "1 trip",
  "0 good high steps" and "1 needless high step".

### For the owner to decide

I tried each of these. README.md names the first four.

- **Stepping exactly onto a rope and back** is two trips from one side, and none from the other. On
  Monday, pitch 975 (16 east, 1 west) wakes Kofi twice, and pitch 2345 (21 east, 1 west) wakes nobody.
- **On a slow device, "I've seen enough" takes over a second.** Pressed as the beam came on, it took
  0.82 s at full speed, 1.09 s at 10 frames a second and 2.2 s at 5. With the processor slowed
  sixfold it took 1.06 s. The ticket makes no exception.
- **Confirmed answers are lost if you leave before sunrise.** I confirmed one and reloaded, and it
  wasn't kept.
- **A dare's link earns stars however often it's opened,** even after its map has been seen.
- **A saved logbook that can't be read loses every star, without a word.** One with six stars, cut
  short in its list of answers, opened as "0 of 21 stars".
- **F does nothing while Shift is down, or on a Russian layout,** though walking works in both. The
  wait then lasts its full 7.7 s. M doesn't work on that layout either. Caps Lock and Dvorak are fine.
- **The notice that nothing can be saved covers most of Step high** at 320 by 480, until it's
  dismissed. It was clear of the field and of "I've seen enough" on all 27 screens that I tried.

### Tried, with nothing found

- 21,000 campsites, 3,000 for each night. Every verified route earns three stars, and every rope
  begins at a corner of its own tent.
- Links with a pitch that's zero, negative, the largest or smallest Int, or broken.
- A night by touch on six phone screens, with a double tap on each "That's where".
- Enter held from the first screen into the dark, the mouse let go outside the field, F and M with the
  focus on a map's switch, and a new night begun while "Link copied" was showing.
- Storage that's full or blocked, an old logbook, and two tabs that were both in the questions.
- A walk of 852 m with 219 trips, on a fast clock. The report came up at once and its counts agreed.
  Two high steps' tags overlapped on that crowded map.

I tried no other browser and no real phone, and didn't listen to the sound.

## 2027-01-09, a second look, of 4da6acb

The code is as it was for the review above, so its bugs still stand. I looked where it hadn't: at the
browser's history and display settings, the focus, marks that overlap, and every field that the game
can pick. I played the built page in headless Chromium. I found four bugs, and none loses saved data.

### Bugs, worst first

**1. After Back and Forward, the camper walks by themselves, and trips.**

- Input: from any other page, open `/?night=monday&pitch=3`, and get to the dark. Hold Right, and half
  a second later press the mouse's Back button. Let go of Right on the other page, go Forward, and
  touch nothing. The browser has to have kept the page, which Chromium did each time.
- Right answer: the camper stands still, as they do when you come back from another tab. Nothing is
  held, and README.md says "The camper goes where you steer."
- What it did: the camper walked on east, woke Tomasz and Wanjiru, and got into bed with one star.
  They also walked on when it was the mouse that had been held on the field.

**2. Enter can skip the questions, when you meant it to confirm your mark.**

- Input: open `/?night=monday&pitch=3`, get to the dark, and give up. Press the mouse on "Skip to
  morning", change your mind, and slide off it before letting go. A right click on it does the same.
  Press Right, which makes a mark at 400 cm, and then Enter.
- Right answer: the mark is confirmed, and question 2 comes up. README.md says "Enter confirms wherever
  the focus is, unless you've tabbed to 'Skip to morning'", and Tab was never pressed.
- What it did: the sun came up with "Nothing to measure". The mark and all three questions were gone.
  It's fine if the mark is made by pressing on the field.

**3. The map can leave out a needless high step, and near misses, that the report counts.**

- Input: on `/?night=monday&pitch=3`, walk 16 east and press Space. Walk east, west, east and west,
  press Space again, and walk 25 east to bed.
- Right answer: the map shows the needless high step that cost the third star. README.md says that the
  morning shows "each trip, near miss and needless high step".
- What it did: the report said "1 good high step" and "1 needless high step". The finished map had one
  yellow band and no violet at all, with both steps' tags tied to that band.
- In the same way, 17 east, 3 west, 3 east, 3 west, 3 east, 3 west and giving up says "3 near misses",
  and the map has one ring with no number. Trips at one spot do get a number.

**4. With high contrast on, the chosen night's button is blank.**

- Input: open the game with forced colors on, as Windows' contrast themes have them. I emulated
  `forced-colors: active`, both light and dark.
- Right answer: the chosen night's name and stars can be read, as the other six nights' can.
- What it did: the button was an empty frame. In the dark theme I played on. Spent high steps' icons
  looked just like unspent ones, the morning's gauge was blank, and the map's key had no mark for a
  trip or a needless high step.

### For the owner to decide

- **A mark that's right on a rope's end can be called meters off.** On `/?night=tuesday&pitch=505873`,
  confirm 480 on the first line and skip. The map shows the mark on the end of a rope, but the report
  says "391 cm closer" and "Things crept closer". The line misses that end by 1 mm, though a rope is
  drawn 7 cm wide and its peg 18 cm. In 5% of 42,000 fields, a line runs through a drawn peg and its
  truth is over a meter further on.
- **Quick taps lose strides.** 16 taps of Right made 16 strides at four a second, 14 at five, and 11 at
  about six. That would mislead a player who counts taps.
- **Space during a high step's fourth stride spends another,** while that stride is still being shown.
  That lets two be joined, but README.md says that a press in the middle of one costs nothing.
- **Two keys do nothing where you might expect them to.** The number pad's Right arrow neither walks
  nor makes a mark, and Space doesn't press "I've seen enough" when you've tabbed to it. Enter does.
- **On a short upright phone, the map is out of view when you reach its switches.** At 320 by 480,
  scrolling just to "Show a clean route" left 4 pixels of it. At 375 by 667 it left two thirds.
- **A large font in the browser shrinks the field on the smallest screens.** With a 24 px font it was
  60 by 48 pixels at 480 by 300. At 320 by 480 it was 120 by 96, and Step high was off the screen.

### Tried, with nothing found

- All 7,000,000 fields that the game can pick, with its rules built as a native program. A campsite
  was always found, and its verified route always earns three stars.
- 140 random walks in the page, on a fast clock, against a model that I wrote apart from the game. The
  trips, near misses, high steps, distance, people woken and answers' errors all agreed.
- 20,000 random keys, clicks, drags and resizes, over 194 nights in one tab. Nothing crashed, and the
  script's memory leveled off at about 5 MB.
- Simulated screens of 30, 60, 144 and 240 frames a second. The wait and the walking speed were the same.
- 18 window sizes with a mouse, scroll bars and the buttons' key caps, a dark system theme, and
  Chromium's automatic dark mode. The field and "I've seen enough" were always in view.
- A double press of "Skip to morning" on ten screens, Enter held on "Step high" and on "I've seen
  enough", and a change of tab with a key held.
- Going Back to an earlier copy of the page after earning stars, "Dare a friend" over plain HTTP, and
  links with extra or badly escaped parts.

I too tried no other browser and no real phone, and didn't listen to the sound.
