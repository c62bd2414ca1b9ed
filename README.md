# Back to the Tent

This is a game about how well you remember a place. You get one sweep of a flashlight to memorize a
campsite, and then you walk home in the dark without tripping on any ropes. The morning shows where
you really went, and whether things crept closer in your memory.

It's a web page that draws on a 2D canvas, written in Stet. Stet's pages are experimental, and this
one has been tried only in Chromium.

## How to run it

You need Stet, and Node 22.15 or later. This command serves the game at http://127.0.0.1:8080.

    stet run --watch

The first of these proves the claims, and the second runs the tests, which need Chromium.

    stet prove
    stet test --scripts

## How to play

1. Choose a night and switch on the flashlight (F). It sweeps the field once, and dies. To get
   going sooner, press F again or "I've seen enough".
2. Walk to the yellow tent with the arrow keys or WASD, or press and hold where you want to go. You
   see only your feet. Touching any side of your own tent gets you into bed.
3. Press Space, or the big button, where you expect a rope. A high step covers your next four
   strides of 30 cm, and you get only a few.
4. Before sunrise, mark where you remember the first rope or tent on each of three lines. Press or
   drag on the field, or use Left and Right (or A and D), which begin 4 m out and move 10 cm. Enter
   confirms a mark for good, and Escape skips to the morning.

The morning replays your footprints, with each trip, near miss and needless high step. You get a star
for getting home, a second for waking nobody, and a third for wasting no high step. The seven nights
get harder, and every try is a new field. "Dare a friend" copies a link to the one that you just
walked. M turns the sound off.

### A night to try

1. Open http://127.0.0.1:8080/?night=monday&pitch=3, press F, and wait for the dark.
2. Tap Right 16 times, press Space, and tap Right 25 more times. About two taps a second is a good
   pace.
3. Confirm marks of 700, 530 and 530 cm. That's 31, 14 and 14 taps of Right, with Enter after each
   mark.

You get three stars, and the report includes these lines.

    Like a ghost
    You walked 12.3 m and woke nobody.
    Things stayed put
    You were 2 cm off on average, and leaned 2 cm closer.

## The rules in detail

These settle what the brief in SPEC.md left open.

### The light

- The beam never passes anything without lighting it, since a rope that it hadn't shown could then
  trip you. So when you've seen enough, it hurries through the rest of its sweep, in 0.8 s at most,
  and goes out with no flicker. That costs nothing and earns nothing.
- You can then walk within a second. On a device that draws under 12 frames a second the wait can be
  longer, but it's 11 frames at most.
- F and "I've seen enough" count only while the beam is sweeping or flickering, and only once. An F
  that's held from before then doesn't count. The button goes when the light does, and no other takes
  its place.
- If the browser resets its graphics, whatever was on show comes back. While the picture is gone the
  light waits, even if you've seen enough, and the rest of the game doesn't. The page learns of a
  reset a moment late, but the beam is wide enough to make up for two frames that were never shown.

### Walking

- Each rope belongs to a tent, and tripping on it wakes whoever sleeps there, even if they've been
  woken before. You stumble over the rope and go on. One stride over two ropes is two trips.
- A foot that lands exactly on a rope counts as being on one fixed side of it. So stepping on and back
  off is two trips from one side and none from the other, and going on over is always one.
- Tents and the hedge stop you, but trip and wake nobody. A peg trips nobody either. If you're lost,
  you can sleep on the grass.
- A press in the middle of a high step costs nothing, but one during its fourth stride spends another.
- A high step that clears no rope is *needless*.
- A *near miss* is an ordinary stride within 30 cm of a rope that you then leave, or end the night
  beside, without crossing.

### Keys, fingers and screens

- With two fingers on the field, the later one steers. Opposite keys cancel while they're both down.
- When a question comes up, or you come back from another page, tab or window, no key or finger counts
  as held until you press it again. You come back to the walk as you left it.
- The smallest screens that the game is laid out for are 320 by 480 upright, and 480 by 300 sideways.

### The questions

- The lines run from your starting spot to the grass's north-east corner, due east to the hedge, and
  to the south-east corner.
- Space and F do nothing in a question.
- Enter confirms wherever the focus is, unless you've tabbed to "Skip to morning", which it then
  presses. The mouse never leaves the focus on that button.
- While the sound button's tooltip is showing, the first Escape only closes that.

### How your memory is measured

- Only confirmed answers count, and none changes your stars. High steps have no part in it.
- The *truth* is how far a line runs before it comes to its first rope, peg or tent's wall, or else
  its whole length.
- A peg counts as it's drawn. It's on a line if its middle is 9 cm or less from it, whether or not the
  line also crosses its rope, and its place is the line's nearest point to that middle. A peg that's
  any further from the line doesn't count, and nor does a rope or a wall that the line doesn't touch.
- An answer's *error* is the truth less your mark's distance, to the nearest centimeter. It's spot on
  up to 20 cm either way, and otherwise closer or further.
- The *lean* is the average error, and the *miss* is the average size of the errors. Both are rounded
  before the headline is chosen, and a half goes away from zero. The report gives them as "You were
  101 cm off on average, and leaned 1 cm closer", and a lean of 0 as "leaned neither way".
- Things crept closer or slipped away if the lean is over 20 cm. Otherwise they wandered both ways if
  the miss is 40 cm or more, and else stayed put.
- The gauge runs 2 m each way, and a larger error's dot sits at its end.
- The line about your habit appears once three answers are kept, if some are from an earlier night.

### The map

- A high step's tag compares its middle with the nearest rope that you crossed within 2 m of walking,
  and says how *early* or *late* it was.
- A needless high step is violet, and goes over a good one. It always has a violet tag, which says
  "needless" or "needless, 113 cm early", and never "spot on".
- A trip that's under 55 cm from an earlier trip's burst shares it, and the burst says how many they
  are. Near misses share a ring in the same way. A number that would hide another, or the middle of
  another symbol, moves aside on a string.
- "Show what I remembered" puts your answers on the map. "Show a clean route" numbers that route's
  high steps.

### Saving and sharing

- Stars, the errors of your last 50 answers and the sound setting are kept in the browser. Stars are
  saved by the stride that reaches bed, and answers at sunrise.
- Earlier versions saved how early each high step was, as "creeps". Their stars are kept, and those
  figures are dropped.
- A friend's field earns stars like any other, and opening its link again gives the same field.

## Known limits

- Quick taps lose strides. Four taps a second all count, but at five or more some don't.
- F does nothing while Shift is down, and neither F nor M works on a Russian layout. The number pad's
  Right arrow neither walks nor makes a mark. Space doesn't press "I've seen enough" when you've
  tabbed to it, though Enter does.
- Confirmed answers are lost if you leave before sunrise.
- If what's saved can't be read, you begin again with no stars, and aren't told.
- A dare's link earns stars however often it's opened, even after you've seen its map.
- At 480 by 300, the sleepers' speech can hide your feet.
- At 320 by 480, the notice that nothing can be saved covers most of Step high until you dismiss it.
- On a short upright phone, the map has scrolled out of view by the time you reach its switches.
- On the smallest screens, a large font shrinks the field, and can push Step high off the screen.
- With high contrast on, the chosen night's button and the gauge are blank, spent high steps look like
  unspent ones, and the map's key has no symbol for a trip or a needless high step.

## What's proved, and what's only tested

Each rule says which part of it is proved, and which is only tested. Four gaps apply to them all:

- **No proof says what's on the screen.** The proofs say what the game works out, and what it asks to
  have painted. The pixels, words and counts that you see are only tested, and some of the known
  limits are cases where they're wrong.
- **The controls and the clock are only tested.** That's what each key, button and touch does, and
  how long things take in real time.
- **Saving is only tested.** That's when stars and answers are saved, and that the stars saved are the
  ones you earned.
- **No proof rules out a crash.** The proofs about painting and the page's handlers also rest on
  Stet's model of a page, which is experimental.

**Ropes never move after the light goes out.**

- Proved: the field that you walk is the one that was verified, and the only one that's painted that
  night. Nothing changes it, or starts another night, before the morning. You can't walk until the
  sweep is over, the light never comes back on, and no stride, trip or high step is taken back.

**Each unguarded crossing is exactly one trip.**

- Proved: there's one trip for each rope that an ordinary stride crosses, and no others. The morning
  works from those same trips.
- Proved: a stride that passes through a rope crosses it, and one that doesn't touch it doesn't.
  Landing on a rope as you go straight over it is still one crossing.
- Proved: your strides join up, and none is over 31 cm. A stride is high only if it's one of the four
  in a high step that you were allowed.

**Each stumble wakes somebody.**

- Proved: each trip is a stumble, and wakes the sleeper whose rope it is. Nothing else wakes anybody.
  The complaint is that sleeper's, and the morning's story names them.
- Only tested: that the story names nobody else.

**Every campsite has a verified route within the allowed high steps.** This is checked each time a
campsite is made, by walking a route under your own rules.

- Proved: no campsite is used unless that walk got home without a trip, in strides that the arrow
  keys make. You're allowed at least as many high steps as it took.
- Proved: only the hedge and other people's tents stop you, and you're home once you reach your own.
  You reach a tent between 18 and 27 cm from its walls, if it's on the grass and up to 2 m long.
- Only tested: that a campsite is always found, that its tents are on the grass and no longer than
  that, and that pressing keys can follow its route.

**Nothing invisible during the preview can trip the player.** Where the ropes lie is checked each time
a campsite is made.

- Proved: only ropes can trip you, and each one is inside the picture and in front of you. The beam
  passes over all that's in front of you, however slow the device, and even if you've seen enough.
  It may light a spot for as little as one frame.
- Proved: when the field's picture is made, every rope is drawn, after the tents and the hedge.
- Proved: no time passes for the beam while the page knows that the browser has taken its picture.
- Only tested: that the ropes then show on the screen, in the beam, brightly enough to see. So are
  noticing a reset of the graphics, and painting everything again.
- Only tested: that the whole field is in view, and that no notice, tooltip or foot hides a rope.

**Once you've seen enough, you can walk within a second.**

- Proved: the dark comes within a second, as long as no frame takes over 88 ms. With slower frames it
  can take longer, since showing every rope comes first. For the same reason, time in which the
  picture is gone doesn't count. It never comes later than it would have.
- Only tested: that the button is in view, and that a night with no press is timed as it always was.

**Saying so never changes the field, your high steps or what a walk earns.**

- Proved: a press only records that you've seen enough, and only while the light is on. No stride is
  taken and no high step is spent before the dark, and stars depend on the walk alone.
- Only tested: that the same keys then make the same walk and the same report.

**In the dark you see only your feet.**

- Proved: the grass, tents and ropes are never painted between the light going out and the morning.
  Each of those frames is blacked out before your feet, or a question, are painted.
- Only tested: that nothing shows through the black, and that no other shape gives the field away.

**The questions give nothing away.**

- Proved: the sun comes up just when the questions are over, and no answer is measured or put on the
  map before then. A question is painted in place of your feet, from only its line and your mark. Its
  line depends only on where you started.

**Each answer is measured against the first thing on its line.**

- Proved: the place that's found on a line is exactly its first rope, peg or tent wall, or else its
  end. A mark that you've confirmed never changes, and is measured on its own line, in that night's
  field.
- Proved: the lean and the miss are the errors' averages, to the nearest centimeter. If every answer
  is within 20 cm, things stayed put.
- Only tested: working out the truth and the error, in centimeters, from the place that's found. So
  are the other headlines.

**Answering or skipping never changes a walk.**

- Proved: nothing changes a walk once you've reached bed or given up. Recording answers keeps the
  last 50, and leaves your stars alone.

**The morning tells the truth.**

- Proved: a high step is called needless just if none of its strides crossed a rope. Stars follow the
  three conditions under "How to play", and a worse night never takes one away.
- Only tested: near misses, the distance walked, where each symbol goes on the map, and how early or
  late a high step was. That figure is only proved to be 2 m at most.

**The map lets you count every trip, near miss and needless high step in the report.**

- Proved: grouping trips into bursts, and near misses into rings, keeps their totals. The words for
  a high step's tag begin with "needless" just if it was.
- Only tested: that each symbol, number and tag is painted, and that nothing hides it. That's been
  tried with symbols all along every rope. On a map with no room left, a tag takes the clearest place.

**The camper goes where you steer.**

- Proved: a camper who's standing sets off when steered, and no old tap gets in the way. Each stride
  goes the way that it's steered, unless a tent or the hedge is there.
- Only tested: that nothing is held when you come back to the page.

Nobody has listened to the sound.

## The code

It's all in site/src. The scripts in test/ drive the built page in Chromium, for what Stet's test tabs
can't do.

- rules/ has no vars or views. Start with walk.stet, campsite.stet and game.stet. The questions are
  in quiz.stet and answers.stet, and the algebra behind some proofs is in rules/lemmas/.
- stage.stet runs the frames, and captions.stet has the words that go with them.
- paint/ draws on the canvas. Its placing.stet decides where each tag and number goes on the map.
- tonight.stet has the game, and session.stet has the rest of the page's state. Only the six functions
  in tonight.stet can change the game, and each claims that a night keeps its field. A seventh would
  need the same claim, and the prover wouldn't notice if that were left out.
- app.stet has the keys and the claims about every handler, and panels/ has what's beside the field.
- A file's tests are beside it. playthroughs.tests plays whole nights, and helpers.tests and
  screens.tests have what the page tests share.

In the code, a *mark* is where the player puts an answer, and a *symbol* is a burst, ring or band on
the map. *Memory* is about the answers, and *timing* is how early or late a high step was.

The page uses Stet's look, icons, toasts, tooltips and shortcuts. The steering keys don't go through
widgets/shortcuts, which hears presses but not how long a key is held.
