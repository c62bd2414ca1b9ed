# Back to the Tent

Memorize a campsite in one sweep of a flashlight, then walk home in the dark without tripping on any
ropes. It's a web page that draws on a 2D canvas, written in Stet. Stet's pages are experimental, and
this one has been tried only in Chromium.

    stet run --watch    # serves it at http://127.0.0.1:8080, and needs Node 22.15 or later
    stet test           # the page tests need Chromium
    stet prove

## How to play

1. Choose a night and switch on the flashlight (F). It sweeps the field once, and dies. To get
   going sooner, press F again or "I've seen enough", and you can walk within a second. That costs
   nothing and earns nothing.
2. Walk to the yellow tent with the arrow keys or WASD, or press and hold where you want to go. You
   see only your feet. Touching any side of your own tent gets you into bed.
3. Press Space, or the big button, where you expect a rope. A high step covers your next four
   strides of 30 cm, and you get only a few. M turns the sound off.
4. Before sunrise, mark where you remember the first rope or tent on each of three lines. Press or
   drag on the field, or use Left and Right (or A and D), which begin 4 m out and move 10 cm. Enter
   confirms a mark for good, and Escape skips to the morning.

The morning replays your footprints, with each trip, near miss and needless high step, and says
whether things crept closer in your memory. You get a star for getting home, a second for waking
nobody, and a third for wasting no high step. The seven nights get harder, and every try is a new
field. "Dare a friend" copies a link to the one that you just walked.

## How your memory is measured

The lines run from your starting spot to the grass's north-east corner, due east to the hedge, and
to the south-east corner. The *truth* is how far a line runs before it first touches a rope or any
tent's wall, or else its whole length. An answer's *error* is the truth less your mark's distance, to
the nearest centimeter. It's spot on up to 20 cm either way, and otherwise closer or further.

The *lean* is the average error, and the *miss* is the average size of the errors. Things crept
closer or slipped away if the lean is over 20 cm. Otherwise they wandered both ways if the miss is
40 cm or more, and else stayed put. The report gives them as "You were 101 cm off on average, and
leaned 1 cm closer", and a lean of 0 as "leaned neither way". Only confirmed answers count, and none
changes your stars. "Show what I remembered" puts them on the map.

## What the brief left open

- Once you've seen enough, the beam hurries through the rest of its sweep, in 0.8 s at most, and goes
  out with no flicker. It can't just go out, since a rope that it hadn't shown could then trip you.
- For the same reason, no frame swings the beam past anything without lighting it. So on a device
  that draws under 12 frames a second, the wait can be over a second. It's then 11 frames at most.
- F and "I've seen enough" count only while the beam is sweeping or flickering, and only once. An F
  that's held from before then doesn't count. The button goes when the light does, and no other takes
  its place.
- Each rope belongs to a tent, and tripping on it wakes whoever sleeps there, even if they've been
  woken before. You stumble over the rope and go on. One stride over two ropes is two trips.
- A foot that lands exactly on a rope counts as being on one fixed side of it. So stepping on and back
  off is two trips from one side and none from the other, and going on over is always one.
- Tents and the hedge stop you, but trip and wake nobody. If you're lost, you can sleep on the grass.
- A press in the middle of a high step costs nothing. A high step that clears no rope is *needless*.
- A *near miss* is an ordinary stride within 30 cm of a rope that you then leave, or end the night
  beside, without crossing.
- A high step's tag compares its middle with the nearest rope that you crossed within 2 m of walking,
  and says how *early* or *late* it was. That has no part in the report on your memory.
- Stars, the errors of your last 50 answers and the sound setting are kept in the browser. Stars are
  saved by the stride that reaches bed, and answers at sunrise. The guesses that earlier versions
  saved are dropped.
- The line about your habit appears once three answers are kept, if some are from an earlier night.
- Space, F, and a key or a finger that was already down when a question came up do nothing in it.
- Enter confirms wherever the focus is, unless you've tabbed to "Skip to morning", which it then
  presses. While the sound button's tooltip is showing, the first Escape only closes that.
- The lean and the miss are rounded before the headline is chosen, and a half goes away from zero.
  The gauge runs 2 m each way, and a larger error's dot sits at its end.
- A trip that's under 55 cm from an earlier trip's burst shares it, and the burst says how many they
  are. The clean route's high steps are numbered.
- A friend's field earns stars like any other, and opening its link again gives the same field.
- With two fingers on the field, the later one steers. Opposite keys cancel while they're both down.
- The smallest screens that it's laid out for are 320 by 480 upright, and 480 by 300 sideways.

## The rules, and how they're kept

**Ropes never move after the light goes out.** It's proved that the field being walked is the one
that was verified, and that from the switch until the morning no handler changes it or starts
another night. A night's strides, trips and high steps only ever grow, the light never comes back
on, and nobody walks until the sweep is over. It's also proved that this is the only field that the
scenery's painter is given. That its ropes land on the right pixels is only tested.

**Each unguarded crossing is exactly one trip.** It's proved that a walk has one trip for each rope
that each ordinary stride crosses, and no others. Its strides join up, none is over 31 cm, and one
is high only if it's among the four of a high step from the allowance. A crossing is proved to be
what it sounds like: the stride has a point in common with the rope, any stride that passes through
a rope is one, and a straight path has the same crossings wherever a foot lands along it. The
morning's review is proved to have the same trips. The count on the page is only tested.

**Each stumble wakes somebody.** It's proved that each trip is a stumble, and gives one cue for the
tent that its rope holds down. That tent is in the field, its sleeper is the one who speaks, and the
morning's story names them. No other cue wakes anybody. That the page passes the cues on and shows
the speech and the faces, and that the story names nobody else, are only tested.

**Every campsite has a verified route within the allowed high steps.** This is checked each time a
campsite is made: a search proposes a route, and that's walked by the player's own rules. It's
proved that no campsite can exist unless such a walk got home without a trip, in strides that the
arrow keys make, and that the player is allowed at least as many high steps. It's proved that home
is within 22 cm of the walls of the camper's own tent, and that only the hedge and other tents block
a stride. For a tent that's on the grass and up to 2 m long, it's proved that you feel it between
18 and 27 cm from where its walls are drawn. That every seed yields a campsite, that its tents are on
the grass and no longer than that, and that pressing keys follows its route, are tested on generated
seeds.

**Nothing invisible during the preview can trip the player.** Only the field's ropes can trip
anyone. A campsite is checked as it's made, and it's proved that none has a rope that's outside the
16 m by 12.8 m picture or behind the camper. It's proved that the sweep passes every direction in
front of the camper, and that each one is between the beam's two edges in the frame that passes it,
however slow the frames are, and even if you've seen enough. Every rope is proved to be painted,
after the tents and the hedge. Turning the edges into angles is a tested claim. That the page paints
each frame, and that the ropes then show brightly, is tested by following the pixels through one
sweep for each of the seven nights, and through a hurried one at three frame rates. That no rope
lies under the camper's feet is checked by the generator, and only tested. It's also only tested
that the whole field is on the screen, with no notice or tooltip over it.

**Once you've seen enough, you can walk within a second.** It's proved that the dark comes within a
second's worth of frames, if none of them is over 88 ms. With slower ones the rule above comes
first. Whatever the frames, it's proved to come no later than it would have. That F and the button
say so, that the page counts its frames in real time, and that the button is in view, are only
tested. So is the timing of a night with no press.

**Saying so never changes the field, your high steps or what a walk earns.** It's proved that a
press changes nothing but a note that you've seen enough, and only while the light is on. It's proved
that no stride is taken and no high step is spent before the dark, and that stars are read from the
walk alone. That the same keys then make the same walk and the same report is only tested.

**In the dark you see only your feet.** It's proved that the scenery, the tents and the ropes are
never painted between the light going out and the morning, whatever the camper is doing, and that
each such frame is blacked out before the feet or a question go on. That the black is opaque, and
that no other shape gives the field away, is only tested, by reading pixels during each thing that
the camper can do on one field.

**The questions give nothing away.** It's proved that the sun comes up just when the questions are
over, and that no answer is measured or put on the map before then. A question is painted in place
of the feet, from just its line and your mark, and its line depends only on your starting spot. That
the pixels and the words beside them show nothing else is only tested.

**Each answer is measured against the first thing on its line.** It's proved, in exact fractions,
that no rope or wall has a point on a line before the place that's found, and that one is there
unless it's the line's end. It's proved that each confirmed mark is measured on its own question's
line, in the field that was shown, and is never changed. The lean and the miss are proved to be the
averages to the nearest centimeter, and answers that are all within 20 cm to count as staying put.
Turning the fraction into centimeters is tested against a slow model. Where a key or a press puts
the mark, the rounding of an error, the other headlines and what the page shows are only tested.

**Answering or skipping never changes a walk.** It's proved that nothing changes a walk, or its
trips, once it has reached bed or been given up. Recording answers is proved to keep the last 50,
and to leave the stars alone. When stars and answers are saved is only tested.

**The morning tells the truth.** It's proved that a high step is called needless just if none of its
strides crossed a rope, that stars follow the three conditions above, and that recording a night
never loses one. A high step's tag is proved to be within 2 m, and to be worked out whenever a
crossing is, given the distances walked. Those distances, choosing the nearest crossing, and near
misses are tested against a slow model. Grouping trips into bursts is proved to keep their total.
The morning's map, the rest of its wording, and that the stars you earned are the ones shown and
saved, are only tested. Nobody has listened to the sound.

**Where the proofs stop.** It's proved that a camper who's standing sets off when they're steered
and keeps no old tap, and that a stride that's due goes where it's steered. Turning keys and touches
into that direction or into a high step, and the rest of the night's timing, are only tested. The
proofs are about calls that return, so they don't rule out a panic. Those about handlers and
painting rest on Stet's experimental model of a page, and say which functions are called, not what a
pixel or a view shows. The game can be changed only by the six functions in tonight.stet. A seventh
would need the same claim as they have, and the prover wouldn't notice if that were left out.

## The code

It's all in site/src.

- rules/ has no vars or views. Start with walk.stet, campsite.stet and game.stet. The questions are
  in quiz.stet and answers.stet, and the algebra behind some proofs is in rules/lemmas/.
- paint/ draws on the canvas, and stage.stet runs the frames.
- tonight.stet has the game, and session.stet the rest of the page's state.
- app.stet has the keys and the claims about every handler, and panels/ what's beside the field.

The page uses Stet's look, icons, toasts, tooltips and shortcuts. The steering keys don't go through
widgets/shortcuts, which hears presses but not how long a key is held.
