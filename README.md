# Back to the Tent

Memorize a campsite in one sweep of a flashlight, then walk home in the dark without tripping on any
ropes. It's a web page that draws on a 2D canvas, written in Stet. Stet's pages are experimental, and
this one has been tried only in Chromium.

    stet run --watch    # serves it at http://127.0.0.1:8080, and needs Node 22.15 or later
    stet test           # the page tests need Chromium
    stet prove

## How to play

1. Choose a night and switch on the flashlight (F). It sweeps the field once, and dies.
2. Walk to the yellow tent with the arrow keys or WASD, or press and hold where you want to go. You
   see only your feet. Touching any side of your own tent gets you into bed.
3. Press Space, or the big button, where you expect a rope. A high step covers your next four
   strides of 30 cm, and you get only a few. M turns the sound off.

The morning replays your footprints, with each trip, near miss and needless high step, and draws each
rope where you thought it was. You get a star for getting home, a second for waking nobody, and a
third for wasting no high step. The seven nights get harder, and every try is a new field. "Dare a
friend" copies a link to the one that you just walked.

## What the brief left open

- Each rope belongs to a tent, and tripping on it wakes whoever sleeps there, even if they've been
  woken before. You stumble over the rope and go on. One stride over two ropes is two trips.
- Tents and the hedge stop you, but trip and wake nobody. If you're lost, you can sleep on the grass.
- A press in the middle of a high step costs nothing. A high step that clears no rope is *needless*.
- A *near miss* is an ordinary stride within 30 cm of a rope that you then leave without crossing.
- The middle of a high step is taken as where you remembered a rope. It's compared with the nearest
  rope that you crossed within 2 m of walking, and if it came first, that rope *crept closer*. This is
  a guess at what you meant, and someone who steps early to be safe will get the same reading.
- Stars, your last 50 guesses and the sound setting are kept in the browser. A friend's field earns
  stars like any other.

## The rules, and how they're kept

**Ropes never move after the light goes out.** It's proved that the field being walked is the one that
was verified, that nothing in a game changes it, and that nobody walks until the sweep is over. That
the canvas draws this field is only tested.

**Each unguarded crossing is exactly one trip.** It's proved that a walk has one trip for each rope that
each ordinary stride crosses, and no others. Its strides join up, and one is high only if a high step
from the allowance covers it. The geometry that decides whether a stride crosses a rope is proved to
agree in both directions, and is otherwise only tested, against another method and with feet that
land exactly on the rope. Who is woken, and the count on the page, are only tested.

**Every campsite has a verified route within the allowed high steps.** This is checked each time a
campsite is made: a search proposes a route, and that's walked by the player's own rules. It's proved
that no campsite can exist unless such a walk got home without a trip, and that the player is allowed
at least as many high steps. What counts as reaching home or being blocked, that every seed yields a
campsite, and that the keys can follow its route, are only tested.

**Nothing invisible during the preview can trip the player.** Only the field's ropes can trip anyone. A
campsite is checked as it's made, and refused if a rope is outside the picture or behind the camper.
It's proved that every other rope lies at bearings that the sweep passes over, and that the beam
skips none of them, however slow the frames are. That those bearings are painted brightly, and that
the dark then hides the ropes, is only tested, by reading the canvas's pixels.

It's also proved that stars follow the three conditions above, and that recording a night never loses
one. Finding needless high steps and near misses, the measure of memory, the morning's map and the
controls are only tested. Nobody has listened to the sound.

## The code

It's all in site/src.

- rules/ has no vars or views. Start with walk.stet, campsite.stet and game.stet.
- paint/ draws on the canvas, and stage.stet runs the frames.
- session.stet has the page's state, app.stet its keys, and panels/ what's beside the field.

The page uses Stet's look, icons, toasts, tooltips and shortcuts. The steering keys don't go through
widgets/shortcuts, which hears presses but not how long a key is held.
