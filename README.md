# High Tide of Dough

Dough escapes from a bread van and rises over the causeway behind it, while you shape it into a mile-long loaf. The crossing takes about two minutes. Then the sun bakes it, and it's yours to admire until you let in three thousand gulls. They clear the road, the van drives home in the dark, and tomorrow's dough gets out too. Every loaf is kept on a shelf, to visit again.

    stet run    # serves it at http://127.0.0.1:8080, for a browser that has WebGPU

| Key | Tool | What it does |
|-|-|-|
| 1 | Knead | Press to make a dent, which slowly springs back. Drag to pull the dough into folds. |
| 2 | Twist | Hold to wind it up, or hold on a rock to wind it round that. Circle counterclockwise to go the other way. |
| 3 | Seeds | Shake on poppy seeds or sesame, which stretch into swirls. Press 3 again for the other kind. |
| 4 | Slash | A cut opens into a bubbly leaf. The blade is good for 80 cuts a day, and a stroke makes one each time it crosses four paces of dough or more, or every 160 paces along it. A narrower crossing may make none. |
| 5 | Look | Drag to look around. The wheel, two fingers, the right button and the arrow keys do so with any tool. |

A press uses no tool if it begins within half a second of the click or tap that closed the shelf, left a visit or chose "Back to the van", so a double click can't spoil the loaf.

With no mouse, Tab to the ring in the middle of the window. Hold Space to use the tool there, and drag it with the arrow keys.

The van is about twelve paces long. A cut stops at most two paces short of each edge, and is unbroken while the stroke stays two paces inside. A stroke that doubles back, as a ring or a W does, opens into an even band with round ends, so that the drawing shows. Any other opens into a leaf. While the van is out of sight during the crossing, a marker at the window's edge points to it. If you've moved the camera when the baking ends, it stays until you choose "Back to the tour", or the next morning comes.

## The seeds

- **Choosing.** While Seeds is the tool, "Poppy" and "Sesame" show above the tools, with the chosen one marked. While they show, each press of 3 switches once, however long it's held. The page opens on Poppy, and a choice lasts through other tools and later mornings.
- **A seed stays the kind that it was shaken as,** and a shake keeps the kind that it began with.
- **No seed makes way for another.** Both kinds come from one jar, at 600 seeds a second, and it lasts the whole crossing. Where they overlap, the later seed lies on top.
- **Sesame** is a flat ivory teardrop, about twice as long as a poppy seed, and toasts to a pale gold as the sun reaches it. Otherwise it behaves as poppy does.
- A loaf that was kept before there was sesame has only poppy seeds.

## The shelf

- **Keeping.** When the van arrives, the loaf goes on a shelf in this browser, once. All of its tabs share the shelf. A loaf comes back just as it was baked, and the page removes one only when you throw it away.
- **Opening.** If the newest loaf has never had the gulls let in, and can be read, the page opens on it. Otherwise it's a new morning.
- **A browser that's full,** or refuses, loses nothing that it has. Until the gulls are let in, the page says that this loaf isn't kept, and offers "Try again". "Let in the gulls" doesn't ask first, even of a loaf that isn't kept.
- **Leaving.** From the van's arrival until the loaf is on the shelf, the browser asks before the page is reloaded, closed or left, even from the shelf or a visit. If the loaf is refused, that lasts until "Try again" keeps it or the gulls are let in. It asks at no other time. A browser may leave the question out, as a phone often does, and as most do if you've never touched the page.
- **"Shelf"** lists the loaves, newest first, by the time of their arrival in this device's time zone. "Throw away" asks first. Today's loaf then stays on the causeway, and isn't kept again. A loaf that can't be read says so, and can be thrown away. An older version of the page may say that of a sound loaf that a newer one kept.
- **Visiting.** Choose a loaf to see it on the causeway, where no tool or gull can reach it. "Back to today" or Escape leaves the shelf or the visit. While either is open, today stands still, once any tool has been let go.
- **"Save picture",** while admiring or visiting, downloads a PNG of the whole loaf that's 2,400 pixels wide, and is named for the arrival.

**A loaf takes about 2.5 MB.** One that was kneaded from end to end, with 80 cuts and the whole jar of seeds, took 4.3 MB. The shelf is in the browser's IndexedDB, so it goes if you clear the site's data or close a private window. A browser may also clear it unasked, when the disk is nearly full or, in Safari, after a week with no visit. The page doesn't ask to be spared that, since some browsers would put the question to you.

## Its rules

The proofs cover one piece at a time: a *step* of time, one press or move, or one job at the shelf. **That the page puts the pieces together rightly is only tested.** That includes passing on the time and just what you did, with the tool and the seeds that are marked, keeping a tool in hand until you let go, and keeping a visit apart from today.

**Proved of the day** (day.stet):
- There's always exactly a mile of dough, whether it's in the van, raw, baked or eaten.
- The van stays the same short way ahead of all that it has spilled, and turns for home only when all of that is eaten.
- Nothing bakes or is eaten until the van has arrived. The gulls can't be let in until all is baked, and a baked loaf waits for them for ever. That the arrival leads to baking, and not straight to an empty road, is only tested.
- Every other part of the day moves on as time passes.

**Proved of the van and the dough** (world.stet, dough.stet and seeds.stet):
- The loaf ends at the van's back door, until the van turns for home. That it's drawn right up to the door is only tested.
- Each step moves the van at the same speed, whatever tool is held. Neither a tool nor a step lets in the gulls.
- From the van's arrival until the next morning, no step or tool changes the loaf's shape, cuts or seeds. That it comes back the same after the GPU is lost is only tested.
- Rising, kneading and twisting never change the number of cuts, and a slash can only add cuts.
- A slash is never dropped without an attempt to cut, even if another press or the van's arrival interrupts it. That it then cuts the dough under your stroke is only tested.
- The jar counts out 600 seeds for each second that it's held, and lasts the whole crossing. That each of them lands is only tested.
- A shake keeps the kind of seed that it began with, and doesn't reuse an earlier seed's place.
- After the gulls, the next morning's dough has no cuts or dents, and a full jar.
- A world that's put back from the copy of a finished loaf is at the latest moment of that day. If the morning has come, the van is setting out, with no cuts, dents or seeds. That the page tells it the latest moment after a lost GPU is only tested.

**Proved of the seeds' code,** though a browser's GPU isn't promised to follow it (seeds.stet): moving a seed never unsticks it or changes its kind. New seeds are of the kind that's being shaken, and leave the earlier ones as they were. That nothing else changes a seed during the crossing is only tested.

**Proved of the shelf** (app.stet, shelf.stet, parcel.stet and world.stet):
- A loaf that's turned into bytes and back has the very same shape, cuts and seeds, each of the same kind. Copying it off the GPU and back, compressing it and storing those bytes are only tested.
- The page removes a loaf only after you've said yes. That it's the loaf that you were asked about is only tested.
- Keeping a loaf, removing one and letting in the gulls never write over or remove another, so long as their random ids differ.
- Storing a loaf only counts as a success once the browser says that it's on disk. That each is stored just once, the notice if it isn't, and which loaf the page opens on are only tested.
- While today stands still, the van doesn't move, and nothing bakes or is eaten. A slash that you were drawing is finished first. After that and anything else that you did before leaving, the dough and the camera stay as they are.
- A visit changes only its own camera and clock, whatever is pressed.

**Proved of the camera** (camera.stet and world.stet): once you've moved it, and until you send it back, no step moves it during the same part of the day, and nor does the end of the baking. That it then stays through the gulls is only tested. A world that's put back from a copy shows just what the camera that it's given did. That the page gives it the latest camera after a lost GPU is only tested.

**Checked on every step** (cut.stet): a cut is at least 2.5 paces long, and 0.4 wide everywhere but at its tips. It's proved that no cut escapes this check, and one that would fail it keeps its last shape. That a squashed cut is stretched out again, and so goes on moving with the dough, is only tested, and so is there being dough under it.

**Only tested,** since the motion is in floating point:
- Rough handling doesn't tear more than a sliver off the dough, shed a seed or push anything past the van's door.
- A stroke cuts wherever it crosses four paces of dough, on a fold, a coil or along the edge, and never cuts the sea. Such cuts open, and tear nothing off.
- Neither the dough, its gluten, a cut's line nor a seed passes through a rock. Dough and seeds can slip under its overhang, and a wide leaf can open around it.
- A seed stays on the bit of dough that it fell on, unless a cut parts them. A cut stays on the dough as it grows, is wound into a wisp or is pulled round a rock.
- Sesame sticks and moves just as poppy does, and the later seed is drawn on top. Seeds that were stored before there was sesame come back as poppy.
- A dent springs back, and a long pull stays.
- A ring keeps its hole and a W its notches, and a slash that's shaky, bowed or hooked still opens into a wide leaf.
- The marker is on the window's edge, and points to the van.
- In the 7 and 17 ms steps of a real screen, the dough rises and twists as it does in longer ones, a dent springs back, and flicks at a rock or the van break none of the rules above. These tests run the GPU's loops on the CPU. The page's own take steps of 250 ms or more.
- A pinch whose fingers land within 150 ms of each other uses no tool, and nor does the second half of a double click that uncovers the dough. The keys can use any.
- The sun reaches all of the loaf, gulls land only on bread, and they leave none.
- The picture follows the rules. app.tests plays a whole day on a software GPU, and looks for the van, the dough, a dent, seeds, a leaf, posts, a rock, the village, the crust and the gulls. On another day it makes a fold, a leaf and a patch of each kind of seed, and sees them baked in place, eaten, missing from the next morning's dough, and whole again on a visit.
- toolbar.tests and sesame.tests choose seeds by key, by touch and on a phone, and look for sesame on raw dough and on the sea. Its teardrop shape was only checked by eye.
- keeper.tests, shelf.tests and portrait.tests try reloads, a full browser, two tabs, a damaged loaf, a shelf of 300, a phone and the keyboard, and read back a saved picture.
- The browser is told to ask before a loaf that isn't kept is left, and at no other time. slow/mishaps.py watches that from moment to moment in Chromium, and answers "Stay".

The dough is held together by strands: the gluten down its middle, and a hem just inside each edge. They have three limits. A sliver from outside a hem, most likely from under a rock, can still come away, and its seeds may hop to dough nearby. A cut on a very thin coil, or at the very edge, can come to overhang it by a pace or so. And a cut has only 200 knots, so one that's kneaded hard for long enough can cut a corner over the sea, where it doesn't show.

If the browser takes the GPU away, the day goes on from a copy in memory. One is made when the van arrives, so a finished loaf comes back whole. Before that, one is made every ten seconds, or as soon after as the dough is let go, and what was done since is lost. Each takes a few frames. A morning that has no copy yet begins again, with fresh dough. The camera carries on from where it was, and one that you've placed keeps its place and zoom, on a visit too. A reload loses a crossing that's under way. Storing a loaf takes about a second from the arrival.

It hasn't been run on a real GPU, so its frame rate there is unknown. Packing a loaf on arrival, or unpacking one for a visit, holds up the page for a moment: turning one into bytes or back took 100 to 150 ms here.

## The code

It's all in site/src, and world.stet is the place to start.

- **Motion.** Yeast, fingers and cuts each add a *stir* to one smooth *flow* (flow.stet). The dough's body (sheet.stet), its seeds and its cuts all ride that same flow, and so stay together. rocks.stet keeps them out of the rocks, and dough.stet puts them in order.
- **Drawing.** picture.stet lists the passes. crust.stet works out the dough's height at each pixel, skin.stet colors it and lighting.stet lights it. There are no images or models.
- **The shelf.** shelf.stet stores loaves, as parcel.stet lays them out, and keeper.stet looks after today's. outing.stet says where the person is, and portrait.stet draws a whole loaf. The types that are stored are recorded in saved/, so run `stet accept` after changing one.
- **The page** is app.stet, controls.stet, toolbar.stet, headline.stet, marker.stet and shelf_list.stet. inbox.stet turns pointers and keys into the world's inputs. The page uses Stet's look, icons, tooltips, shortcuts, dialog and extra/gestures. It doesn't use extra/zoomable, which would scale the finished canvas and take the drags that the tools need. Nor does it use a toast for the notice, since that could be dismissed while the loaf is still unkept, or extra/data_table for the shelf, which has no columns to sort or filter. The choice of seeds is two buttons like the tools', since a radio group would take the camera's arrow keys.

To check it, run `stet prove` and `stet test`. The tests take about half an hour, as the page's draw in software. They leave out `stet build && slow/mishaps.py`, which holds up the storing of a loaf, or loses the GPU in a chosen frame, as a page test can't. It takes some ten minutes.
