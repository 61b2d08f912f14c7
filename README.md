# High Tide of Dough

This is a toy for a browser. Dough escapes from a bread van and rises over the causeway behind it, while you shape it into a mile-long loaf. The sun bakes the loaf, a shelf keeps it, and three thousand gulls clear the road for tomorrow.

## Make a first loaf

Run this in the project's folder, and open http://127.0.0.1:8080 in a browser that has WebGPU.

    stet run

1. The van reaches the island in about two minutes. Drag the dough out to sea to pull it into a fold.
2. Press 3, and drag slowly along the dough to leave a trail of poppy seeds. Press 2, and hold on the trail to twist it into a swirl.
3. Press 4, and draw a short stroke across the dough just behind the van. The cut slowly opens into a leaf.
4. Wait until the sun has baked the loaf, and the headline says "A mile of bread, and no hurry."
5. Choose "Save picture" to download the whole loaf, under a name such as loaf-2027-01-08-0930.png.
6. Choose "Let in the gulls". They eat the loaf, the van drives home in the dark, and tomorrow's dough gets out too. Your loaf is still under "Shelf".

## The rules

The rules that are proved have [a section of their own](#what-is-proved), and aren't repeated in full here.

### Tools

| Key | Tool | What it does |
|-|-|-|
| 1 | Knead | Press to make a dent, which slowly springs back. Drag to pull the dough into folds, which stay. |
| 2 | Twist | Hold to wind it up, or hold on a rock to wind it round that. Circle counterclockwise to go the other way. |
| 3 | Seeds | Shake on poppy seeds or sesame, which stretch into swirls. |
| 4 | Slash | Draw a cut, which opens as the dough rises. |
| 5 | Look | Drag to look around. The wheel, two fingers, the right button and the arrow keys do so with any tool. |

With no mouse, Tab to the ring in the middle of the window. Hold Space to use any tool there, and drag it with the arrow keys.

A pinch uses no tool if its fingers land within 150 ms of each other. Nor does a press that begins within half a second of the click or tap that closed the shelf, left a visit or chose "Back to the van", so a double click can't spoil the loaf.

### Seeds

- While Seeds is the tool, "Poppy" and "Sesame" show above the tools, with the chosen one marked. While they show, each press of 3 switches once, however long it's held. The page opens on Poppy, and a choice lasts through other tools and later mornings.
- Both kinds come from one jar, which never runs out, and no seed makes way for another. The later seed lies on top.
- Sesame is a flat ivory teardrop, about twice as long as a poppy seed, and toasts to a pale gold as the sun reaches it. Otherwise it behaves as poppy does.
- A seed keeps its kind, and stays on the bit of dough that it fell on unless a cut parts them.

### The blade

Lengths are in paces, and the van is about twelve paces long.

- The blade is good for 80 cuts a day.
- A stroke makes a cut each time it crosses four paces of dough or more, even on a fold, on a coil or along the edge. A narrower crossing may make none, and the sea is never cut.
- A cut stops at most two paces short of each edge. It's unbroken while the stroke stays two paces inside, except that a new cut begins every 160 paces.
- A stroke that doubles back opens into an even band with round ends, so that a ring keeps its hole and a W its notches. Any other opens into a wide, bubbly leaf, even if it's shaky, bowed or hooked.
- A cut stays on the dough as it grows, is wound into a wisp or is pulled round a rock.

### The dough

Rough handling doesn't tear the dough, shed a seed or push anything past the van's door. Neither the dough, its gluten, a cut's line nor a seed passes through a rock, though dough and seeds can slip under its overhang, and a wide leaf can open around it.

The dough is held together by the gluten down its middle and a hem just inside each edge, and that has three limits:

- A sliver from outside a hem, most likely from under a rock, can come away, and its seeds may hop to dough nearby.
- A cut on a very thin coil, or at the very edge, can come to overhang it by a pace or so.
- A cut has only 200 knots, so one that's kneaded hard for long enough can cut a corner over the sea, where it doesn't show.

### The camera

If you've moved the camera when the baking ends, it stays until you choose "Back to the tour", or the next morning comes. While the van is out of sight during the crossing, a marker at the window's edge points to it.

### The shelf

- **Keeping.** When the van arrives, the loaf goes on a shelf in this browser, once, which takes about a second. All of the browser's tabs share the shelf. A loaf comes back just as it was baked, so one from before there was sesame has only poppy seeds.
- **Opening.** If the newest loaf has never had the gulls let in, and can be read, the page opens on it. Otherwise it's a new morning, so a reload loses a crossing that's under way.
- **A browser that's full,** or refuses, loses nothing that it has. Until the gulls are let in, the page says that this loaf isn't kept, and offers "Try again". "Let in the gulls" doesn't ask first, even of a loaf that isn't kept.
- **Leaving.** From the van's arrival until the loaf is on the shelf, the browser asks before the page is reloaded, closed or left, even from the shelf or a visit. If the loaf is refused, that lasts until "Try again" keeps it or the gulls are let in. It asks at no other time. A browser may leave the question out, as a phone often does, and as most do if you've never touched the page.
- **The list.** "Shelf" lists the loaves, newest first, by the time of their arrival in this device's time zone. Only "Throw away" removes one, and it asks first. Today's loaf then stays on the causeway, and isn't kept again. A loaf that can't be read says so, and can be thrown away. An older version of the page may say that of a sound loaf that a newer one kept.
- **Visiting.** Choose a loaf to see it on the causeway, where no tool or gull can reach it. "Back to today" or Escape leaves the shelf or the visit. While either is open, today stands still, once any tool has been let go.
- **Pictures.** While admiring or visiting, "Save picture" downloads a PNG of the whole loaf that's 2,400 pixels wide, and is named for the arrival.
- **Space.** A loaf takes about 2.5 MB. One that was kneaded from end to end, with 80 cuts and the whole jar of seeds, took 4.3 MB. Packing or unpacking one holds up the page for a moment, which was 100 to 150 ms here.
- **Clearing.** The shelf is in IndexedDB, so it goes if you clear the site's data or close a private window. A browser may also clear it unasked, when the disk is nearly full or, in Safari, after a week with no visit. The page doesn't ask to be spared that, since some browsers would put the question to you.

### A lost GPU

If the browser takes the GPU away, the day goes on from a copy in memory, which takes a few frames to make. One is made when the van arrives, so a finished loaf comes back whole. Before that, one is made every ten seconds, or as soon after as the dough is let go, and what was done since is lost. A morning that has no copy yet begins again, with fresh dough. The camera carries on from where it was, and one that you've placed keeps its place and zoom, on a visit too.

## What is proved

Each proof covers one piece: a *step* of time, one press or move, or one job at the shelf.

**The day** (day.stet)
- There's always exactly a mile of dough, whether it's in the van, raw, baked or eaten.
- The van stays the same short way ahead of all that it has spilled, and turns for home only when all of that is eaten.
- Nothing bakes or is eaten until the van has arrived. The gulls can't be let in until all is baked, and a baked loaf waits for them for ever. Every other part of the day moves on as time passes.

**The van and the dough** (world.stet, dough.stet and seeds.stet)
- The dough ends at the van's back door, until the van turns for home.
- Each step moves the van at the same speed, whatever tool is held. Neither a tool nor a step lets in the gulls.
- From the van's arrival until the next morning, no step or tool changes the loaf's shape, cuts or seeds. The morning's dough then has no cuts or dents, and a full jar.
- Rising, kneading and twisting never change the number of cuts, and a slash can only add cuts.
- A slash is never dropped without an attempt to cut, even if another press or the van's arrival interrupts it.
- The jar counts out 600 seeds for each second that it's held, and lasts the whole crossing. A shake keeps the kind of seed that it began with, and doesn't reuse an earlier seed's place.
- A world that's put back from the copy of a finished loaf is at the moment that it's given. If the morning has come, the van is setting out, with no cuts, dents or seeds.

**The shelf** (app.stet, loaf.stet, parcel.stet, shelf.stet and world.stet)
- Every loaf reaches the island. One that's turned into bytes and back has the very same shape, cuts and seeds, each of the same kind.
- The page removes a loaf only after you've said yes.
- Keeping a loaf, removing one and letting in the gulls never write over or remove another, so long as their random ids differ.
- Storing a loaf only counts as a success once the browser says that it's on disk.
- While today stands still, the van doesn't move, and nothing bakes or is eaten. A slash that you were drawing is finished first. After that and anything else that you did before leaving, the dough and the camera stay as they are.
- A visit changes only its own camera and clock, whatever is pressed.

**The camera** (camera.stet and world.stet)
- Once you've moved it, and until you send it back, no step moves it during the same part of the day, and nor does the end of the baking.
- A world that's put back from a copy, or made to show a loaf, shows just what the camera that it's given did.

**Two proofs promise less.**
- Moving a seed never unsticks it or changes its kind. New seeds are of the kind that's being shaken, and leave the earlier ones as they were. This is proved of the code in seeds.stet, but a browser's GPU isn't promised to follow it.
- A cut is at least 2.5 paces long, and 0.4 wide everywhere but at its tips. cut.stet checks this on every step, and a cut that would fail keeps its last shape. What's proved is that no cut escapes the check.

## What is only tested

Every rule that isn't listed as proved is only tested. That includes all of the motion, which is in floating point, and all that's drawn. These gaps lie closest to the proofs:

- **The page puts the pieces together rightly.** It passes on the time and just what you did, with the tool and the seeds that are marked. It keeps a tool in hand until you let go, and a visit apart from today.
- **The day.** The arrival leads to baking, and not straight to an empty road. The dough is drawn right up to the van's door. The sun reaches all of the loaf, and the gulls land only on bread and leave none.
- **Cuts.** A slash cuts the dough under your stroke, and the cut opens and tears nothing off. A squashed cut is stretched out again, goes on moving with the dough, and has dough under it.
- **Seeds.** Each seed that's counted out lands, and nothing but its motion changes it during the crossing.
- **The shelf.** A loaf survives being copied off the GPU and back, compressed and stored. The one that's removed is the one that you were asked about.
- **The camera and a lost GPU.** A placed camera stays through the gulls. After a lost GPU the loaf comes back the same, and the page gives the world the latest moment and camera.

The motion's tests run on the CPU, where rising, twisting, dents and flicks are also tried in a real screen's steps of 7 and 17 ms. The page's tests take steps of 250 ms or more on a software GPU. They play whole days, read back the pixels, and try reloads, a full browser, two tabs, a damaged loaf, a shelf of 300, a phone and the keyboard.

Sesame's teardrop shape was only checked by eye. The page hasn't been run on a real GPU, so its frame rate there is unknown.

## The code

It's all in site/src. Start with world.stet, which has everything that changes, and then `task play` in app.stet, which is one frame.

- **Motion.** Yeast, fingers and cuts each add a *stir* to one smooth *flow* (flow.stet). The dough's body (sheet.stet), its seeds and its cuts all ride that flow, and so stay together. rocks.stet keeps them out of the rocks, and dough.stet puts them in order. blade.stet turns a stroke into cuts, and cut.stet opens them.
- **Drawing.** picture.stet lists the passes. crust.stet works out the dough's height at each pixel, skin.stet colors it and lighting.stet lights it. There are no images or models.
- **The shelf.** A `Dough` is on the GPU, a `SavedDough` is a copy of one, and a `Loaf` (loaf.stet) is a finished copy with a label. keeper.stet lists the stages of today's loaf, and shelf.stet stores loaves as parcel.stet lays them out. outing.stet says where the person is, and portrait.stet draws a whole loaf. The stored types are recorded in saved/, so run `stet accept` after changing one.
- **The page.** Its views are in app.stet, toolbar.stet, headline.stet, marker.stet and shelf_list.stet. tools.stet holds the choice of tool. controls.stet passes pointers and keys to inbox.stet, which turns them into the world's inputs.
- **Tests.** Each subject's tests are in the .tests file of its name, and app.tests plays whole days. Shared helpers are in helpers/, apart from `short_world`, which needs world.tests's right to build a world.

The page uses Stet's look, icons, tooltips, shortcuts, dialog and extra/gestures. It doesn't use extra/zoomable, which would scale the finished canvas and take the drags that the tools need. Nor does it use a toast for the notice, which could be dismissed while the loaf is still unkept, or extra/data_table for the shelf, which has no columns to sort or filter. The choice of seeds is two buttons, since a radio group would take the camera's arrow keys.

To check a change, run these:

    stet prove
    stet test                        # about half an hour, as the page draws in software
    stet build && slow/mishaps.py    # about a quarter of an hour

The last does what a page test can't: it holds up the storing of a loaf, loses the GPU in a chosen frame, and answers "Stay" when the browser asks.
