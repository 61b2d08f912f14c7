# High Tide of Dough

Dough escapes from a bread van and rises over the causeway behind it, while you shape it into a mile-long loaf. The crossing takes about two minutes. Then the sun bakes it, and it's yours to admire until you let in three thousand gulls. They clear the road, the van drives home in the dark, and tomorrow's dough gets out too. Every loaf is kept on a shelf, to visit again.

    stet run    # serves it at http://127.0.0.1:8080, for a browser that has WebGPU

| Key | Tool | What it does |
|-|-|-|
| 1 | Knead | Press to make a dent, which slowly springs back. Drag to pull the dough into folds. |
| 2 | Twist | Hold to wind it up, or hold on a rock to wind it round that. Circle counterclockwise to go the other way. |
| 3 | Seeds | Shake on poppy seeds or sesame, which stretch into swirls. Press 3 again for the other kind. |
| 4 | Slash | A cut opens into a bubbly leaf. The blade is good for 80 cuts a day, and a stroke makes one each time it crosses the dough, or every 160 paces along it. |
| 5 | Look | Drag to look around. The wheel, two fingers, the right button and the arrow keys do so with any tool. |

With no mouse, Tab to the ring in the middle of the window. Hold Space to use the tool there, and drag it with the arrow keys.

A stroke that doubles back, as a ring or a W does, opens into an even band with round ends, so that the drawing shows. Any other opens into a leaf. While the van is out of sight during the crossing, a marker at the window's edge points to it. If you've moved the camera when the baking ends, it stays until you choose "Back to the tour", or the next morning comes.

## The seeds

- **Choosing.** While Seeds is the tool, "Poppy" and "Sesame" show above the tools, with the chosen one marked. While they show, each press of 3 switches once, however long it's held. The page opens on Poppy, and a choice lasts through other tools and later mornings.
- **A seed stays the kind that it was shaken as,** and a shake keeps the kind that it began with.
- **No seed makes way for another.** Both kinds come from one jar, at 600 seeds a second, and it lasts the whole crossing. Where they overlap, the later seed lies on top.
- **Sesame** is a flat ivory teardrop, about twice as long as a poppy seed, and toasts to a pale gold as the sun reaches it. Otherwise it behaves as poppy does.
- A loaf that was kept before there was sesame has only poppy seeds.

## The shelf

- **Keeping.** When the van arrives, the loaf goes on a shelf in this browser, once. All of its tabs share the shelf. A loaf comes back just as it was baked, and the page removes one only when you throw it away.
- **Opening.** If the newest loaf has never had the gulls let in, and can be read, the page opens on it. Otherwise it's a new morning.
- **A browser that's full,** or refuses, loses nothing that it has. Until the gulls are let in, the page says that this loaf isn't kept, and offers "Try again".
- **"Shelf"** lists the loaves, newest first, by the time of their arrival in this device's time zone. "Throw away" asks first. Today's loaf then stays on the causeway, and isn't kept again. A loaf that can't be read says so, and can be thrown away.
- **Visiting.** Choose a loaf to see it on the causeway, where no tool or gull can reach it. "Back to today" or Escape leaves the shelf or the visit. While either is open, today stands still, once any tool has been let go.
- **"Save picture",** while admiring or visiting, downloads a PNG of the whole loaf that's 2,400 pixels wide, and is named for the arrival.

**A loaf takes about 2.5 MB.** One that was kneaded from end to end, with 80 cuts and the whole jar of seeds, took 4.3 MB. The shelf is in the browser's IndexedDB, so it goes if you clear the site's data or close a private window. A browser may also clear it unasked, when the disk is nearly full or, in Safari, after a week with no visit. The page doesn't ask to be spared that, since some browsers would put the question to you.

## Its rules

**Proved,** of the day's bookkeeping in whole numbers (day.stet):
- There's always exactly a mile of dough, whether it's in the van, raw, baked or eaten.
- The van stays the same short way ahead of all that it has spilled, and turns for home only when all of that is eaten.
- Nothing bakes until the van has arrived. Nothing is eaten until all is baked and the gulls are let in, and waiting never lets them in.
- Every other part of the day moves on as time passes.

**Proved,** of the world, for every step and input (world.stet, dough.stet and seeds.stet):
- The van's door, where the loaf is cut off, is where the day says that it is. Until it turns for home, the van that's given to the picture is between 6.3 and 6.4 paces further east, which is half its length. No hand slows it down, and nothing but the button lets in the gulls. That the dough is drawn right up to the door is only tested.
- From the van's arrival until the next morning, nothing changes the loaf's shape, cuts or seeds. Browning and bites are only drawn over it. That it comes back the same after the GPU is lost is only tested.
- During the crossing, a step never changes the number of cuts. A blade's line never goes without being tried on the dough, whether it's lifted, replaced or overtaken by the van's arrival, and all that it can do is add cuts. That it cuts all of the dough under it, however long the stroke, is only tested.
- The jar counts out 600 seeds for each second that it's held, and lasts the whole crossing. That count never falls during the day. That each of them lands is only tested.
- A hand keeps the kind of seed that it was pressed with, and no other kind is asked of the jar. A shake's seeds are given the next free places in it, whatever their kind. That a press carries the kind that's marked is only tested.
- Each morning's dough has no cuts or dents, and a full jar.

**Proved,** of the shelf (app.stet, shelf.stet, parcel.stet, world.stet and camera.stet):
- A loaf that's turned into bytes and back has the very same shape, cuts and seeds, each of the same kind. Copying it off the GPU and back, compressing it and storing it are only tested.
- The page removes a loaf only after a yes to its question. Keeping one loaf, removing one and letting in the gulls never write over or remove one with another id. That ids differ is left to a random UUID.
- Storing a loaf only counts as a success if the browser has said that it's on disk. That each loaf is stored just once, the notice if it isn't, and which loaf the page opens on are only tested.
- In a frame where today stands still, the van doesn't move, nothing bakes or is eaten, and a blade that's held is tried on the dough. Once the last input from before has been heard, such a frame leaves the dough and the camera as they were. A frame of a visit changes only that visit's camera and clock, whatever is pressed. That the page plays the right kind of frame, and keeps a visit's inputs from today, is only tested.
- The step in which the baking ends doesn't move a camera that you've placed. That it then stays is only tested.

**Proved of the source,** but not promised of a browser's GPU (seeds.stet): the loop that moves the seeds never unsticks one or changes its kind. The loop that adds some gives them the kind that was asked for, and leaves the earlier ones as they were.

**Checked on every step** (cut.stet): a cut is at least 2.5 paces long, and 0.4 wide everywhere but at its tips. It's proved that no cut escapes this check, and one that would fail it keeps its last shape. That a squashed cut is stretched out again, and so goes on moving with the dough, is only tested, and so is there being dough under it.

**Only tested,** since the motion is in floating point:
- Rough handling doesn't tear more than a sliver off the dough, shed a seed or push anything past the van's door.
- Neither the dough, its gluten, a cut's line nor a seed passes through a rock. Dough and seeds can slip under its overhang, and a wide leaf can open around it.
- A seed stays on the bit of dough that it fell on, unless a cut parts them. A cut stays on the dough as it grows, is wound into a wisp or is pulled round a rock.
- Sesame sticks and moves just as poppy does, and the later seed is drawn on top. Seeds that were stored before there was sesame come back as poppy.
- A dent springs back, and a long pull stays.
- A ring keeps its hole and a W its notches, and a slash that's shaky, bowed or hooked still opens into a wide leaf.
- The marker is on the window's edge, and points to the van.
- In the 7 and 17 ms steps of a real screen, the dough rises and twists as it does in longer ones, a dent springs back, and flicks at a rock or the van break none of the rules above. These tests run the GPU's loops on the CPU. The page's own take steps of 250 ms or more.
- A pinch whose fingers land within 150 ms of each other uses no tool, and the keys can use any.
- The sun reaches all of the loaf, gulls land only on bread, and they leave none.
- The picture follows the rules. app.tests plays a whole day on a software GPU, and looks for the van, the dough, a dent, seeds, a leaf, posts, a rock, the village, the crust and the gulls. On another day it makes a fold, a leaf and a patch of each kind of seed, and sees them baked in place, eaten, missing from the next morning's dough, and whole again on a visit.
- toolbar.tests and sesame.tests choose seeds by key, by touch and on a phone, and look for sesame on raw dough and on the sea. Its teardrop shape was only checked by eye.
- keeper.tests, shelf.tests and portrait.tests try reloads, a full browser, two tabs, a damaged loaf, a shelf of 300, a phone and the keyboard, and read back a saved picture.

The dough is held together by strands: the gluten down its middle, and a hem just inside each edge. They have two limits. A sliver from outside a hem, most likely from under a rock, can still come away, and its seeds may hop to dough nearby. And a cut has only 200 knots, so one that's kneaded hard for long enough can cut a corner over the sea, where it doesn't show.

If the browser takes the GPU away, the day goes on from a copy in memory. One is made when the van arrives, so a finished loaf is safe. Before that, one is made every ten seconds, or as soon after as the dough is let go, and what was done since is lost. Each takes a few frames. A reload loses a crossing that's under way.

It hasn't been run on a real GPU, so its frame rate there is unknown. Packing a loaf on arrival, or unpacking one for a visit, holds up the page for a moment: turning one into bytes or back took 100 to 150 ms here.

## The code

It's all in site/src, and world.stet is the place to start.

- **Motion.** Yeast, fingers and cuts each add a *stir* to one smooth *flow* (flow.stet). The dough's body (sheet.stet), its seeds and its cuts all ride that same flow, and so stay together. rocks.stet keeps them out of the rocks, and dough.stet puts them in order.
- **Drawing.** picture.stet lists the passes. crust.stet works out the dough's height at each pixel, skin.stet colors it and lighting.stet lights it. There are no images or models.
- **The shelf.** shelf.stet stores loaves, as parcel.stet lays them out, and keeper.stet looks after today's. outing.stet says where the person is, and portrait.stet draws a whole loaf. The types that are stored are recorded in saved/, so run `stet accept` after changing one.
- **The page** is app.stet, controls.stet, toolbar.stet, headline.stet, marker.stet and shelf_list.stet. inbox.stet turns pointers and keys into the world's inputs. The page uses Stet's look, icons, tooltips, shortcuts, dialog and extra/gestures. It doesn't use extra/zoomable, which would scale the finished canvas and take the drags that the tools need. Nor does it use a toast for the notice, since that could be dismissed while the loaf is still unkept, or extra/data_table for the shelf, which has no columns to sort or filter. The choice of seeds is two buttons like the tools', since a radio group would take the camera's arrow keys.

To check it, run `stet prove` and `stet test`. The tests take about half an hour, as the page's draw in software.
