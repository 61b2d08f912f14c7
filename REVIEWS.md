# Reviews

## 8 January 2027, of 83d5da5

I played the release build in Chromium, on a software GPU, with frames stepped by hand. I found one bug, a small one.

**Tried, and found right:**
- **Seeds:** 3 pressed, held, and pressed during a shake. Poppy over sesame, a swirl of each, and over 100 seconds of shaking. The choice by Tab, at 390 by 760 and at 760 by 390. A loaf from the build before sesame, opened in this one.
- **Tools:** long folds, 15-second twists, and slashes on both. A blade held as the shelf opens, Space let go under Shift, and a pinch that closes to a point.
- **The shelf:** a real storage quota and then "Try again", and a browser that refuses all storage. Double clicks on "Shelf", "Throw away" and "Back to today". A saved picture, and the road after the gulls.
- **A lost GPU:** while admiring, and while the shelf's picture or a download is being read back. The loaf was kept once.

I didn't try a real GPU, a real phone, another browser, two vans in two tabs, or the limits on slivers and hard-kneaded cuts that the owner has accepted.

### Bugs

1. **The blade doesn't cut across the coils of a twist.**
   - **Input:** in a window of 960 by 600, wait 15 seconds, press Left and Right so that the camera stays, and wait 25 more. Hold Twist for 15 seconds on the dough's north edge, at about (280, 215). That makes an open spiral, with coils about 4 paces (20 pixels) wide. Choose Slash, and draw six straight strokes of 190 pixels through its middle, each at another angle.
   - **Right answer:** a cut wherever a stroke crosses a coil. README.md says that "a stroke makes one each time it crosses the dough", and that it "cuts all of the dough under it". The shortest cut is 2.5 paces, which these coils have room for.
   - **What it did:** no cut at all, and no message, though each stroke crossed several coils. None showed 15 seconds later. A stroke along the outer coil did open, and so did strokes across a solid twist.

### For the owner to decide

- **Should the page warn before it's left while a loaf is being stored?** That took 0.9 seconds from the van's arrival here. I reloaded 0.2 seconds after "Here comes the sun." appeared, and the loaf was gone for good, with no notice. A GPU that's lost in the first frames after the arrival also takes the day back to the last copy of the crossing.
- **Should a double click outside the shelf reach the dough?** The first click closes the shelf. With Seeds chosen, the second left a patch on today's loaf, which can't be taken off.
- **Should a loaf from a newer build be told from a damaged one?** When I chose a sound loaf with sesame in the build before sesame, it said "This loaf can't be read." beside "Throw away". A tab that's still open from before could lead someone to throw a good loaf out.
- **Is a lost GPU still allowed to cost a whole hold?** This was accepted before. After a 60-second shake, it took the van from 431 yards back to 1,207, and all of those seeds went.

## 8 January 2027, a second look, of 5273e26

I played the same program where the review above didn't, again as a release build in Chromium, on a software GPU, with frames stepped by hand. I found two small bugs, and the first is a wider case of the one above. Neither loses a kept loaf.

**Tried, and found right:**
- **Two tabs:** vans that arrived 10 ms apart, just after the site's data was cleared under both. A loaf thrown away in one tab while the other was asking about it, or about its neighbor.
- **Tools:** a V, an S, an L, a heart, a spiral, a tiny ring and a sawn line. The tail pulled onto the mainland, and then baked and eaten. A mouse let go over the tools or outside the window, and Space held through the arrival. Two cuts and a trail of seeds kneaded round a rock for 45 seconds: the cuts went angular, which is within the accepted limits.
- **Touch:** three fingers, a cancelled touch, a double tap on a visit's "Back to today", and a window 320 pixels wide.
- **The shelf:** the arrow keys, Home and End in a list of 21, and Escape at the question. A picture saved at three times the pixel density, after midnight in Kathmandu.
- **A long stay:** an hour of admiring, leaving the page and coming Back, and windows from 1 by 1 to 3,840 by 2,160. Memory didn't grow over 15 visits. A GPU lost among the gulls, and on the drive home.

I didn't try a real GPU, a real phone or another browser.

### Bugs

1. **The blade also misses a plain fold, where it's ten paces wide.**
   - **Input:** in a window of 960 by 600, wait 15 seconds, press Left and Right so that the camera stays, and wait 25 more. With Knead, drag from (300, 195), just off the dough's north edge, to (300, 10) in a second and a half. Wait 4 seconds, and press Up twice. Choose Slash, and draw four level strokes from x = 220 to 390, at y = 235, 255, 275 and 300. The fold is about 30, 40, 50 and 70 pixels wide there, and a pace is 5 pixels.
   - **Right answer:** four cuts across the fold. README.md says that "a stroke makes one each time it crosses the dough", and its only exception is "the thin coils of a twist".
   - **What it did:** the first three strokes made no cut, and gave no message. The fourth cut about a third of the fold's width. On untouched dough, a stroke along the edge and about 3 paces inside it was also cut only in parts.
2. **A GPU that's lost just as the morning begins brings back the loaf that the gulls ate.** It has to be lost within a few frames, so this will be rare.
   - **Input:** finish a loaf, let in the gulls, and wait for the van to get home. As the headline turns to "1,760 yards to the island", lose the GPU. I called `destroy()` on the device at the morning's first `mapAsync` of a buffer over 1 MB.
   - **Right answer:** the new morning, with a clear road. README.md says that after a lost GPU "the day goes on", and that the next morning's dough has no cuts.
   - **What it did:** it said "Here comes the sun.", with the van at the island and yesterday's loaf whole again, with its folds, cuts and seeds. It baked that loaf again, and waited for the gulls to be let in a second time. The shelf had no second copy.

### For the owner to decide

- **Should "Let in the gulls" ask first when the loaf isn't kept?** With the browser full, one click took away the only copy, along with "Try again" and "Save picture". The notice was showing, and the shelf's ticket allows this.
- **Is 150 ms long enough for a pinch?** With Seeds chosen, a second finger that landed 250 ms after the first left a patch of seeds, which can't be taken off. At 100 ms it left none.
- **Should the camera stay put through a lost GPU?** I zoomed in during the baking, and lost the GPU while admiring. The camera went back to the tour, though README.md says that it stays until you choose "Back to the tour", or the morning comes.
