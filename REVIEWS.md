# Reviews

## 8 January 2027, of 83d5da5

I played the release build in Chromium, on a software GPU, with frames stepped by hand. I found one bug, a small one.

**Tried, and found right:**
- **Seeds:** 3 pressed, held, and pressed during a shake. Poppy over sesame, a swirl of each, and over 100 seconds of shaking. The choice by Tab, at 390 by 760 and at 760 by 390. A loaf from the build before sesame, opened in this one.
- **Tools:** long folds, 15-second twists, and slashes on both. A blade held as the shelf opens, Space let go under Shift, and a pinch that closes to a point.
- **The shelf:** a real storage quota and then "Try again", and a browser that refuses all storage. Double clicks on "Shelf", "Throw away" and "Back to today". A saved picture, and the road after the gulls.
- **A lost GPU:** while admiring, and while the shelf's picture or a download is being read back. The loaf was kept once.

I didn't try a real GPU, a real phone, another browser, two vans in two tabs, or the limits on slivers and hard-kneaded cuts that the owner has accepted.

### Bugs

1. **The blade doesn't cut across the coils of a twist.**
   - **Input:** in a window of 960 by 600, wait 15 seconds, press Left and Right so that the camera stays, and wait 25 more. Hold Twist for 15 seconds on the dough's north edge, at about (280, 215). That makes an open spiral, with coils about 4 paces (20 pixels) wide. Choose Slash, and draw six straight strokes of 190 pixels through its middle, each at another angle.
   - **Right answer:** a cut wherever a stroke crosses a coil. README.md says that "a stroke makes one each time it crosses the dough", and that it "cuts all of the dough under it". The shortest cut is 2.5 paces, which these coils have room for.
   - **What it did:** no cut at all, and no message, though each stroke crossed several coils. None showed 15 seconds later. A stroke along the outer coil did open, and so did strokes across a solid twist.

### For the owner to decide

- **Should the page warn before it's left while a loaf is being stored?** That took 0.9 seconds from the van's arrival here. I reloaded 0.2 seconds after "Here comes the sun." appeared, and the loaf was gone for good, with no notice. A GPU that's lost in the first frames after the arrival also takes the day back to the last copy of the crossing.
- **Should a double click outside the shelf reach the dough?** The first click closes the shelf. With Seeds chosen, the second left a patch on today's loaf, which can't be taken off.
- **Should a loaf from a newer build be told from a damaged one?** When I chose a sound loaf with sesame in the build before sesame, it said "This loaf can't be read." beside "Throw away". A tab that's still open from before could lead someone to throw a good loaf out.
- **Is a lost GPU still allowed to cost a whole hold?** This was accepted before. After a 60-second shake, it took the van from 431 yards back to 1,207, and all of those seeds went.
