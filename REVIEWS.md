# Reviews
Each describes the program at the commit that it names. The ticket "Five ways that a lamp still flares" has since dealt with the bugs and settled the questions in both of these.

## 2027-01-08, at 0290f62
I found two bugs. Both are jumps in the picture that take rare input, and neither breaks the budget or the peak.

The cases use README.md's television, at 24 frames a second, with frames marked unknown and counted from 1. "Wall W" is a lamp of 4,000 nits and 99 gray pixels of W nits. Levels are in nits.

### Bugs
1. **A lamp flares at the end of a fade-out in a cartoon that holds each picture for three frames.**
   - Input: 30 frames of wall 800, three each of walls 700, 600, 500, 400, 300, 200 and 102, and then 48 of wall 0. It's the same with no previews and with all of them.
   - Right answer: frame 52 is eased, and the lamp stays at 244.341. README.md says that a fade-out of half a second or more doesn't make the picture jump. That's what happens with 100 in place of 102, with each picture held for two frames, or with the frames marked same. NOTES.md's rule on fade-outs is narrower than that promise, and lets this one through.
   - What it did: frame 52 is a cut, and the lamp goes from 244.341 to 937.5 in one frame.
   - Generated fades that speed up (the light goes as 1 − t²) jumped in 40 of 40 runs at 8 pictures a second, and 38 of 40 at 10. None did at 12 or more, and nor did fades that are even in light or in a video signal.
2. **Lifting a cap in a dark blip makes the picture jump.**
   - Input: 30 frames of wall 100, 23 of wall 0, and 30 of wall 100, all previewed. Set a cap of 400 before frame 31, and lift it before frame 53.
   - Right answer: frame 53 is eased, from a ceiling of 794.25 to 802.523, as it is without the blip. README.md says that the ceiling eases back up when a cap is lifted, and NOTES.md that it recovers at its usual speed. The budget never lowered it, so there's no drop to restore. NOTES.md's rule on lone blips does allow the jump, so the two rules clash.
   - What it did: frame 53 is restored to 1,000, and the lamp goes from 745.895 to 937.5 in one frame. It also happens if the cap was set before the blip, and the ceiling is still on its way down.

### For the owner to decide
These follow the rules as they're written, but a viewer could mind them.
1. **Should a cap take hold sooner?** This is NOTES.md's open question. A cap of 100 that's set in a scene of wall 20 leaves the lamp at 723 a second later, and takes 9.2 seconds to arrive. A second film on the same mapper can also start above its cap, unless it's marked new: after 48 frames of wall 0, a film of wall 1 under a cap of 400 starts with a lamp of 927.8. Rule 9 reads as if it couldn't.
2. **Should a small forced drop go all the way to a new cap?** Play 11 frames of wall 190 and then wall 200, with no previews, and set a cap of 100 before frame 11. At frame 12 the budget needs a ceiling of 944, but it falls from 990 to 100, and the wall from 189 to 87.5. So whether a cap takes nine seconds or one frame depends on the picture.
3. **Is the lowest ceiling low enough for a night setting?** It's half of full-screen white. On a 1,000-nit panel with a budget of 1,200 W, a cap of 100 leaves the lamp at 484, and `cap()` still says 100.
4. **Should a cap dim a picture that's already under it?** The ticket asks for that, but it goes far. Under a cap of 400, a lamp of 300 comes out at 161, or at 108 if the panel's peak is 4,000.
5. **Should a flash near a cut hide the cut?** Previews make both of these worse.
   - Play 200 frames of wall 5, one of wall 800, 12 of wall 5, and 48 of wall 800. Frame 214 is no cut, so with ten seconds previewed, the whole night is planned for the day, and its lamp is 244 from frame 1. Without the flash, or without previews, it's 937.5 through frame 200.
   - Play 30 frames of wall 800, 12 of wall 5, one of wall 800, and 200 of wall 5, all previewed. The night's first frames count as a blip, so it has no cut. Its lamp starts at 244, and takes seven seconds to reach 937.5.
6. **Should a first flash be restored when little is previewed?** With six previews waiting and a flash every half second, the lamp goes 937.5, 244, 937.5 and 244 before it holds. README.md's two seconds are enough to see the second flash coming.

The gaps that earlier tickets accepted are still there. Without previews, one dark frame makes the lamp flare, and one flash dims it for six and a half seconds. The start of a fade-in is a cut even with previews.

### Tried, with no fault
All of this ran from a separate package.
- README.md's three examples, reusing a frame's planes, and frame rates of 1, 2, 1,000 and 65,535.
- 1.6 million random frames with AVX-512, and 0.66 million of them again without. They had 1 to 4,097 pixels, levels up to the largest u32, random panels, 24 to 120 frames a second, wrong previews and changing caps. Every pixel matched `curve.map`, and kept the budget, the peak, the cap and the dark tones. Beside a mapper with no cap, a cap never changed a knee or a cut, raised a ceiling or forced a drop.
- 1,500 previewed films of drifting light, at 24 to 120 frames a second, with a cap set and lifted. None had a forced drop, except where there could have been a blip.
- The cost of planning. The worst that I found was 4 ms a frame on one core, or 1.1 ms on four, for 1,200 previews over the budget while the knee eases down.

Not tried: real film, frames of full size, or a processor without fused multiply-adds.

## 2027-01-08, at 3bc7c69
This one looks where the review above didn't: uneven flashes, other fades, full-size frames and other builds. I found two more bugs. Both are jumps in the picture, and neither breaks the budget or the peak. The code hasn't changed, so the two above are still open. The cases are written in the same way.

### Bugs
1. **Without previews, a lamp pumps all through a strobe whose flashes aren't equally bright.**
   - Input: 30 frames of wall 5, and then six rounds of one frame of wall 800, 15 of wall 5, one of wall 150, and 15 of wall 5. Nothing is previewed.
   - Right answer: the lamp stays near 244 from frame 31 on. README.md says that it holds still after the first flash, if the flashes are at most a second apart, and these are two thirds of one. It stays at 244.341 if every flash is wall 800, and goes no higher than 262.25 if the frames are marked same. NOTES.md's rule on guessing cuts allows the jumps, so the two clash.
   - What it did: all 12 flashes are cuts. The lamp jumps to 937.5 at each weak one and back to 244.341 at each strong one, and stays there until the next. With 350 in place of 150, it jumps between 244.341 and 439.731.
   - Equal flashes with an afterglow do it once. In rounds of one frame of wall 800, one of wall 100 and four of wall 5, the lamp flares to 937.5 at frame 32, and is forced back at frame 37.
2. **A lamp triples in brightness as a quick fade-out starts.**
   - Input: 30 frames of wall 500, and then the whole picture fades out in half a second, evenly in the PQ signal, at 12 pictures a second. That's two frames each of a lamp and a wall of 1,003 and 173, 248 and 56, 56 and 16, 10 and 4, and 1 and 0, and then black. It's the same with no previews and with all of them.
   - Right answer: frame 31 is eased, and the lamp dims from 314.164 to 264.914, as it does with the frames marked same. README.md says that a fade-out of half a second or more doesn't make the picture jump. NOTES.md's narrower rule lets this through. Unlike the first review's bug 1, it's at the fade's first step, and needs no light left on.
   - What it did: frame 31 is a cut, and the lamp goes up from 314.164 to 999, while its input falls to a quarter. The same fade over three quarters of a second takes it to 599.
   - At 24 pictures a second or more it's rare. Of 2,500 generated fades with a lamp left on, seven jumped. All seven started fast and slowed down, in PQ or on a log scale.

### For the owner to decide
These follow the rules as they're written, but a viewer could mind them. Previews make 1, 2 and 4 worse.
1. **Should a burst of flashes count as one lone blip?** It does if the gaps between them are unlike the scene too, as with lightning, or a club whose lights go down for the strobe. Play 30 frames of wall 20, 11 pairs of wall 800 and wall 5, and 48 of wall 20, with two seconds previewed. The lamp is forced to 244 and restored to 937.5 in turn, 22 jumps in 22 frames, even with the frames marked same. Without previews it holds from the second flash, and with gaps of wall 20 it holds from the first. Of all that I saw, this is the most like the pumping that SPEC.md asks to avoid.
2. **Should a fade through black count as a blip?** It does if the next scene, or a step of its fade-in, looks like one of the fade-out's last steps. There's then no cut, and no fresh curve.
   - Play 30 frames of wall 800, fade the whole picture evenly to black over 20, and then play six more of black and 200 of wall 40. With two seconds previewed, the night's lamp starts at 244, and takes five and a half seconds to reach 937.5. Without previews it starts at 937.5.
   - Play 200 frames of wall 20, fade out over a second, and fade in to wall 800 over a second. With ten seconds previewed, the night's lamp is down to 244 before the fade begins. Without previews it stays at 937.5.
3. **Should a flash that builds up be a blip?** README.md calls a blip a change that's over in under a second, but it also has to start with a step of more than a stop.
   - Play 100 frames of wall 5, one each of walls 9, 17 and 800, and 200 of wall 5, all previewed. The flash is a cut, and the lamp is dim for six and a half seconds. Without the wall 17, it's dim for one frame.
   - So the frame rate matters. Take a flash that climbs from wall 5 to 800 and back in a quarter of a second, evenly in stops, with ten seconds previewed. At 24 frames a second it dims the lamp for one frame. At 60 or 120 it dims it for over 14 seconds, eight of them before the flash.
4. **Should a previewed blip be clipped?** A lone blip keeps the knee from before it, even one that's at the peak. Play 30 frames of wall 20 with a lamp of 1,000, then 12 of wall 60 with lamps of 4,000 and 1,100, and then the first picture again. With previews, both lamps come out at 1,000. Without, they're 937.5 and 773. NOTES.md only warns of clipping for a highlight that wasn't previewed in time.

Two smaller things:
- README.md's two seconds of previews aren't always enough to see a strobe's second flash, as the review above says they are. With flashes of 16 frames and gaps of 20, the lamp is restored once before it holds.
- README.md says to reuse a frame by writing into its planes. Assigning planes of a new size, as when a stream changes its resolution, panics at the first one. A new size needs `Frame.new`.

### Tried, with no fault
All of this ran from a separate package.
- 2,400 random frames of 0.3 to 8.3 million pixels, on random panels, some capped and some previewed. Of those, 900 were without AVX-512. All 5.2 billion pixels matched `curve.map` and kept the ceiling. The power matched a sum of my own, and kept the budget.
- 60 smaller frames in a `--dev` build, in JavaScript, and in Wasm without fused multiply-adds. Each gave the native build's answers. Wasm took 55 ns a pixel on its one core, or about 20 times as long as the native build on four.
- 1,500 previewed films with marks and caps, against a model of my own that found their 4,625 blips. No drop was forced outside a blip, no frame of one was a cut, and nothing was restored but a blip or its follower.
- Eight tasks that each played a copy of one mapper, with frames of changing size. They gave the same answers as when run one at a time.
- A caller's own `stet test` with a 4K frame, which the package's claims didn't slow down.
- 200,000 frames with 1,200 previews waiting, in under 20 MB. At its highest, memory grew by about 4 KB for each preview, or 18 KB for one over the budget, where README.md says 2 and 11.

Not tried: real film, an Arm processor, or native code on an x86 without fused multiply-adds.
