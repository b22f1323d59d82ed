# Reviews

## 2027-01-08, at 0290f62
I found two bugs. Both are jumps in the picture that take rare input, and neither breaks the budget or the peak.

The cases use README.md's television, at 24 frames a second, with frames marked unknown and counted from 1. "Wall W" is a lamp of 4,000 nits and 99 gray pixels of W nits. Levels are in nits.

### Bugs
1. **A lamp flares at the end of a fade-out in a cartoon that holds each picture for three frames.**
   - Input: 30 frames of wall 800, three each of walls 700, 600, 500, 400, 300, 200 and 102, and then 48 of wall 0. It's the same with no previews and with all of them.
   - Right answer: frame 52 is eased, and the lamp stays at 244.341. README.md says that a fade-out of half a second or more doesn't make the picture jump. That's what happens with 100 in place of 102, with each picture held for two frames, or with the frames marked same. NOTES.md's rule on fade-outs is narrower than that promise, and lets this one through.
   - What it did: frame 52 is a cut, and the lamp goes from 244.341 to 937.5 in one frame.
   - Generated fades that speed up (the light goes as 1 − t²) jumped in 40 of 40 runs at 8 pictures a second, and 38 of 40 at 10. None did at 12 or more, and nor did fades that are even in light or in a video signal.
2. **Lifting a cap in a dark blip makes the picture jump.**
   - Input: 30 frames of wall 100, 23 of wall 0, and 30 of wall 100, all previewed. Set a cap of 400 before frame 31, and lift it before frame 53.
   - Right answer: frame 53 is eased, from a ceiling of 794.25 to 802.523, as it is without the blip. README.md says that the ceiling eases back up when a cap is lifted, and NOTES.md that it recovers at its usual speed. The budget never lowered it, so there's no drop to restore. NOTES.md's rule on lone blips does allow the jump, so the two rules clash.
   - What it did: frame 53 is restored to 1,000, and the lamp goes from 745.895 to 937.5 in one frame. It also happens if the cap was set before the blip, and the ceiling is still on its way down.

### For the owner to decide
These follow the rules as they're written, but a viewer could mind them.
1. **Should a cap take hold sooner?** This is NOTES.md's open question. A cap of 100 that's set in a scene of wall 20 leaves the lamp at 723 a second later, and takes 9.2 seconds to arrive. A second film on the same mapper can also start above its cap, unless it's marked new: after 48 frames of wall 0, a film of wall 1 under a cap of 400 starts with a lamp of 927.8. Rule 9 reads as if it couldn't.
2. **Should a small forced drop go all the way to a new cap?** Play 11 frames of wall 190 and then wall 200, with no previews, and set a cap of 100 before frame 11. At frame 12 the budget needs a ceiling of 944, but it falls from 990 to 100, and the wall from 189 to 87.5. So whether a cap takes nine seconds or one frame depends on the picture.
3. **Is the lowest ceiling low enough for a night setting?** It's half of full-screen white. On a 1,000-nit panel with a budget of 1,200 W, a cap of 100 leaves the lamp at 484, and `cap()` still says 100.
4. **Should a cap dim a picture that's already under it?** The ticket asks for that, but it goes far. Under a cap of 400, a lamp of 300 comes out at 161, or at 108 if the panel's peak is 4,000.
5. **Should a flash near a cut hide the cut?** Previews make both of these worse.
   - Play 200 frames of wall 5, one of wall 800, 12 of wall 5, and 48 of wall 800. Frame 214 is no cut, so with ten seconds previewed, the whole night is planned for the day, and its lamp is 244 from frame 1. Without the flash, or without previews, it's 937.5 through frame 200.
   - Play 30 frames of wall 800, 12 of wall 5, one of wall 800, and 200 of wall 5, all previewed. The night's first frames count as a blip, so it has no cut. Its lamp starts at 244, and takes seven seconds to reach 937.5.
6. **Should a first flash be restored when little is previewed?** With six previews waiting and a flash every half second, the lamp goes 937.5, 244, 937.5 and 244 before it holds. README.md's two seconds are enough to see the second flash coming.

The gaps that earlier tickets accepted are still there. Without previews, one dark frame makes the lamp flare, and one flash dims it for six and a half seconds. The start of a fade-in is a cut even with previews.

### Tried, with no fault
All of this ran from a separate package.
- README.md's three examples, reusing a frame's planes, and frame rates of 1, 2, 1,000 and 65,535.
- 1.6 million random frames with AVX-512, and 0.66 million of them again without. They had 1 to 4,097 pixels, levels up to the largest u32, random panels, 24 to 120 frames a second, wrong previews and changing caps. Every pixel matched `curve.map`, and kept the budget, the peak, the cap and the dark tones. Beside a mapper with no cap, a cap never changed a knee or a cut, raised a ceiling or forced a drop.
- 1,500 previewed films of drifting light, at 24 to 120 frames a second, with a cap set and lifted. None had a forced drop, except where there could have been a blip.
- The cost of planning. The worst that I found was 4 ms a frame on one core, or 1.1 ms on four, for 1,200 previews over the budget while the knee eases down.

Not tried: real film, frames of full size, or a processor without fused multiply-adds.
