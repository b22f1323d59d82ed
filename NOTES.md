# Notes
README.md explains the curve, cuts, previews and the cap. These are the rules behind it.

## Rules that must always hold
Rules 1 to 5 hold whatever was previewed, rightly or wrongly.
1. No frame comes out drawing more power than the panel's budget, however suddenly the picture changes.
2. No pixel comes out brighter than the panel's peak.
3. Within a frame, a brighter gray never comes out darker.
4. Darker tones come out exactly as they went in.
5. A color keeps its hue and saturation when it's dimmed.
6. The picture doesn't pump: the curve changes slowly, except at a cut, a forced drop or a restore. The ceiling never jumps up within a blip.
7. The SIMD code gives exactly what the plain fixed-point code gives.
8. If a whole scene and the second after it are truly previewed before its first frame is fitted, it has no forced drop, except in a blip.
9. A film that's played from start to end under one cap has no pixel above it, whatever was previewed. A cap below the lowest possible ceiling counts as that ceiling.
10. A restore takes a lone blip's follower back to the ceiling from before the blip, and never higher. It stops short only at what the follower can afford, or at the lowest cap that the follower or any of the blip was fitted under. If easing would get as far, the follower is eased instead, and may pass a cap that has been lifted.
11. Without previews, a strobe that has a return at least once a second has no guessed cut after its first return, however uneven its flashes.

## Other rules
- Power is proportional to each channel's light, at the caller's costs. That leaves out a white subpixel, backlight zones, heat, and whatever the set draws on a black screen.
- Light is in the panel's own primaries. Decoding PQ or HLG is the caller's job.
- The peak limits each channel, and not a pixel's luminance.
- A budget of 0 gives a black picture.
- `Frame.new` refuses planes that are empty or of different sizes.

### Cuts
- Two frames are alike if their spreads of light are within a stop of each other.
- A frame that's marked new is always a cut, and ends any blip. No other frame of a blip is one.
- The last second that a frame is compared with includes a blip's frames. So going back to a scene within a second is no cut.
- A return counts whatever the frames' marks are, and its second runs on across a cut or a seek. In that second, the start of a run is only guessed to be a cut if the previews show the run lasting a second, or reaching a frame that's marked new.
- A frame carries on a fade-out if it loses no more light than the picture did in the quarter of a second before, rounded up to whole frames. At one or two frames a second, no frame counts as a fade's. Once nothing is left above the dark tones, a fade's step can count as a cut, which can't be seen and gives the next scene a fresh curve.

### Previews
- The picture that's fitted is the one that's judged and remembered, even if a different one was previewed.
- Planning stops at the next cut, whether it's marked or guessed. It ignores a waiting blip, and a waiting run that may yet prove to be one.
- A waiting frame needs the ceiling that it could afford with the present knee. If rounding would let a rise in the knee outrun the ceiling and break rule 8, the knee waits a frame while the ceiling comes down. That takes a panel of a few nits, or a frame rate in the thousands.

### Blips
- A run is a series of frames that are each unlike the frame before the run. It's a blip if it's shorter than a second, and the frame after it, its follower, is like that frame again. Neither the run nor its follower may be marked new.
- Blips don't overlap: the earliest start wins, and a follower can't start the next blip. Each is judged from what's been previewed when its first frame is fitted.
- Discarding the previews ends a blip that's under way, with no restore.
- A blip is lone unless less than a second separates it from another known blip in its scene. Other blips are a strobe, and their frames are fitted like ordinary ones.
- In a lone blip, the ceiling heads for the lowest of the ceiling from before it, the cap, and what all of its frames so far can afford. The knee from before it is kept for the follower too.
- A lone blip asks nothing of the curve in the second after it, though its frames count toward that second.

### The cap
- A cap plays no part in choosing the knee, and never causes a cut or a forced drop.
- A ceiling that's above a new cap eases down to it even in a blip.
- A cap isn't one of the last second's demands, so the ceiling starts up as soon as it's raised or lifted.
