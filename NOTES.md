# Notes

## Open questions
- **Should a lamp stay dim after the room around it has faded out?** Case 5 of the ticket "Five ways that a lamp still flares" says that the lamp is 244.341 nits in every frame. It is through frame 54, past the fade's last step. But the brightest frames are then a second old, so the ceiling recovers as usual, and the lamp eases up to 385.770 by frame 99, just as it does with the frames marked same. Holding it would take a rule that the ticket doesn't give, and would change answers that it says to keep.

## Rules that must always hold
Rules 1 to 5 hold whatever was previewed, rightly or wrongly.
1. No frame comes out drawing more power than the panel's budget, however suddenly the picture changes.
2. No pixel comes out brighter than the panel's peak.
3. Within a frame, a brighter gray never comes out darker.
4. Darker tones come out exactly as they went in.
5. A color keeps its hue and saturation when it's dimmed.
6. The picture doesn't pump: the curve changes slowly, except at a cut, a forced drop or a restore. A restore never goes above the ceiling from before its blip.
7. The SIMD code gives exactly what the plain fixed-point code gives.
8. If a whole scene and the second after it are truly previewed before its first frame is fitted, it has no forced drop, except in a blip.
9. A film that's played from start to end under one cap has no pixel above it, whatever was previewed. A cap below the lowest possible ceiling counts as that ceiling.
10. The ceiling never jumps up within a blip.
11. Without previews, a strobe that has a return at least once a second has no guessed cut after its first return, however uneven its flashes.
12. A restore never goes above a cap that any of its blip was fitted under.

## Other rules
- Power is proportional to each channel's light, at the caller's costs. That leaves out a white subpixel, backlight zones, heat, and whatever the set draws on a black screen.
- Light is in the panel's own primaries. Decoding PQ or HLG is the caller's job.
- A mapper's first frame always counts as a cut.
- Two frames are alike if their spreads of light are within a stop of each other.
- A frame that isn't in a blip is guessed to be a cut if it's unlike every frame in the last second, including a blip's. So a first flash that wasn't previewed counts as a cut, and a return to a scene within a second doesn't.
- A return is a frame that's unlike the frame before it, but like another in the second before it, whatever their marks. For one second after a return, even across a cut or a seek, no cut is guessed at the start of a run that may yet prove to be a blip. It can't if the previews show it lasting a second, or reaching a frame that's marked new. A frame that's marked new is always a cut.
- A frame isn't guessed to be a cut if it only carries on a fade-out, by losing no more light than the picture did in the quarter of a second before, rounded up to whole frames. So a cut to a darker scene that soon after a flash can be missed. At one or two frames a second, no frame counts as a fade's. Once nothing is left above the dark tones, a fade's step can count as a cut, which can't be seen and gives the next scene a fresh curve.
- At a cut, a picture that's within both the peak and the budget comes out unchanged, if its scene's waiting frames are within them too, and there's no cap below the peak.
- The knee is never below half of the peak, and the ceiling never below twice the limit of the dark tones.
- If a scene's brightest pixel is right at the peak, a brighter highlight that wasn't previewed in time is clipped, with its hue kept, until the knee eases down.
- The peak limits each channel, and not a pixel's luminance.
- A budget of 0 gives a black picture.
- `Frame.new` refuses planes that are empty or of different sizes.

### Previews
- Fitting a different picture is no error. The picture that's fitted is the one that's judged and remembered.
- The knee and the ceiling head for what suits both the scene's last second and its waiting frames, up to the next cut, told or guessed. They move at most 25% a second, and no lower than those frames and any cap need. At a cut they go straight there.
- A waiting frame needs the ceiling that it could afford with the present knee. If rounding would let a rise in the knee outrun the ceiling and break rule 8, the knee waits a frame while the ceiling comes down. That takes a panel of a few nits, or a frame rate in the thousands.

### Blips
- A blip is a run of frames, shorter than a second, each unlike the frame before the run, and followed by one that's like it. Neither the run nor that follower may be marked new.
- Blips don't overlap: the earliest start wins, and a follower can't start the next blip. Each is judged from what's been previewed when its first frame is fitted.
- No frame of a blip is a cut. A fit that says new ends the blip, and is a cut.
- Discarding the previews ends a blip that's under way, with no restore.
- Planning ignores a waiting blip, and a waiting run that may yet prove to be one.
- A blip is lone unless less than a second separates it from another known blip in its scene.
- A lone blip and its follower keep the knee from before the blip, even if that clips a previewed highlight.
- In a lone blip, the ceiling heads for the lowest of the ceiling from before it, the cap, and what all of its frames so far can afford. The budget can force it down, but it rises no faster than easing.
- The follower gets the ceiling from before the blip, lowered only as far as its own budget and any cap need. A rise that's faster than easing is reported as restored.
- A restore stops at the lowest cap under which any frame of its blip, or the follower, was fitted. If easing would take the follower higher than that, it's eased. From there the ceiling recovers at its usual speed.
- A lone blip doesn't count in the last second's demands, though its time passes as usual.
- Other blips are a strobe, and their frames are fitted like ordinary ones.

### The cap
- A cap is the highest that the ceiling may be, so cuts, recovery and restores stop there. It plays no part in choosing the knee.
- A ceiling that's above a new cap eases down to it as fast as it may, even in a blip. At a cut or a forced drop it's jumping anyway, so it goes at least as far as the cap. A cap never causes either.
- When a cap is raised or lifted, the ceiling recovers at its usual speed. A cap isn't one of the last second's demands, so it leaves no wait behind it. A lone blip, like its follower, still gets no more than the ceiling from before it.
- Setting, changing or lifting a cap keeps the waiting previews and the scene's history. Discarding the previews keeps the cap.
