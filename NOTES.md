# Notes

## Open questions
- **What is the power model?** SPEC.md doesn't give one. This assumes a panel whose pixels make their own light: power is proportional to each channel's light, at a cost that the caller gives for each. It leaves out a white subpixel, backlight zones, heat, and whatever the set draws on a black screen.
- **What are "raw light values"?** This takes them as linear red, green and blue in the panel's own primaries, in thousandths of a nit. Decoding PQ or HLG is the caller's job.
- **Who knows where the cuts are?** The package guesses, unless the caller says.
- **How slow is "slowly"?** This allows 25% a second. Nobody has judged that on a real panel.
- **What should a television do if a frame is over the budget after all?** Only a fault in the vector code's floats could cause that. `fit` then panics, since SPEC.md allows no such frame.

The figures in the rest are for a lamp of 4,000 nits, on the README's television at 24 frames a second.
- **May the mapper hold back a few frames?** Without seeing ahead, it can't tell a cut from a flash, a dark frame or the start of a fade-in, so it counts those as cuts. One dark frame in a bright scene takes the lamp from 244 nits to 937 and back. If a bright scene fades to black around the lamp, and fades in again a second later, the lamp jumps from 315 to 937. Looking ahead would add delay and a frame's memory for each frame held.
- **Should a return to a scene within a second be a cut?** It isn't, so that a strobe doesn't pump. But after one flash or a short bright shot, a night scene's lamp stays at 244 nits for a second, and takes over five more to get back to 937.
- **Is a second long enough to hold the curve?** With a flash every three seconds and no cuts, the lamp climbs from 244 nits to 394, and drops at each flash. A longer hold would steady that, and make every recovery later.
- **Should the knee always leave room for a new highlight?** It doesn't, so that a picture that fits is unchanged. If a scene starts right at the peak, new highlights of 1,500 and 4,000 nits both come out at 999, and take about three seconds to separate fully. Leaving room would dim the brightest tones of a picture that fits.

## Rules that must always hold
1. No frame comes out drawing more power than the panel's budget, however suddenly the picture changes.
2. No pixel comes out brighter than the panel's peak.
3. Within a frame, a brighter gray never comes out darker.
4. Darker tones come out exactly as they went in.
5. A color keeps its hue and saturation when it's dimmed.
6. The picture doesn't pump: the curve changes slowly, except at a scene cut or to keep rule 1.
7. The SIMD code gives exactly what the plain fixed-point code gives.

## Other rules
- A mapper's first frame always counts as a cut.
- A frame is guessed to be a cut if its spread of light is more than a stop away from that of every frame in the last second. So a first flash counts as a cut, and a return to a scene within a second doesn't.
- A frame isn't guessed to be a cut if it only carries on a fade-out, by losing no more light than the picture did in the sixth of a second before. So a cut to a darker scene that soon after a flash can be missed. Once nothing is left above the dark tones, a fade's step can count as a cut, which can't be seen and gives the next scene a fresh curve.
- At a cut, a picture that's within both the peak and the budget comes out unchanged.
- The knee is never below half of the peak, and the ceiling never below twice the limit of the dark tones.
- If a scene's brightest pixel is right at the peak, a brighter highlight that then appears is clipped, with its hue kept, until the knee eases down.
- The peak limits each channel, and not a pixel's luminance.
- A budget of 0 gives a black picture.
- `Frame.new` refuses planes that are empty or of different sizes.
