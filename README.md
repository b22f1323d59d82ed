# highlights
A Stet package that fits very bright video to a television's peak brightness and power budget. It leaves darker tones alone, gently compresses the rest, keeps each color's hue, and moves its curve slowly except at scene cuts.

## Using it
Add it with `stet add PATH/TO/THIS/FOLDER tv/highlights`. Make one `Mapper` for each stream, and give it the frames in order.

```stet
import tv/highlights { Costs, Frame, Mapper, Panel, nit }

fn main() {
  // A channel's cost is the milliwatts that it draws for each nit, when it fills the screen.
  costs = Costs { red: 350, green: 300, blue: 550 }
  panel = Panel { peak_nits: 1000, budget_milliwatts: 240_000, costs }
  var mapper = Mapper.new(panel, 24)  // Frames a second.

  // The red, green and blue planes of two pixels: a dark gray, and an orange of 4,000 nits.
  var frame = Frame.new([20 * nit, 4000 * nit], [20 * nit, 2000 * nit], [20 * nit, 0])
  settings = mapper.fit(edit frame)

  Console.print("{frame.pixel(0)}")
  Console.print("{frame.pixel(1)}")
  Console.print("{settings.milliwatts} mW, under a ceiling of {settings.curve.ceiling / nit} nits")
}
```
```text
Pixel { red: 20000, green: 20000, blue: 20000 }
Pixel { red: 911262, green: 455631, blue: 0 }
239816 mW, under a ceiling of 971 nits
```

- **Light** is linear, in thousandths of a nit, and any u32 is accepted. A panel's peak can be 1 to 16,000 nits and each cost 1 to 5,000, which keeps the arithmetic exact.
- **`fit` changes the frame in place.** To reuse a frame's memory, write the next picture into `frame.red`, `frame.green` and `frame.blue`.
- **If you know where the cuts are,** call `fit(edit frame, :new)` or `fit(edit frame, :same)`. Otherwise the mapper guesses, and it can take a flash or the start of a fade-in for a cut.
- **The settings** have the `curve`, the modeled `milliwatts`, the `brightest_input`, and the `change` since the last frame: `:cut`, `:eased`, or `:forced` by the budget. `curve.map(pixel)` is the plain fixed-point version of what was done.

To see the settings follow a short film, run `stet build demo/main.stet -o tmp/demo && tmp/demo`.

## How it works
1. A SIMD pass estimates each pixel's power, and marks the blocks of 64 pixels that a curve might change. It totals those by brightness, and only adds up the rest (core/survey.stet). While a scene is within the budget, only its highlights are marked.
2. Those totals bound the power under any curve, so the brightest safe one is known before a pixel is changed (core/choosing.stet). Its *knee* is where highlights start to bend toward the peak, and its *ceiling* comes down to save power (core/curve.stet).
3. The curve moves toward one that suits the whole of the last second (core/pacing.stet), or jumps at a cut (core/cuts.stet).
4. A second SIMD pass applies it, and measures the exact power of the result (core/mapping.stet). It skips the unmarked blocks if the curve leaves them alone. It works in F32 and corrects each quotient by its remainder (core/narrow.stet), or in F64 for a peak above 4,194 nits (core/wide.stet).

Everything above the dark tones shares a power saving, so in a scene that's bright all over, even a small highlight stays well below the peak.

## Speed
These are times for a frame of a made-up 4K film, from `stet build src/bench/main.stet -o tmp/bench && tmp/bench film`. The machine was a shared 2.7 GHz Xeon, where they vary by a quarter, and whose cache holds a whole frame.

| | Night | Interior | Daylight, over the budget | All 600 frames |
|-|-|-|-|-|
| Four cores, AVX-512 | 1.6 ms | 2.1 ms | 5 ms | 1.8 s |
| Four cores, AVX2 | 1.7 ms | 2.3 ms | 6.5 ms | 2.1 s |
| One core, AVX-512 | 6.4 ms | 8 ms | 16 ms | 6.1 s |

A night frame takes little longer than reading it once. Besides the frame, the package uses about 3 MB.

`tmp/bench stills` times other sizes and pictures. On four cores, a 4K frame that's all highlights takes 6 ms, where the plain curve alone takes about 160 ms on one. Pixels above 16,777 nits, which no PQ film has, go through the plain code, and a 4K frame full of them takes 45 ms. The F32 code is built on fused multiply-adds, and hasn't been timed on a processor without them.

## What's proved, and what isn't
The claims are on `Mapper.fit` in highlights.stet, and the longer proofs are in core/proofs. They cover every panel, frame rate and sequence of frames.

**Proved:**
- **Power.** The chosen curve, as `curve.map` applies it, keeps the frame within the budget. That includes a ceiling that's still easing up. `milliwatts` is the power of what really came out, rounded up.
- **No needless drop.** At a cut or a forced drop, any higher ceiling with that knee would draw at least 99% of the budget, less a white of 0.004 nits for rounding. At a cut, a picture that's within the peak and the budget gets a curve that leaves it alone.
- **Slow change.** Except at a cut, which may be a wrong guess, the knee and the ceiling move by at most 25% divided by the caller's frame rate, or a thousandth of a nit if that's more. The one exception is a drop in the ceiling, which is reported as `:forced`.
- **Recovery.** Otherwise each setting moves as fast as that allows toward its target, and stops there. The ceiling's target is the lowest that any frame in the scene's last second could afford, and the knee's depends only on their brightest pixel.
- **Cuts.** Unless the caller says, a frame is a cut just when the detector finds it unlike every frame in the last second. The exception is a frame that it takes for part of a fade-out, which isn't a cut while any pixel is above the dark tones.
- **The SIMD survey** gives exactly what the plain one does, and skipping blocks changes no setting.

**Proved, if the floats are exact.** The second SIMD pass works out each pixel in floats, and the prover can't follow a rounding that's exact. So these claims have one condition: that the arithmetic in a single lane gives the plain answer for each of the frame's pixels (`is_exact` in core/mapping.stet). The loops, the blocks that are skipped and the sums around it are proved.
- Each pixel comes out as `curve.map` gives it, so the frame is within the budget.
- No channel comes out above the peak.
- A gray stays gray, and a brighter one never comes out darker.
- Dark tones are unchanged. Those go up to a quarter of the brightest white that the panel can show on the whole screen.
- Each channel keeps its ratio to the strongest, to within a thousandth of a nit.
- `fit` returns without a panic, unless memory runs out.

**Checked on every call:** the output's measured power is within the budget, or else `fit` panics. It's proved that only an inexact float could fail that check, and that `fit` has no other way to panic.

**Checked by the build:** the survey finds a level's bin from the bits of a float. The compiler tries every value that can take, and the proofs use the result (core/proofs/tally.stet).

**Only tested:**
- That the floats are exact. The tests try generated curves with the hardest roundings. In the built program, with AVX-512 and without, test/sweep.sh tries every level that vectors handle on 24 curves, and test/film.sh pins every pixel of a 4K film. test/full_size.sh checks frames up to 8K.
- The shape of the shoulders, and just where the knee's target is. It's proved to be between half of the peak and the peak, and no lower than a picture that fits.
- That slow settings make a steady picture: on a 1,000-nit television, a patch that stays the same moves by under 60% a second, apart from cuts and forced drops. A lamp holds still through a strobe after its first flash, if the flashes are at most a second apart.
- The detector's guesses: cuts are found, motion isn't taken for one, and a fade-out of half a second or more doesn't make the picture jump. All of the test pictures are made up.
