# highlights
A Stet package that fits very bright video to a television's peak brightness and power budget. It leaves darker tones alone, gently compresses the rest, keeps each color's hue, and moves its curve slowly except at scene cuts.

## Using it
Add it with `stet add PATH/TO/THIS/FOLDER tv/highlights`. Make one `Mapper` for each stream, and give it the frames in order.

```stet
import tv/highlights { Costs, Frame, Mapper, Panel, nit }

fn main() {
  // A channel's cost is the milliwatts that it draws for each nit, when it fills the screen.
  costs = Costs { red: 350, green: 300, blue: 550 }
  panel = Panel { peak_nits: 1000, budget_milliwatts: 240_000, costs }
  var mapper = Mapper.new(panel, 24)  // Frames a second.

  // The red, green and blue planes of two pixels: a dark gray, and an orange of 4,000 nits.
  var frame = Frame.new([20 * nit, 4000 * nit], [20 * nit, 2000 * nit], [20 * nit, 0])
  settings = mapper.fit(edit frame)

  Console.print("{frame.pixel(0)}")
  Console.print("{frame.pixel(1)}")
  Console.print("{settings.milliwatts} mW, under a ceiling of {settings.curve.ceiling / nit} nits")
}
```
```text
Pixel { red: 20000, green: 20000, blue: 20000 }
Pixel { red: 911262, green: 455631, blue: 0 }
239816 mW, under a ceiling of 971 nits
```

- **Light** is linear, in thousandths of a nit, and any u32 is accepted. A panel's peak can be 1 to 16,000 nits and each cost 1 to 5,000, which keeps the arithmetic exact.
- **`fit` changes the frame in place.** To reuse a frame's memory, write the next picture into `frame.red`, `frame.green` and `frame.blue`.
- **If you know where the cuts are,** call `fit(edit frame, :new)` or `fit(edit frame, :same)`. Otherwise the mapper guesses.
- **The settings** have the `curve`, the modeled `milliwatts`, the `brightest_input`, and the `change` since the last frame: `:cut`, `:eased`, or `:forced` by the budget. `curve.map(pixel)` is the plain fixed-point version of what was done.

To see the settings follow a short film, run `stet build demo/main.stet -o tmp/demo && tmp/demo`.

## How it works
1. A SIMD pass estimates each pixel's power, and marks the blocks of 64 pixels that a curve might change. It totals those by brightness, and only adds up the rest (core/survey.stet). While a scene is within the budget, only its highlights are marked.
2. Those totals bound the power under any curve, so the brightest safe one is known before a pixel is changed (core/choosing.stet). Its *knee* is where highlights start to bend toward the peak, and its *ceiling* comes down to save power (core/curve.stet).
3. The curve moves toward one that suits the whole of the last second (core/pacing.stet), or jumps at a cut (core/cuts.stet).
4. A second SIMD pass applies it, and measures the exact power of the result (core/mapping.stet). It skips the unmarked blocks if the curve leaves them alone. It works in F32 and corrects each quotient by its remainder (core/narrow.stet), or in F64 for a peak above 4,194 nits (core/wide.stet).

Everything above the dark tones shares a power saving, so in a scene that's bright all over, even a small highlight stays well below the peak.

## Speed
These are times for a frame of a made-up 4K film, from `stet build src/bench/main.stet -o tmp/bench && tmp/bench film`. The machine was a shared 2.7 GHz Xeon, where they vary by a quarter, and whose cache holds a whole frame.

| | Night | Interior | Daylight, over the budget | All 600 frames |
|-|-|-|-|-|
| Four cores, AVX-512 | 1.6 ms | 2.1 ms | 5 ms | 1.8 s |
| Four cores, AVX2 | 1.7 ms | 2.3 ms | 6.5 ms | 2.1 s |
| One core, AVX-512 | 6.4 ms | 8 ms | 16 ms | 6.1 s |

A night frame takes little longer than reading it once. Besides the frame, the package uses about 3 MB.

`tmp/bench stills` times other sizes and pictures. On four cores, a 4K frame that's all highlights takes 6 ms, where the plain curve alone takes about 160 ms on one. Pixels above 16,777 nits, which no PQ film has, go through the plain code, and a 4K frame full of them takes 45 ms. The F32 code is built on fused multiply-adds, and hasn't been timed on a processor without them.

## What's proved, and what isn't
**Proved of the plain fixed-point curve,** for every curve and pixel:
- No channel comes out above the peak.
- A gray stays gray, and a brighter one never comes out darker.
- Dark tones are unchanged. Those go up to a quarter of the brightest white that the panel can show on the whole screen.
- Each channel keeps its ratio to the strongest, to within a thousandth of a nit.
- At the lowest ceiling, a screen of any color is within the budget.

**Proved of the choice of curve:** it has the panel's own peak and dark tones. Except at a cut, its knee and ceiling move by at most 25% divided by the frame rate, or a thousandth of a nit if that's more. The one exception is a drop in the ceiling, which is reported as `:forced`.

**Checked on every call:** the output's measured power is within the budget. If it weren't, `fit` would panic and not return. That this never happens is only tested, on generated films and panels.

**Only tested:**
- The SIMD passes match the plain versions exactly, in pixels and in power, and `fit` applies the curve that was chosen. The proofs above reach real frames only through this. The tests include the hardest roundings, and every pixel of frames up to 8K in the built program.
- Skipping blocks changes no pixel and no setting.
- A drop is forced only when the budget needs it, steady patches don't pump, the curve holds still through a strobe, and it recovers afterward.
- Cuts are found, and motion, fades and repeated flashes aren't taken for them. All of the test pictures are made up.
