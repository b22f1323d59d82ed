# highlights
A Stet package that fits very bright video to a television's peak brightness and power budget. It leaves darker tones alone, gently compresses the rest, keeps each color's hue, and moves its curve slowly except at scene cuts.

## Using it
Add it with `stet add PATH/TO/THIS/FOLDER tv/highlights`. Make one `Mapper` for each stream, and give it the frames in order.

```stet
import tv/highlights { Costs, Frame, Mapper, Panel, nit }

fn main() {
  // A channel's cost is the milliwatts that it draws for each nit, when it fills the screen.
  costs = Costs { red: 350, green: 300, blue: 550 }
  panel = Panel { peak_nits: 1000, budget_milliwatts: 240_000, costs }
  var mapper = Mapper.new(panel, 24)  // Frames a second.

  // The red, green and blue planes of two pixels: a dark gray, and an orange of 4,000 nits.
  var frame = Frame.new([20 * nit, 4000 * nit], [20 * nit, 2000 * nit], [20 * nit, 0])
  settings = mapper.fit(edit frame)

  Console.print("{frame.pixel(0)}")
  Console.print("{frame.pixel(1)}")
  Console.print("{settings.milliwatts} mW, under a ceiling of {settings.curve.ceiling / nit} nits")
}
```
```text
Pixel { red: 20000, green: 20000, blue: 20000 }
Pixel { red: 911262, green: 455631, blue: 0 }
239816 mW, under a ceiling of 971 nits
```

- **Light** is linear, in thousandths of a nit, and any u32 is accepted. A panel's peak can be 1 to 16,000 nits and each cost 1 to 5,000, which keeps the arithmetic exact.
- **`fit` changes the frame in place.** To reuse a frame's memory, write the next picture into `frame.red`, `frame.green` and `frame.blue`.
- **If you know where the cuts are,** call `fit(edit frame, :new)` or `fit(edit frame, :same)`. Otherwise the mapper guesses.
- **The settings** have the `curve`, the modeled `milliwatts`, the `brightest_input`, and the `change` since the last frame: `:cut`, `:eased`, or `:forced` by the budget. `curve.map(pixel)` is the plain fixed-point version of what was done.

To see the settings follow a short film, run `stet build demo/main.stet -o tmp/demo && tmp/demo`.

## How it works
1. A SIMD pass estimates each pixel's power, and totals it by brightness (core/survey.stet).
2. Those totals bound the power under any curve, so the brightest safe one is known before a pixel is changed (core/choosing.stet). Its *knee* is where highlights start to bend toward the peak, and its *ceiling* comes down to save power (core/curve.stet).
3. The curve moves toward one that suits the whole of the last second (core/pacing.stet), or jumps at a cut (core/cuts.stet).
4. A second SIMD pass applies it, and measures the exact power (core/mapping.stet).

Everything above the dark tones shares a power saving, so in a scene that's bright all over, even a small highlight stays well below the peak.

## Speed
These are times for a frame that's all highlights, on a 2.7 GHz Xeon, from `stet build src/bench/main.stet -o tmp/bench && tmp/bench stills`.

| | 1080p | 4K | 8K |
|-|-|-|-|
| Four cores, AVX-512 | 2.5 ms | 9.5 ms | 38 ms |

A 4K frame takes 15 ms with only AVX2, and 36 ms on one core, where the plain curve alone takes about 160 ms. Pixels above 16,777 nits, which no PQ film has, go through the plain code, and a 4K frame full of them takes 44 ms on four cores.

## What's proved, and what isn't
**Proved of the plain fixed-point curve,** for every curve and pixel:
- No channel comes out above the peak.
- A gray stays gray, and a brighter one never comes out darker.
- Dark tones are unchanged. Those go up to a quarter of the brightest white that the panel can show on the whole screen.
- Each channel keeps its ratio to the strongest, to within a thousandth of a nit.
- At the lowest ceiling, a screen of any color is within the budget.

**Proved of the choice of curve:** it has the panel's own peak and dark tones. Except at a cut, its knee and ceiling move by at most 25% divided by the frame rate, or a thousandth of a nit if that's more. The one exception is a drop in the ceiling, which is reported as `:forced`.

**Checked on every call:** the output's measured power is within the budget. If it weren't, `fit` would panic and not return. That this never happens is only tested, on generated films and panels.

**Only tested:**
- The SIMD passes match the plain versions exactly, in pixels and in power, and `fit` applies the curve that was chosen. The proofs above reach real frames only through this. The tests include the hardest roundings, and every pixel of frames up to 8K in the built program.
- A drop is forced only when the budget needs it, steady patches don't pump, the curve holds still through a strobe, and it recovers afterward.
- Cuts are found, and motion, fades and repeated flashes aren't taken for them. All of the test pictures are made up.
