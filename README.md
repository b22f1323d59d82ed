# highlights
A Stet package that fits very bright video to a television's peak brightness and power budget. It leaves darker tones alone, gently compresses the rest, keeps each color's hue, and moves its curve slowly except at scene cuts. If it's shown the frames that are coming, it plans for them and rides out flashes. A viewer can cap the highlights at night.

## Using it
Add it with `stet add PATH/TO/THIS/FOLDER tv/highlights`. Make one `Mapper` for each stream, and give it the frames in order.

```stet
import tv/highlights { Costs, Frame, Mapper, Panel, nit }

fn main() {
  // A channel's cost is the milliwatts that it draws for each nit, when it fills the screen.
  costs = Costs { red: 350, green: 300, blue: 550 }
  panel = Panel { peak_nits: 1000, budget_milliwatts: 240_000, costs }
  var mapper = Mapper.new(panel, 24)  // Frames a second.

  // The red, green and blue planes of two pixels: a dark gray, and an orange of 4,000 nits.
  var frame = Frame.new([20 * nit, 4000 * nit], [20 * nit, 2000 * nit], [20 * nit, 0])
  settings = mapper.fit(edit frame)

  Console.print("{frame.pixel(0)}")
  Console.print("{frame.pixel(1)}")
  Console.print("{settings.milliwatts} mW, under a ceiling of {settings.curve.ceiling / nit} nits")
}
```
```text
Pixel { red: 20000, green: 20000, blue: 20000 }
Pixel { red: 911262, green: 455631, blue: 0 }
239816 mW, under a ceiling of 971 nits
```

- **Light** is linear, in thousandths of a nit, and any u32 is accepted. A panel's peak can be 1 to 16,000 nits and each cost 1 to 5,000, which keeps the arithmetic exact.
- **`fit` changes the frame in place.** To reuse a frame's memory, write the next picture into `frame.red`, `frame.green` and `frame.blue`.
- **If you know where the cuts are,** call `fit(edit frame, :new)` or `fit(edit frame, :same)`. Otherwise the mapper guesses, and it can take the start of a fade-in, or a flash that wasn't previewed, for a cut.
- **In a strobe, the mapper stops guessing cuts** for a second after each *return*. That's a frame that's unlike the one before it, but like another in the last second, as when a flash ends. So with under a second previewed, a real cut that soon after a return is missed. The picture can still jump before a strobe's first return, as in a flash's afterglow.
- **Some fades can still jump.** One of under eight pictures a second can be taken for a cut, and so can one that starts with a step of over a stop, even with previews. Marking its frames `:same` prevents that.
- **The settings** have the `curve`, the modeled `milliwatts`, the `brightest_input`, and the `change` since the last frame: `:cut`, `:eased`, `:forced` down by the budget, or `:restored` after a flash. `curve.map(pixel)` is the plain fixed-point version of what was done.

To see the settings follow a short film, run `stet build demo/main.stet -o tmp/demo && tmp/demo`.

## Seeing ahead
A player that has frames before they're due can preview them, in order. Each `fit` uses up the oldest preview. This loop keeps two seconds of frames waiting.

```stet
import tv/highlights { Frame, Mapper, Panel }

const frames_ahead = 48

fn play(panel: Panel, take film: List<Frame>) {
  var mapper = Mapper.new(panel, 24), held = Deque<Frame>()
  for frame in take film {
    mapper.preview(frame)
    held.push_back(frame)
    if held.size == frames_ahead { show_oldest(edit mapper, edit held) }
  }

  // The film has ended, but its last frames are still waiting.
  while not held.is_empty() { show_oldest(edit mapper, edit held) }
}

fn show_oldest(edit mapper: Mapper, edit held: Deque<Frame>) {
  var frame = held.pop_front() else return
  settings = mapper.fit(edit frame)
  Console.print("{settings.change.name}: {frame.pixel(0)}")  // A player would show the frame here.
}
```

- **The curve is planned** for the scene's waiting frames, up to the next cut. If a whole scene and the second after it are previewed in time, it has no forced drop outside a blip. With less, the ceiling starts down when a bright frame is previewed. Coming down from 1,000 nits to 250 takes five and a half seconds.
- **A blip,** such as a flash or a dark frame, is a sudden change of over a stop that's over in under a second. It's no cut if the frame after it has been previewed by the time it starts. The ceiling drops only as far as the blip needs, stays down until it's over, and is `:restored` straight afterwards. Blips less than a second apart are a strobe, and the ceiling stays down. NOTES.md has the exact rules.
- **A fade-in can still be guessed wrongly,** as a cut, and whatever stayed lit through the dark then jumps. If you know, call `preview(frame, :same)` or `preview(frame, :new)`. That mark applies unless `fit` is given one.
- **Ten seconds of previews may wait.** One more fails with `TooManyPreviews`, and changes nothing. `previews_waiting()` counts them. After a seek, call `discard_previews()`.
- **A preview doesn't keep or change its frame.** It takes about 2 KB, whatever the frame's size. On the television above, one that may be over the budget takes up to 11 KB if its light is PQ. If you fit a different picture, it's still kept within the panel's limits.

## Capping the highlights
For a night setting, set a cap on the ceiling. You can set, change or lift it between any two frames, and the scene's history and the waiting previews stay.

```stet
import tv/highlights { Costs, Frame, Mapper, Panel, Pixel, nit }

fn main() {
  costs = Costs { red: 350, green: 300, blue: 550 }
  var mapper = Mapper.new(Panel { peak_nits: 1000, budget_milliwatts: 240_000, costs }, 24)

  mapper.set_cap(400)
  if mapper.cap() is some(nits) { Console.print("capped at {nits} nits") }
  show_a_lamp(edit mapper, 1)

  mapper.lift_cap()
  show_a_lamp(edit mapper, 24)
  show_a_lamp(edit mapper, 72)
}

// Fits this many frames of a 4,000-nit lamp in a dark room.
fn show_a_lamp(edit mapper: Mapper, frames: Int) {
  for number in 1..=frames {
    var frame = Frame.of_pixels([Pixel.gray(4000 * nit)] + List.filled(99, Pixel.gray(20 * nit)))
    _ = mapper.fit(edit frame)
    if number == frames { Console.print("the lamp is {frame.pixel(0).red / nit} nits") }
  }
}
```
```text
capped at 400 nits
the lamp is 378 nits
the lamp is 483 nits
the lamp is 937 nits
```

- **A cap is 1 to 16,000 nits.** Check a number from outside with `CapNits.of(nits)`, which is none if it's out of range. A cap at or above the panel's peak has no effect. One below the lowest possible ceiling, which is 100 nits here, counts as that ceiling. `cap()` gives it as it was set.
- **It dims the picture as saving power does,** so everything above the dark tones is dimmer, even in a picture that the panel could show as it is.
- **In the middle of a scene, the ceiling eases** down to a new cap, and back up when that's lifted, so that the picture doesn't pump. Between 1,000 nits and 400, that takes 3.7 seconds, and **until it's down, pixels can be above the cap.** A cut or a forced drop takes it the rest of the way down. A restore stops at any cap that its blip was fitted under, even one that's since been lifted. To have a cap at once, as when the next film starts on the same mapper, fit the next frame with `:new`.

## How it works
1. A SIMD pass estimates each pixel's power, and marks the blocks of 64 pixels that a curve might change. It totals those by brightness, and only adds up the rest (core/survey.stet). While a scene is within the budget, only its highlights are marked.
2. Those totals bound the power under any curve, so the brightest safe one is known before a pixel is changed (core/choosing.stet). Its *knee* is where highlights start to bend toward the peak, and its *ceiling* comes down to save power (core/curve.stet).
3. The curve moves toward one that suits the whole of the last second and the scene's waiting frames (core/pacing.stet, core/planning.stet), or jumps at a cut (core/cuts.stet), or is held through a blip (core/blips.stet). A preview keeps enough of the totals to find its frame's ceiling for any knee (core/outline.stet).
4. A second SIMD pass applies it, and measures the exact power of the result (core/mapping.stet). It skips the unmarked blocks if the curve leaves them alone. It works in F32 and corrects each quotient by its remainder (core/narrow.stet), or in F64 for a peak above 4,194 nits (core/wide.stet).

Everything above the dark tones shares a power saving, so in a scene that's bright all over, even a small highlight stays well below the peak.

## Speed
These are times for a frame of a made-up 4K film, from `stet build src/bench/main.stet -o tmp/bench && tmp/bench film`. The machine was a shared 2.7 GHz Xeon, where they vary by a quarter, and whose cache holds a whole frame.

| | Night | Interior | Daylight, over the budget | All 600 frames |
|-|-|-|-|-|
| Four cores, AVX-512 | 1.6 ms | 2.1 ms | 5 ms | 1.8 s |
| Four cores, AVX2 | 1.7 ms | 2.3 ms | 6.5 ms | 2.1 s |
| One core, AVX-512 | 6.4 ms | 8 ms | 16 ms | 6.1 s |

A night frame takes little longer than reading it once. Besides the frame, the package uses about 3 MB.

Under a cap that's below the peak, the second pass can't skip any blocks. A night or an interior then takes up to about twice as long, and the whole film 1.4 times (`tmp/bench capped`).

Previewing ten seconds ahead and fitting takes 1.7 times as long as fitting that film alone, on four cores (`tmp/bench ahead`). A long night scene takes 1.9 times as long, and a long bright one 1.5. Each `fit` goes through the scene's waiting previews, which takes 0.15 ms for 600 of them, or more if they're over the budget and the knee is above half of the peak.

`tmp/bench stills` times other sizes and pictures. On four cores, a 4K frame that's all highlights takes 6 ms, where the plain curve alone takes about 160 ms on one. Pixels above 16,777 nits, which no PQ film has, go through the plain code, and a 4K frame full of them takes 45 ms. The F32 code is built on fused multiply-adds, and hasn't been timed on a processor without them.

## What's proved, and what isn't
The claims are on `Mapper`'s methods in highlights.stet, and the longer proofs are in core/proofs. They cover every panel, frame rate and sequence of frames, whatever was previewed or done with the cap.

Several rules rest on the mapper's own judgment: which frames look alike, which are a fade-out or a lone blip, and which waiting frames are the rest of the scene, or *planned*. What it does with those judgments is proved. **That they're right is only tested,** and a wrong one can make the picture jump or stay dim. Without previews, there are no planned frames and no blips.

Below, a cap counts as no less than the lowest possible ceiling. That's half of the brightest white that the panel can show on the whole screen, so **a lower cap doesn't hold.** It's 100 nits on the television above, and 500 on one that can fill its screen at 1,000.

**Proved:**
- **Power.** The chosen curve, as `curve.map` applies it, keeps the frame within the budget. `milliwatts` is the modeled power of what really came out, rounded up.
- **No needless drop.** A drop is only forced when the budget needs one. At a cut or a forced drop, any higher ceiling with that knee would be above the cap, or draw at least 99% of the budget, apart from rounding. At a cut, it may be a planned frame that would draw that much.
- **A picture that fits.** At a cut, the curve leaves a picture alone if it and the planned frames are within the peak and the budget, and there's no cap below the peak.
- **Slow change.** From one frame to the next, the knee and the ceiling move by at most 25% divided by the frame rate, or a thousandth of a nit if that's more. Both may jump at a `:cut`. The ceiling may also be `:forced` down, or `:restored` in the frame after a lone blip. It never jumps up within a blip.
- **Lone blips.** A lone blip, and the frame after it, keep the knee from before the blip. In the blip, the ceiling heads for the lowest of the one from before, the cap, and what all of the blip's frames so far can afford. The frame after it gets the ceiling from before, unless its own budget or the cap needs a lower one. But it can only ease above a cap that any of the blip was fitted under.
- **Recovery and planning.** Otherwise the knee and the ceiling each move as fast as they may toward a target, and stop there. The targets come from the planned frames and the scene's last second, without its lone blips. The ceiling's is the highest that all of those frames can afford and the cap allows. The knee's depends only on their brightest pixel, but while previews wait, the knee puts off a rise that the ceiling couldn't keep up with.
- **The cap.** If it's set before the mapper's first frame, the ceiling is never above it. If it's set later, even between two films, the ceiling may be above it for some seconds, while it eases down as fast as it may. A cut or a forced drop takes it the rest of the way, and it then stays within the cap. Setting or lifting a cap changes nothing else in the mapper, and no other call changes the cap.
- **Cuts.** A mapper's first frame is a cut. After that, unless the caller says, a frame is a cut just when it looks unlike every frame in the last second. But a frame in a blip isn't one, and nor is a step in a fade-out that leaves any pixel above the dark tones. Nor, for a second after a return, is the start of a run that may yet prove to be a blip. So without previews, a strobe that has a return at least once a second has no guessed cut after its first return.
- **Where blips start.** A blip starts just where the previews show one, unless that frame is in an earlier blip or straight after it.
- **Previews.** A preview is refused just when ten seconds are waiting, and then changes nothing. For every knee, it gives the same ceiling as its frame would.
- **The SIMD survey** gives exactly what the plain one does, and skipping blocks changes no setting.

**Proved, if the floats are exact.** The second SIMD pass works out each pixel in floats, and the prover can't follow a rounding that's exact. So these claims have one condition: that the arithmetic in a single lane gives the plain answer for each of the frame's pixels (`is_exact` in core/mapping.stet). The loops, the blocks that are skipped and the sums around it are proved.
- Each pixel comes out as `curve.map` gives it, so the frame is within the budget.
- No channel comes out above the peak, or above the ceiling. So no pixel is above a cap that was set before the mapper's first frame.
- A gray stays gray, and a brighter one never comes out darker.
- Dark tones are unchanged. Those go up to a quarter of the brightest white that the panel can show on the whole screen.
- Each channel keeps its ratio to the strongest, to within a thousandth of a nit.
- `fit` returns without a panic, unless memory runs out.

**Checked on every call:** the output's measured power is within the budget, or else `fit` panics. It's proved that only an inexact float could fail that check, and that `fit` has no other way to panic.

**Checked by the build:** the survey finds a level's bin from the bits of a float. The compiler tries every value that can take, and the proofs use the result (core/proofs/tally.stet).

**Only tested:**
- That the floats are exact. The tests try generated curves with the hardest roundings. In the built program, with AVX-512 and without, test/sweep.sh tries every level that vectors handle on 24 curves, and test/film.sh pins every pixel of a 4K film. test/full_size.sh checks frames up to 8K.
- Which waiting frames are planned for, where a blip ends, and whether it's lone. A slow model in tests/model.tests has to give the same settings for generated films, with wrong previews, seeks and changing caps.
- That a scene that was previewed in full has no forced drop outside a blip, whatever is done with the cap.
- That `preview` doesn't panic.
- The shape of the shoulders, and just where the knee's target is. That target is proved to be between half of the peak and the peak, and no lower than a picture that fits.
- That slow settings make a steady picture, on a 1,000-nit television with no previews or cap. A patch that stays the same moves by under 60% a second, apart from cuts and forced drops. A lamp holds still through a strobe after its first flash, if the flashes are equal and at most a second apart. However uneven they are, it doesn't jump up after the first return, if there's a return at least once a second.
- The detector's guesses: cuts are found, motion isn't taken for one, and a fade-out of half a second or more doesn't make the picture jump, if it has at least eight pictures a second and its first step is within a stop. The fades that are tried are even or speed up steadily, in light or in a video signal. All of the test pictures are made up.
