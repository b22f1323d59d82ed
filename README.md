# highlights
A film can describe far more light than a television can show. This Stet package fits each frame of a film to a panel's peak brightness and power budget. It leaves the darker tones alone, gently compresses the rest, and keeps each color's hue. Within a scene it changes that treatment slowly, so that the picture doesn't pump.

## What it does to a picture
A *mapper* chooses a *curve* for each frame, which says how bright each level of light comes out. Three levels describe the curve. The numbers here are for the television in the examples, which has a peak of 1,000 nits but only enough power to fill its screen at 200.

- The **dark tones** are never changed. They go up to a quarter of the brightest white that the panel can show on the whole screen, which makes 50 nits here.
- The **knee** is where highlights start to bend toward the peak. It's between half of the peak and the peak, depending on the scene's brightest pixel.
- The **ceiling** is the brightest that any pixel can come out. It's the panel's peak, unless the mapper has to save power or a viewer has capped it. Lowering it dims everything above the dark tones. The *lowest ceiling* is twice the top of the dark tones, or 100 nits here.

The knee and the ceiling head for what suits the scene's last second, at about 25% a second. At a *cut*, which is the first frame of a scene, they go straight to what the new scene needs. If a frame would be over the budget, the ceiling drops at once.

## Fitting a film
Add the package to your project with `stet add PATH/TO/THIS/FOLDER tv/highlights`. Make one `Mapper` for each stream of video, and pass its frames to `fit` in order.

```stet
import tv/highlights { Costs, Frame, Mapper, Panel, nit }

fn main() {
  // A channel's cost is the milliwatts that it draws for each nit, when it fills the screen.
  costs = Costs { red: 350, green: 300, blue: 550 }
  panel = Panel { peak_nits: 1000, budget_milliwatts: 240_000, costs }
  var mapper = Mapper.new(panel, 24)  // Frames a second.

  // The red, green and blue planes of two pixels: a dark gray, and an orange of 4,000 nits.
  var frame = Frame.new([20 * nit, 4000 * nit], [20 * nit, 2000 * nit], [20 * nit, 0])
  settings = mapper.fit(edit frame)

  Console.print("{frame.pixel(0)}")
  Console.print("{frame.pixel(1)}")
  Console.print("{settings.milliwatts} mW, under a ceiling of {settings.curve.ceiling / nit} nits")
}
```
```text
Pixel { red: 20000, green: 20000, blue: 20000 }
Pixel { red: 911262, green: 455631, blue: 0 }
239816 mW, under a ceiling of 971 nits
```

Light is linear and counted in thousandths of a nit, and any u32 is accepted. A panel's peak can be from 1 to 16,000 nits, and each cost from 1 to 5,000.

`fit` changes the frame in place. You can reuse a frame for the next picture of the same size, by writing into `frame.red`, `frame.green` and `frame.blue`. Assigning a plane of a different size panics, so call `Frame.new` when the size changes.

`fit` returns the settings that it used. They hold the `curve`, the modeled power in `milliwatts`, the `brightest_input`, and the kind of `change` from the frame before:

| Change | What happened |
|-|-|
| `:cut` | The curve was chosen afresh for a new scene. |
| `:eased` | It moved slowly, or not at all. |
| `:forced` | The ceiling dropped at once to keep within the budget. |
| `:restored` | The ceiling jumped back up after a previewed flash. |

If you know where the cuts are, *mark* each frame by calling `fit(edit frame, :new)` or `fit(edit frame, :same)`. Otherwise the mapper guesses, and takes a frame for a cut if it looks unlike every frame in the last second. A mapper's first frame is always a cut. **After a seek, mark the next frame `:new`,** since the mapper still remembers the frames from before it.

To watch the settings follow a short film, run `stet build demo/main.stet -o tmp/demo && tmp/demo`.

## Seeing ahead
If your player has frames before they're due, pass them to `preview` in order. Each `fit` then uses up the oldest preview. This program keeps two seconds of frames waiting, and plays a film with one flash in it.

```stet
import tv/highlights { Costs, Frame, Mapper, Panel, Pixel, nit }

const frames_ahead = 48

fn main() {
  costs = Costs { red: 350, green: 300, blue: 550 }
  var mapper = Mapper.new(Panel { peak_nits: 1000, budget_milliwatts: 240_000, costs }, 24)
  var held = Deque<Frame>()

  // A 4,000-nit lamp stands before a dark wall, which lightning lights up for one frame.
  for number in 1..=72 {
    wall = Pixel.gray(if number == 60 { 800 * nit } else { 5 * nit })
    frame = Frame.of_pixels([Pixel.gray(4000 * nit)] + List.filled(99, wall))
    mapper.preview(frame)
    held.push_back(frame)
    if held.size == frames_ahead { show_oldest(edit mapper, edit held) }
  }

  // The film has ended, but its last frames are still waiting.
  while not held.is_empty() { show_oldest(edit mapper, edit held) }
}

// A player would show the frame. This only reports the jumps.
fn show_oldest(edit mapper: Mapper, edit held: Deque<Frame>) {
  var frame = held.pop_front() else return
  change = mapper.fit(edit frame).change
  if change is not :eased {
    Console.print("{change.name}: the lamp is {frame.pixel(0).red / nit} nits")
  }
}
```
```text
cut: the lamp is 937 nits
forced: the lamp is 244 nits
restored: the lamp is 937 nits
```

With previews, the mapper plans a curve that also suits the waiting frames, up to the next cut. The ceiling starts down as soon as a bright frame is previewed. Coming down from 1,000 nits to 250 takes five and a half seconds, so it helps to see further ahead.

Previews also let the mapper ride out a *blip*, such as a flash or a dark frame. That's a sudden change of more than a stop (a doubling or halving of the light) that's over in under a second. If the frame after a blip has been previewed by the time the blip starts, it isn't taken for a cut. The ceiling drops only as far as the blip needs, and is restored straight afterwards. That holds for a *lone* blip. Blips less than a second apart make a *strobe*, and the ceiling stays down between them.

- You can mark a preview, as in `preview(frame, :new)`. That mark applies unless `fit` is given one.
- Ten seconds of previews may wait, and `previews_waiting()` counts them. One more fails with `TooManyPreviews`, and changes nothing.
- When you seek, call `discard_previews()`. If you fit a different picture from the one that was previewed, it's still kept within the panel's limits.
- A preview doesn't keep or change its frame. Peak memory grows by about 4 KB for each preview, or about 15 KB if its frame is over the budget.

## Capping the highlights
For a night setting, put a *cap* on the ceiling. You can set, change or lift it between any two frames.

```stet
import tv/highlights { Costs, Frame, Mapper, Panel, Pixel, nit }

fn main() {
  costs = Costs { red: 350, green: 300, blue: 550 }
  var mapper = Mapper.new(Panel { peak_nits: 1000, budget_milliwatts: 240_000, costs }, 24)

  mapper.set_cap(400)
  show_a_lamp(edit mapper, 1)

  mapper.lift_cap()
  show_a_lamp(edit mapper, 24)
  show_a_lamp(edit mapper, 72)
}

// Fits this many frames of a 4,000-nit lamp in a dark room.
fn show_a_lamp(edit mapper: Mapper, frames: Int) {
  for number in 1..=frames {
    var frame = Frame.of_pixels([Pixel.gray(4000 * nit)] + List.filled(99, Pixel.gray(20 * nit)))
    _ = mapper.fit(edit frame)
    if number == frames { Console.print("the lamp is {frame.pixel(0).red / nit} nits") }
  }
}
```
```text
the lamp is 378 nits
the lamp is 483 nits
the lamp is 937 nits
```

A cap dims everything above the dark tones, even in a picture that the panel could show as it is. It can be from 1 to 16,000 nits, and `CapNits.of(nits)` checks a number that comes from outside. A cap at or above the peak has no effect. **A cap below the lowest ceiling counts as that ceiling,** though `mapper.cap()` still gives it as it was set. On a panel that can fill its screen at 1,000 nits, the lowest ceiling is 500.

In the middle of a scene, the ceiling eases down to a new cap, and eases back up when the cap is lifted. Between 1,000 nits and 400, that takes 3.7 seconds, and **until the ceiling is down, pixels can be above the cap.** A cut or a forced drop takes it the rest of the way, so to have a cap at once, mark the next frame `:new`.

## Where the picture can still jump or stay dim
The budget and the peak are kept in all of these cases. Most come from a wrong guess about a cut, which marking the frames prevents.

**The picture can jump:**
- A scene that brightens faster than the ceiling may ease forces a drop, unless it was previewed in time. A bright blip can force one even then.
- A flash that wasn't previewed can be taken for a cut, and so can its afterglow. The mapper only stops guessing cuts once it sees a *return*. That's a frame that's unlike the one before it but like another in the last second, as when a flash ends.
- A flash that builds up over a few frames is no blip, so it can be taken for a cut even with previews.
- A fade-in can be taken for a cut even with previews, and whatever stayed lit through the dark then jumps. So can a fade-out that has under eight pictures a second, or that starts with a step of more than a stop.

**The picture can stay dim, or lose its highlights:**
- A cut or a seek is missed within a second after a return, unless the previews show the new picture lasting a second. A cut to a darker scene straight after a flash can also pass for a fade-out. The ceiling then waits a second, and only eases up.
- A flash near a cut can hide the cut, if the next scene looks like the flash. With previews, the scene before is then dimmed to suit the scene after.
- The ceiling stays down through a strobe, and for a second after any flash but a lone, previewed one.
- A previewed blip keeps the knee from before it, so its highlights can clip. So can a new highlight that wasn't previewed, in a scene whose brightest pixel was right at the peak.
- In a scene that's bright all over, even a small highlight stays well below the peak, since everything above the dark tones shares the saving.

## Speed
These are the times for one frame of a made-up 4K film, from `stet build src/bench/main.stet -o tmp/bench && tmp/bench film`. They vary by a quarter on the machine that was used, a shared 2.7 GHz Xeon whose cache holds a whole frame.

| | Night | Interior | Daylight, over the budget | All 600 frames |
|-|-|-|-|-|
| Four cores, AVX-512 | 1.6 ms | 2.1 ms | 5 ms | 1.8 s |
| Four cores, AVX2 | 1.7 ms | 2.3 ms | 6.5 ms | 2.1 s |
| One core, AVX-512 | 6.4 ms | 8 ms | 16 ms | 6.1 s |

The film takes 1.4 times as long under a cap (`tmp/bench capped`), and 1.7 times as long with ten seconds of previews (`tmp/bench ahead`). Besides the frame and the previews, the package uses about 3 MB.

Pixels above 16,777 nits go through code without SIMD, and a 4K frame full of them takes 45 ms (`tmp/bench stills`). The package hasn't been timed on a processor without fused multiply-adds.

## What's proved, and what's only tested
`stet prove` checks the claims in highlights.stet and core/promises.stet for every panel, frame rate and sequence of calls. Wherever a cap is mentioned below, it counts as no less than the lowest ceiling.

### Proved
- **Power.** The chosen curve keeps the frame within the budget, and `milliwatts` is the modeled power of what came out, rounded up.
- **No needless dimming.** Only the budget forces a drop. At a cut or a forced drop, the ceiling is as high as the cap and the budget allow for that knee, to within 1% of the power, apart from rounding. At a cut, an uncapped picture within the peak and the budget is left alone. Both allow for the waiting frames that are planned for.
- **No pumping.** In each frame, the knee and the ceiling move by at most 25% divided by the frame rate, or a thousandth of a nit if that's more. Both may jump at a cut. The ceiling may also be forced down or restored, but it never jumps up within a blip.
- **Recovery.** Outside a lone blip, both move as fast as they may toward what suits the last second and the plan. The knee may put off a rise that the ceiling couldn't keep up with.
- **Blips.** A blip starts just where the previews show one, unless it would touch an earlier one. A lone blip keeps the knee from before it. The old ceiling is then restored, as far as the next frame's budget allows, and never past a cap that it or the blip was fitted under.
- **The cap.** The ceiling is never above a cap that was set before the mapper's first frame. It's only above a later cap while it eases down as fast as it may. Setting or lifting a cap changes nothing else, and no other call changes the cap.
- **Cuts.** An unmarked frame is a cut just when it looks unlike every frame in the last second, with three exceptions. They are a blip's frames, a fade-out's step that leaves something above the dark tones, and what may be another flash within a second after a return.
- **Previews.** One is refused just when ten seconds are waiting. What's kept of it gives the same ceiling as its frame would.
- **SIMD.** The code that estimates a frame's power gives exactly what the plain code does.

Several of these rest on the mapper's own judgment of which frames look alike, which are a fade-out or a lone blip, and which to plan for. What it does with those judgments is proved, but **that they're right is only tested.**

### Proved, if the floats are exact
The SIMD code applies the curve in floating point, and the prover can't follow that rounding. So these claims assume that the arithmetic for a single pixel is exact, which is only tested.
- Each pixel comes out just as the plain fixed-point `curve.map(pixel)` gives it.
- No channel comes out above the peak or the ceiling.
- Dark tones are unchanged. A gray stays gray, and a brighter one never comes out darker.
- Each channel keeps its ratio to the strongest, to within a thousandth of a nit.
- `fit` doesn't panic, unless memory runs out. As a safeguard, the output's power is also checked on every call, and `fit` would panic sooner than return a frame that's over the budget.

### Only tested
All of the test pictures are made up. `stet test --scripts` runs every test.
- The floats are exact. The tests try the hardest roundings, every level up to 16,777 nits on 24 curves, a whole 4K film, and frames up to 8K.
- The mapper plans for the right frames, and knows where a blip ends and whether it's lone. A slow model has to give the same settings for generated films, with wrong previews, seeks and changing caps.
- If a whole scene and the second after it are previewed before it starts, it has no forced drop outside a blip.
- Cuts are found, and motion isn't taken for one. A steady fade-out of half a second or more makes no jump, apart from the cases above.
- Slow settings make a steady picture. On a 1,000-nit television with no previews or cap, a patch that stays the same moves by under 60% a second, apart from cuts and forced drops. A lamp holds still after the first of a strobe's equal flashes. If they're uneven, it doesn't jump up after the first return, so long as there's a return at least once a second.
- The curve has the intended shape, and the knee heads for the intended level.
- `preview` doesn't panic.

NOTES.md has the exact rules, and AGENTS.md says where things are in the code.
