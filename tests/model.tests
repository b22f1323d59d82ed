// A slow, plain model of previews, planning, blips and caps, written from the rules in README.md
// and NOTES.md. It keeps the whole film, and works everything out afresh for each frame. It shares
// only likeness, the test for a fade, and the best knee and ceiling for a single frame.

import highlights { CapNits, Change, Curve, Frame, FramesPerSecond, Mapper, PanelLight, Scene, nit }
import random

import ../core/choosing { affordable_ceiling, dark_limit, ideal_knee }
import ../core/cuts
import ../core/likeness { History, Signature, are_unlike }
import ../core/survey { Survey }
import ../core/samples { television, wall }
import ./player { any_cap_changes, any_mark, cap_at, change_cap }

data Picture { frame: Frame, signature: Signature, survey: Survey }

fn Picture.of(take frame: Frame) -> Frozen<Picture> {
  var history = History.new(1)
  signature = history.sample(frame)
  survey = Survey.of(frame, television.costs, 0)
  Frozen.of(Picture { frame, signature, survey })
}

data Entry { picture: Frozen<Picture>, scene: Scene }

// Frames are counted from the start of the film. `end` is the follower.
data Span { start: Int, end: Int, is_lone: Bool = false }

data Fitted { curve: Curve, affordable: Int, cap: CapNits?, is_in_lone_blip: Bool }

type Model {
  rate: Int,
  // The frames that were fitted, and then those that are waiting.
  film: List<Entry> = [],
  fitted: List<Fitted> = [],
  scene_start: Int = 0,
  blips: List<Span> = [],
  cap: CapNits? = none,
}

fn Model.is_like(self, a: Int, b: Int) -> Bool {
  not are_unlike(@film[a].picture.signature, @film[b].picture.signature)
}

// Whether the frames from `start` up to `end` could be the whole of a blip.
fn Model.is_short_run(self, start: Int, end: Int) -> Bool {
  if start == 0 or not (0 < end - start < @rate) { return false }

  for i in start..end {
    if @film[i].scene is :new or @is_like(start - 1, i) { return false }
  }

  true
}

fn Model.blip_at(self, start: Int) -> Span? {
  for end in start + 1..@film.size {
    if @is_short_run(start, end) and @film[end].scene is not :new and @is_like(start - 1, end) {
      return Span { start, end }
    }
  }

  none
}

fn Model.is_like_a_recent_frame(self, number: Int) -> Bool {
  for earlier in max(number - @rate, 0)..number {
    if @is_like(earlier, number) { return true }
  }

  false
}

fn Model.follows_a_return(self, number: Int) -> Bool {
  for earlier in max(number - @rate, 1)..number {
    if not @is_like(earlier - 1, earlier) and @is_like_a_recent_frame(earlier) { return true }
  }

  false
}

// For a frame that isn't in a blip.
fn Model.is_cut(self, number: Int) -> Bool {
  if number == 0 or @film[number].scene is :new { return true }
  if @film[number].scene is :same or @is_like_a_recent_frame(number) { return false }
  if @follows_a_return(number) and @is_short_run(number, @film.size) { return false }

  recent = @film[..number + 1].last_items(@rate).reversed().map(entry => entry.picture.signature)
  not cuts.could_be_fading_out(Deque.of(recent), @rate)
    or @film[number].picture.survey.brightest <= dark_limit(television)
}

// The waiting frames that count, and the waiting blips.
fn Model.look_ahead(self, now: Int) -> (List<Int>, List<Span>) {
  var planned = List<Int>(), coming = List<Span>()
  for number in now + 1..@film.size {
    if (@blips + coming).last() is some(blip) and number <= blip.end {
      if number == blip.end { planned.push(number) }
    } else if @blip_at(number) is some(blip) {
      coming.push(blip)
    } else if @is_short_run(number, @film.size) or @is_cut(number) {
      break
    } else {
      planned.push(number)
    }
  }

  (planned, coming)
}

fn Model.affordable(self, number: Int, knee: Int) -> Int {
  affordable_ceiling(television, PanelLight(knee), @film[number].picture.survey)
}

fn Model.ease(self, from: Int, target: Int) -> Int {
  step = max(from / (4 * @rate), 1)
  target.clamp(from - step, from + step)
}

fn Model.discard(edit self) {
  @film.truncate(@fitted.size)
  if edit @blips.last() is some(blip) { blip.end = min(blip.end, @fitted.size - 1) }
}

// Notes any blip or cut that starts with this frame.
fn Model.judge(edit self, now: Int) {
  if @blips.all(blip => blip.end < now) and @blip_at(now) is some(blip) {
    is_after_one = @blips.any(earlier => now - earlier.end < @rate)
    @blips.push(blip)
    is_before_one = @look_ahead(now).1.any(later => later.start - blip.end < @rate)
    @blips[@blips.size - 1].is_lone = not is_after_one and not is_before_one
  }

  if @film[now].scene is :new or (@blips.all(blip => blip.end <= now) and @is_cut(now)) {
    @scene_start = now
    @blips.clear()
  }
}

fn Model.fit(edit self, picture: Frozen<Picture>, scene: Scene) -> (Curve, Change) {
  now = @fitted.size
  if now == @film.size { @film.push(Entry { picture, scene }) }
  @film[now].picture = picture
  if scene is not :unknown { @film[now].scene = scene }
  @judge(now)

  lone = @blips.filter(blip => blip.is_lone and now <= blip.end).first().map(blip => copy blip)
  (knee, ceiling) = if lone is some(blip) { @hold(blip, now) } else { @aim(now) }
  affordable = @affordable(now, knee)
  curve = Curve {
    dark_limit: dark_limit(television),
    knee,
    ceiling: @under_the_cap(now, min(ceiling, affordable)),
    peak: television.peak(),
  }

  @fitted.push(Fitted {
    curve,
    affordable,
    cap: @cap,
    is_in_lone_blip: lone is some(blip) and now < blip.end,
  })

  if now == @scene_start { return (curve, :cut) }

  was = @fitted[now - 1].curve.ceiling
  if @ease(was, curve.ceiling) == curve.ceiling { return (curve, :eased) }

  (curve, if curve.ceiling < was { :forced } else { :restored })
}

// What a cap makes of the ceiling that this frame would have without one.
fn Model.under_the_cap(self, now: Int, ceiling: Int) -> Int {
  nits = @cap else return ceiling
  cap = max(nits, 100) * nit  // That's the television's lowest ceiling.
  if now == @scene_start { return min(ceiling, cap) }

  fastest_fall = @ease(@fitted[now - 1].curve.ceiling, 0)
  is_forced = ceiling < fastest_fall
  min(ceiling, if is_forced { cap } else { max(cap, fastest_fall) })
}

// The knee and the ceiling, before any forced drop or cap.
fn Model.aim(self, now: Int) -> (Int, Int) {
  coming = [now] + @look_ahead(now).0
  first = max(@scene_start, now - @rate)
  past = List.filled_by(now - first, i => first + i).filter(i => not @fitted[i].is_in_lone_blip)
  before = if now == @scene_start { none } else { some(@fitted[now - 1].curve) }

  brightest = (past + coming).map(i => @film[i].picture.survey.brightest).max() else 0
  var knee = Int(ideal_knee(television, brightest))
  if before is some(curve) { knee = @ease(curve.knee, knee) }

  demands = past.map(i => @fitted[i].affordable) + coming.map(i => @affordable(i, knee))
  ceiling = demands.min() else panic("this frame is among them")
  (knee, if before is some(curve) { @ease(curve.ceiling, ceiling) } else { ceiling })
}

// The same, for a frame of a lone blip or its follower.
fn Model.hold(self, blip: Span, now: Int) -> (Int, Int) {
  before = @fitted[blip.start - 1].curve
  eased_up = @ease(@fitted[now - 1].curve.ceiling, television.peak())
  var affordable = Int(television.peak()), lowest_cap = Int(television.peak())
  for earlier in @fitted[blip.start..] {
    affordable = min(affordable, earlier.affordable)
    if earlier.cap is some(nits) { lowest_cap = min(lowest_cap, nits * nit) }
  }

  limit = if now == blip.end { max(eased_up, lowest_cap) } else { min(eased_up, affordable) }
  (before.knee, min(before.ceiling, limit))
}

test "the mapper agrees with the model, whatever is previewed, fitted, discarded or capped" (
  seed: Int,
) {
  has_caps = each(false, true)
  var rng = random.new(seed)
  pictures = List.filled_by(4, _ => {
    Picture.of(
      wall([0, 5, 30, 190, 350, 600, 800][rng.below(7)], [40, 800, 1000, 4000][rng.below(4)])
    )
  })

  rate = 1 + rng.below(6)
  ahead = rng.below(3 * rate + 2)
  var mapper = Mapper.new(television, FramesPerSecond(rate)), model = Model { rate }, showing = 0
  frame_count = 40
  caps = any_cap_changes(edit rng, frame_count, 1100, one_in: 5, lifts_one_in: 3)
  for number in 1..=frame_count {
    if rng.below(30) == 0 {
      mapper.discard_previews()
      model.discard()
    }

    while mapper.previews_waiting() < ahead - rng.below(2) {
      if rng.below(12) == 0 { showing = rng.below(pictures.size) }
      picture = pictures[if rng.below(4) == 0 { rng.below(pictures.size) } else { showing }]
      scene = any_mark(edit rng, same: 4, unknown: 19)
      mapper.preview(picture.frame, scene)
      model.film.push(Entry { picture, scene })
    }

    if has_caps {
      change_cap(edit mapper, caps, number)
      model.cap = cap_at(caps, number)
    }

    picture = if rng.below(10) > 0 and model.film.get(model.fitted.size) is some(entry) {
      entry.picture
    } else {
      pictures[rng.below(pictures.size)]
    }

    scene = any_mark(edit rng, same: 4, unknown: 19)
    var frame = copy picture.frame
    settings = mapper.fit(edit frame, scene)
    expect (settings.curve, settings.change) == model.fit(picture, scene)
    expect mapper.previews_waiting() == model.film.size - model.fitted.size
    expect mapper.cap() == model.cap
  }
}
