// Picks out the waiting frames that the curve should suit, and finds what they need.

import parallel

import ./blips
import ./choosing { Outline, dark_limit, lowest_knee }
import ./curve { Curve, PanelLight }
import ./cuts
import ./likeness { History, are_unlike }
import ./panel { Panel }
import ./previews { Preview }

pub data Plan {
  // Whether any are waiting, even in another scene.
  has_previews: Bool = false,
  frames: List<Frozen<Outline>> = [],
  // Where the scene's next known blip starts, among the waiting frames.
  next_blip: Size? = none,
}

// The rest of the scene, as far as it's been previewed, without its blips. The history has seen
// the frame that's being fitted, which is no longer waiting. If that frame is in a blip, its
// follower is this many frames on.
pub fn Plan.new(
  waiting: Deque<Preview>,
  history: History,
  frames_to_follower: Size,
  panel: Panel,
  frames_per_second: u16,
) -> Plan {
  require frames_to_follower <= waiting.size, not history.recent.is_empty()
  claim if waiting.is_empty() { result.frames.is_empty() and not result.has_previews }

  var plan = Plan { has_previews: not waiting.is_empty() }, position = frames_to_follower
  if position > 0 { plan.frames.push(waiting[position - 1].outline) }
  while position < waiting.size {
    decreases waiting.size - position

    preview = waiting[position]
    if preview.scene is :new { break }

    // The frame that's being fitted may not be the one that was previewed.
    is_steady = if position == 0 {
      not are_unlike(history.recent[0], preview.signature)
    } else {
      preview.is_like_previous
    }

    if not is_steady {
      before = if position == 0 { history.recent[0] } else { waiting[position - 1].signature }
      match blips.judge_run(before, waiting, position + 1, frames_per_second) {
        :blip(follower) => {
          plan.next_blip = plan.next_blip else position
          position = follower
        }
        :undecided => break
        :lasting => {
          if preview.scene is :unknown
              and cuts.will_seem_a_cut(waiting, position, history, panel, frames_per_second) {
            break
          }
        }
      }
    }

    plan.frames.push(waiting[position].outline)
    position += 1
  }

  plan
}

pub fn Plan.brightest(self) -> u32 {
  claim every frame in @frames { frame.brightest <= result }
  claim result == 0 or any frame in @frames { frame.brightest == result }

  @frames.map(frame => frame.brightest).max() else 0
}

// The highest ceiling that all of the frames can afford with this knee.
pub fn Plan.ceiling(self, panel: Panel, knee: PanelLight) -> PanelLight {
  require lowest_knee(panel) <= knee <= panel.peak()
  claim 2 * dark_limit(panel) <= result <= panel.peak()
  claim every frame in @frames { result <= frame.affordable_ceiling(panel, knee) }
  claim result == panel.peak()
    or any frame in @frames { result == frame.affordable_ceiling(panel, knee) }

  parallel.map(@frames, frame => frame.affordable_ceiling(panel, knee)).min() else panel.peak()
}

// Whether the panel could show all of the frames as they are.
pub spec fn Plan.fits(self, panel: Panel) -> Bool {
  every frame in @frames { frame.brightest <= panel.peak() and not frame.is_costly() }
}

// Whether this curve's ceiling is just what one of the frames can afford.
pub spec fn Plan.needs(self, panel: Panel, curve: Curve) -> Bool {
  lowest_knee(panel) <= curve.knee <= panel.peak()
    and any frame in @frames { frame.affordable_ceiling(panel, curve.knee) == curve.ceiling }
}
