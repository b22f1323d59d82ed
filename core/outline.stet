// Sums up a frame that's still to come. The ceiling that it can afford depends on the knee, which
// isn't known yet, so this keeps enough of a survey to find that for any knee.

part of choosing

pub type Outline {
  pub readonly brightest: u32,
  // A frame that's within the budget under every curve needs none.
  loads: Loads?,
}

// Bounds on a frame's load. Only the bins from `first_bin` up can be above a knee.
type Loads {
  pixel_count: Size,
  under_dim_curve: i128,
  // The knee is usually there, so this saves adding up the bins for each frame that's fitted.
  under_lowest_knee: i128,
  below_first_bin: i128,
  first_bin: bins.Bin,
  by_bin: List<i128>,
}
  claim @first_bin + @by_bin.size <= bins.count
  claim 0 <= @under_dim_curve
    and @under_lowest_knee <= 1 << 120
    and 0 <= @below_first_bin <= 1 << 118
  claim every load in @by_bin { 0 <= load <= 1 << 102 }

// The guess only saves time. A frame that's within the budget needs less of a survey.
pub fn Outline.of(frame: Frame, panel: Panel, is_likely_costly: Bool) -> Outline {
  spec pixels = frame.pixels()
  claim result.is_of(panel, pixels)

  if not is_likely_costly {
    quick = Survey.of(frame, panel.costs, lowest_knee(panel))
    if affords_every_curve(panel, quick) {
      outline = Outline { brightest: quick.brightest, loads: none }
      proof outline_is_true(outline, panel, quick, pixels)
      return outline
    }
  }

  // A ceiling below the peak changes every tone above the dark ones, so those all need their bins.
  survey = Survey.of(frame, panel.costs, dark_limit(panel))
  loads = if affords_every_curve(panel, survey) { none } else { Loads.of(survey, panel) }
  outline = Outline { brightest: survey.brightest, loads }
  proof outline_is_true(outline, panel, survey, pixels)
  outline
}

// Whether it gives the same ceiling as these pixels do, for every knee. It's never costly if the
// panel can show them as they are.
pub spec fn Outline.is_of(self, panel: Panel, pixels: [Pixel]) -> Bool {
  fits = @brightest <= panel.peak() and panel.affords(panel.costs.total_load(pixels), pixels.size)
  @brightest == picture.highest_level(pixels)
    and not (fits and @is_costly())
    and every knee in lowest_knee(panel)..=panel.peak() {
      @affordable_ceiling(panel, knee) == plain_ceiling(bright_curve(panel, knee), panel, pixels)
    }
}

// Whether some curve would take the frame over the budget.
pub fn Outline.is_costly(self) -> Bool { @loads is not none }

// What the frame's survey will give when it's fitted with this knee.
pub fn Outline.affordable_ceiling(self, panel: Panel, knee: PanelLight) -> PanelLight {
  require lowest_knee(panel) <= knee <= panel.peak()
  claim 2 * dark_limit(panel) <= result <= panel.peak()
  claim never panics

  loads = @loads else return panel.peak()
  bright_load = if knee == lowest_knee(panel) {
    loads.under_lowest_knee
  } else {
    loads.at_most(bright_curve(panel, knee))
  }

  ceiling_between(panel, loads.under_dim_curve, bright_load, panel.allowed_load(loads.pixel_count))
}

fn affords_every_curve(panel: Panel, survey: Survey) -> Bool {
  proved require survey.is_in_range()

  load_at_most(bright_curve(panel, panel.peak()), survey) <= panel.allowed_load(survey.pixel_count)
}

fn Loads.of(survey: Survey, panel: Panel) -> Loads {
  proved require survey.is_in_range()
  claim result.are_of(survey, panel)

  knee = lowest_knee(panel)
  first_bin = Int(bins.of(u32(knee)))
  end = max(first_bin, (survey.loads.find_last_where(load => load != 0) else -1) + 1)
  below = survey.loads[..first_bin]
  proof sum_is_in_range(below)
  Loads {
    pixel_count: survey.pixel_count,
    under_dim_curve: load_at_most(dim_curve(panel, knee), survey),
    under_lowest_knee: load_at_most(bright_curve(panel, knee), survey),
    below_first_bin: survey.unmarked_load + below.sum(),
    first_bin,
    by_bin: copy survey.loads[first_bin..end],
  }
}

// `load_at_most`, for a curve that saves no power.
fn Loads.at_most(self, curve: Curve) -> i128 {
  claim result == @bound(curve, @by_bin.size) and result <= 1 << 120
  claim never panics

  var total = @below_first_bin
  for i, load in @by_bin {
    invariant total == @bound(curve, i) and 0 <= total <= (1 << 118) + i * (1 << 102)

    total += bin_load_at_most(curve, @first_bin + i, load)
  }

  total
}
