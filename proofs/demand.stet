// Says what it means for a timber's demands to be worked out truly, and shows that impact leaves
// the worst position the worst.

part of demand

pub spec fn Timber.has_passes(self, count: Int) -> Bool {
  @tension.passes.size == count and @compression.passes.size == count
}

pub spec fn Demand.is_finite(self) -> Bool {
  @capacity.is_finite()
    and @standing.force.is_finite()
    and every pass in @passes { pass.force.is_finite() }
}

pub spec fn Timber.is_finite(self) -> Bool { @tension.is_finite() and @compression.is_finite() }

// Whether no position with an axle at a beam is worse than the pass, and its placement causes it.
pub spec fn Pass.is_worst(
  self,
  sense: Sense,
  line: Line,
  vehicle: Vehicle,
  index: Int,
  impact: F64,
) -> Bool {
  @force.is_finite()
    and every spots: List<Spot> {
      if crossing.is_layout_at_beam(spots, vehicle, line) {
        force = force_from(spots, vehicle, impact, line)
        if sense is :tension { force <= @force } else { force >= @force }
      }
    }
    and if @placement is some(placed) {
      placed.vehicle == index
        and crossing.is_layout_of(placed.axles, vehicle, placed.heading, line)
        and identical(@force, force_from(placed.axles, vehicle, impact, line))
    } else {
      @force == 0.0
    }
}

// Whether the standing force is the permanent force and the worst crowd's, and nothing else.
pub spec fn Demand.stands_truly(self, line: Line, permanent: F64, patches: [Patch]) -> Bool {
  @standing.adds_up(permanent, @sense)
    and @standing.has_worst_crowd(line, patches, @sense)
    and identical(@standing.force, permanent + 0.0 + @standing.from_crowd)
}

// Whether the passes are those of the first `count` vehicles.
pub spec fn Demand.passes_truly(
  self,
  line: Line,
  vehicles: [Vehicle],
  impacts: [F64],
  count: Int,
) -> Bool {
  @passes.size == count
    and count <= vehicles.size
    and count <= impacts.size
    and every index, pass in @passes {
      pass.is_worst(@sense, line, vehicles[index], index, impacts[index])
    }
}

pub spec fn Timber.is_true(
  self,
  line: Line,
  loads: Loads,
  impacts: [F64],
  capacity: Capacity,
) -> Bool {
  identical(@line, line)
    and @tension.sense is :tension
    and @compression.sense is :compression
    and identical(@tension.capacity, capacity.tension)
    and identical(@compression.capacity, capacity.compression)
    and @tension.stands_truly(line, loads.permanent, loads.patches)
    and @compression.stands_truly(line, loads.permanent, loads.patches)
    and @tension.passes_truly(line, loads.vehicles, impacts, impacts.size)
    and @compression.passes_truly(line, loads.vehicles, impacts, impacts.size)
}

proof fn impact_keeps_order(low: F64, high: F64, impact: F64) {
  require low <= high and low.is_finite() and high.is_finite()
  require impact >= 0.0 and impact.is_finite()
  claim low + low * impact <= high + high * impact

  prove low * impact <= high * impact
  prove low + low * impact <= high + low * impact <= high + high * impact
}
