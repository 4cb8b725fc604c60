// Says what a timber's reserve and allowance are, and what factor they give a vehicle.

part of demand

// The force from a vehicle whose axles are at `spots`, with its impact.
pub spec fn force_from(spots: [Spot], vehicle: Vehicle, impact: F64, line: Line) -> F64 {
  at_rest = crossing.force_from(spots, vehicle, line, spots.size)
  at_rest + at_rest * impact
}

// Whether `size` is that of the vehicle's largest force, either way.
spec fn is_largest(size: F64, line: Line, vehicle: Vehicle, impact: F64) -> Bool {
  is_reached = size == 0.0 or any placed: Placement {
    crossing.is_layout_of(placed.axles, vehicle, placed.heading, line)
      and force_from(placed.axles, vehicle, impact, line).abs() == size
  }

  is_reached and every spots: List<Spot> {
    if crossing.is_layout_at_beam(spots, vehicle, line) {
      force_from(spots, vehicle, impact, line).abs() <= size
    }
  }
}

// One timber in one sense, in the caller's own numbers. Its permanent force includes the extra
// force.
pub spec data Side {
  timber: Int,
  sense: Sense,
  capacity: F64,
  line: Line,
  permanent: F64,
  patches: List<Patch>,
}

spec fn Side.size_of(self, force: F64) -> F64 {
  if @sense is :tension { force } else { -force }
}

// The force with no vehicle, and the crowd that's worst in `sense`. The 0.0 is the absent vehicle's
// part of the sum. It turns -0.0 into 0.0, as the library's sum does, and `identical` tells those
// apart.
spec fn Side.with_crowd_for(self, sense: Sense) -> F64 {
  @permanent + 0.0 + crowd.worst_force(@line, @patches, sense, @patches.size)
}

pub spec fn Side.with_crowd(self) -> F64 { @with_crowd_for(@sense) }

// README.md gives this number, so it isn't taken from the code.
pub const stated_share = 1e-11

// What's forgiven with no vehicle. It comes from the largest force either way.
spec fn Side.standing_allowance(self) -> F64 {
  stated_share * max(@with_crowd_for(:tension).abs(), @with_crowd_for(:compression).abs())
}

// Whether `allowance` is that, and the same share of the vehicle's largest force either way.
pub spec fn Side.is_allowance(self, allowance: Allowance, candidate: Candidate) -> Bool {
  identical(allowance.standing, @standing_allowance()) and any largest: F64 {
    is_largest(largest, @line, candidate.vehicle, candidate.impact)
      and identical(allowance.vehicle, stated_share * largest)
  }
}

pub spec fn Side.bears(self, force: F64) -> Bool {
  @size_of(force) - @capacity <= @standing_allowance()
}

pub spec fn Side.is_worst_crowd(self, stretches: [Stretch]) -> Bool {
  crowd.is_worst_layout(stretches, @line, @patches, @sense)
}

pub spec fn Side.reserve(self) -> F64 { @capacity - @size_of(@with_crowd()) }

// The factor for a vehicle's force of this size. It's infinite if the vehicle adds no force this
// way, or if that force and the reserve are both no more than rounding.
pub spec fn Side.factor_for(self, size: F64, allowance: Allowance) -> F64 {
  (reserve, forgiven) = (@reserve(), allowance.standing + allowance.vehicle)
  if not size > 0.0 or (size <= allowance.vehicle and reserve <= forgiven) { return F64.infinity() }
  max(reserve / size, if size - reserve <= forgiven { 1.0 } else { 0.0 })
}

// The size of the vehicle's force with its axles at `spots`.
pub spec fn Side.size_at(self, spots: [Spot], candidate: Candidate) -> F64 {
  @size_of(force_from(spots, candidate.vehicle, candidate.impact, @line))
}

// Whether no position with an axle at a beam gives a factor that's lower than `limit`'s.
pub spec fn Side.allows(self, limit: Limit?, candidate: Candidate, allowance: Allowance) -> Bool {
  every spots: List<Spot> {
    if crossing.is_layout_at_beam(spots, candidate.vehicle, @line) {
      (limit?.factor else F64.infinity()) <= @factor_for(@size_at(spots, candidate), allowance)
    }
  }
}

// What `Side.factor_for` means for crossing: on an open bridge, a force has a factor of at least 1
// just if it exceeds the reserve by no more than the allowance. The limits only bound the rounding.
pub proof fn only_rounding_is_cleared(side: Side, size: F64, allowance: Allowance) {
  (reserve, standing, vehicle) = (side.reserve(), allowance.standing, allowance.vehicle)

  require 0.0 <= standing <= 1e15 and stated_share * size <= vehicle <= 1e15
  require -standing <= reserve <= 1e15 and 1e-30 <= size <= 1e15

  claim (side.factor_for(size, allowance) >= 1.0) == (size - reserve <= standing + vehicle)

  prove if size <= vehicle { size - reserve <= size - -standing <= vehicle - -standing }
  prove vehicle - -standing == standing + vehicle
}

// What it means where the allowance plays no part: scaled by the factor, a force uses up the
// reserve, and scaled by less, it stays within it. The limits only bound the rounding.
pub proof fn factor_uses_up_reserve(reserve: F64, force: F64, scale: F64) {
  require 0.0 <= reserve <= 1e15 and 1e-30 <= force <= 1e15
  require 0.0 <= scale <= reserve / force

  rounding = reserve * 1e-14 + 1e-30
  claim (reserve / force * force - reserve).abs() <= rounding
  claim scale * force - reserve <= rounding
}
