// Says what a judgment has to mean for each timber, in terms of the caller's own numbers.

part of verdict

// One timber in one sense. Its permanent force includes the extra force.
pub spec data Side {
  timber: Int,
  sense: Sense,
  capacity: F64,
  line: Line,
  permanent: F64,
  patches: List<Patch>,
}

spec fn Side.size_of(self, force: F64) -> F64 {
  if @sense is :tension { force } else { -force }
}

spec fn Side.bears(self, force: F64) -> Bool { @size_of(force) <= @capacity }

// The force with no vehicle, and the worst crowd.
spec fn Side.with_crowd(self) -> F64 {
  @permanent + 0.0 + crowd.worst_force(@line, @patches, @sense, @patches.size)
}

spec fn Side.is_worst_crowd(self, stretches: [Stretch]) -> Bool {
  crowd.is_worst_layout(stretches, @line, @patches, @sense)
}

// Whether a demand was worked out from this side's numbers.
pub spec fn Side.gives(self, found: Demand, vehicles: [Vehicle], impacts: [F64]) -> Bool {
  found.sense == @sense
    and identical(found.capacity, @capacity)
    and found.stands_truly(@line, @permanent, @patches)
    and found.passes_truly(@line, vehicles, impacts, vehicles.size)
}

// Whether the overloads have this side just if it can't bear `force`, and give that force.
spec fn Side.is_listed_rightly(self, overloads: [Overload], force: F64) -> Bool {
  @bears(force) != (any each in overloads { each.timber == @timber and each.sense == @sense })
    and every each in overloads {
      if each.timber == @timber and each.sense == @sense { identical(each.force, force) }
    }
}

// Whether the bridge is closed for the first reason that this side gives, or an earlier one.
pub spec fn Judgment.closes_rightly_for(self, side: Side) -> Bool {
  match self {
    :unanswered(_) | :overflow(_) => true
    :closed_under_own_weight(overloads) => side.is_listed_rightly(overloads, side.permanent)
    :closed_under_crowd(overloads) => {
      side.bears(side.permanent)
        and side.is_listed_rightly(overloads, side.with_crowd())
        and every each in overloads {
          if each.timber == side.timber and each.sense == side.sense {
            side.is_worst_crowd(each.stretches)
          }
        }
    }
    :open(_) => side.bears(side.permanent) and side.bears(side.with_crowd())
  }
}

// Whether a closed bridge has an overload to show for it, and lists only timbers that it has.
pub spec fn Judgment.has_cause(self, timber_count: Int) -> Bool {
  if self is (:closed_under_own_weight(overloads) | :closed_under_crowd(overloads)) {
    overloads.size > 0 and every each in overloads { each.timber < timber_count }
  }
}
