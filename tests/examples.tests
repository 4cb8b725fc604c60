// The bridges and loads that the worked examples of judging share, and ways to read a verdict.

import ../crossing { AxleIndex, Vehicle }
import ../crowd { Patch, Stretch }
import ../demand { Capacity }
import ../envelope { Extreme }
import ../influence { Sense }
import ../verdict { Judgment, Verdict }
import ../wagon { Beam, Bridge }
import ./helpers { bridge_of, vehicle_of }

pub const cart = vehicle_of([(0, 2000.0), (90, 5000.0)])
pub const sidewalk = Patch { from: 0, to: 240, weight_per_length: 10.0 }
pub const whole_sidewalk = Stretch { patch: 0, from: 0.0, to: 240.0 }
pub const post = 0
pub const brace = 1

// By default, the cart crosses a bridge with a post and a brace. `lines[timber][beam]` is an
// answer.
pub data Case {
  beams: List<(i32, F64)> = [(0, 500.0), (120, 1000.0), (240, 500.0)],
  lines: List<List<F64>> = [[0.0, 1.0, 0.0], [0.0, -2.0, 0.0]],
  capacities: List<Capacity> = [
    Capacity { tension: 12_000.0, compression: 0.0 },
    Capacity { tension: 0.0, compression: 18_500.0 },
  ],
  extra_forces: List<F64> = [0.0, 0.0],
  vehicles: List<Vehicle> = [cart],
  impacts: List<F64> = [0.0],
  patches: List<Patch> = [],
  fixed_axles: List<AxleIndex> = [],
}

pub fn Case.deck(self) -> List<Beam> {
  @beams.map(((position, permanent_weight)) => Beam { position, permanent_weight })
}

pub fn Case.bridge(self) -> Bridge { bridge_of(@deck(), @lines) }

pub fn Case.judge(self) -> Judgment { @judge_on(@bridge()) }

pub fn Case.judge_on(self, bridge: Bridge) -> Judgment {
  if @fixed_axles.is_empty() {
    bridge.judge(@vehicles, @patches, @capacities, @extra_forces, @impacts)
  } else {
    bridge.judge_rigs(@vehicles, @patches, @capacities, @extra_forces, @impacts, @fixed_axles)
  }
}

pub fn Case.add_timber(edit self, line: [F64], tension: F64, compression: F64) {
  @lines.push(line)
  @capacities.push(Capacity { tension, compression })
  @extra_forces.push(0.0)
}

pub fn Case.verdicts(self) -> List<Verdict> {
  :open(verdicts) = @judge() else panic("the bridge isn't open")
  expect verdicts.size == @vehicles.size
  verdicts
}

// Names the axles at these indexes.
pub fn fixing(axles: [Int], vehicle: Int = 0) -> List<AxleIndex> {
  axles.map(axle => AxleIndex { vehicle, axle })
}

pub const towed_cart = Case { fixed_axles: fixing([0]) }

// The rig's load relieves this timber, when its fixed axle is on the middle beam.
pub const long_bridge = Case {
  beams: [(0, 0.0), (100, 0.0), (200, 0.0), (300, 0.0), (400, 0.0)],
  lines: [[0.0, -1.0, 1.0, -1.0, 0.0]],
  capacities: [Capacity { tension: 5000.0, compression: 20_000.0 }],
  extra_forces: [0.0],
  vehicles: [vehicle_of([(0, 8000.0), (100, 4000.0)])],
  fixed_axles: fixing([0]),
}

// A post that's relieved by a load on either side of it, under a light axle and a heavy one.
pub fn relieved_post(tension: F64, fixed_axle: Int) -> Case {
  Case {
    beams: [(0, 0.0), (100, 0.0), (200, 0.0)],
    lines: [[-0.5, 1.0, -0.5]],
    capacities: [Capacity { tension, compression: 1e6 }],
    extra_forces: [0.0],
    fixed_axles: fixing([fixed_axle]),
  }
}

// A weightless bridge with just a post, under two axles that are never on it together.
pub fn lone_post(answer: F64, capacity: F64, axle_weight: F64) -> Case {
  Case {
    beams: [(0, 0.0), (1, 0.0)],
    lines: [[answer, answer]],
    capacities: [Capacity { tension: capacity, compression: capacity }],
    extra_forces: [0.0],
    vehicles: [vehicle_of([(0, axle_weight), (2, axle_weight)])],
  }
}

// The governing timber and sense, the factor to five places, and the posted weight.
pub fn summary(verdict: Verdict) -> (Int, Sense, F64, F64) {
  found = verdict.governing else panic("nothing limits it")
  (found.timber, found.sense, found.factor.round_to(5), found.posted_weight)
}

// The least weight and the posted one.
pub fn weights_of(verdict: Verdict) -> (F64?, F64) {
  found = verdict.governing else panic("nothing limits it")
  (found.least_weight, found.posted_weight)
}

pub fn extreme_of(verdict: Verdict) -> Extreme {
  verdict.governing?.extreme else panic("nothing limits it")
}

// A timber's own factor, to five places.
pub fn limit_of(verdict: Verdict, timber: Size) -> (F64, Sense)? {
  verdict.timbers[timber].map(limit => (limit.factor.round_to(5), limit.sense))
}
