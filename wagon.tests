import ./envelope { Placement }
import ./tests/helpers { beams_at, bridge_of, huge, nan, off, on, vehicle_of }

test "the model is asked once about each beam" {
  var asked = List<Int>()
  _ = Bridge.new(beams_at([0, 10, 25]), 4, (beam, edit forces) => {
    asked.push(beam)
    forces.size == 4
  })

  expect asked == [0, 1, 2]
}

test "a timber's line and permanent force come from its own answers" {
  beams = [Beam { position: 0, permanent_weight: 8.0 }, Beam { position: 9, permanent_weight: 2.0 }]
  bridge = bridge_of(beams, [[0.0, 0.0], [0.5, -4.0]])
  expect bridge.line_of(1).points
    == [Point { position: 0, force: 0.5 }, Point { position: 9, force: -4.0 }]

  expect bridge.permanent_force(1) == -4.0
}

test "a NaN or an infinity is a gap for its timber alone" {
  bad = each(nan, F64.infinity(), -F64.infinity())
  bridge = bridge_of(beams_at([0, 10, 20]), [[0.0, bad, bad], [0.0, 1.0, 0.0]])
  expect bridge.first_gap(0) == 1 and bridge.first_gap(1) is none
}

test "a slot that the model leaves alone is a gap" {
  bridge = Bridge.new(beams_at([0, 10, 20]), 2, (beam, edit forces) => {
    forces[0] = 1.0
    if beam != 2 { forces[1] = 1.0 }
    true
  })

  expect bridge.first_gap(0) is none and bridge.first_gap(1) == 2
}

test "what a model wrote before it gave up is a gap" {
  bridge = Bridge.new(beams_at([0, 10, 20]), 2, (beam, edit forces) => {
    forces.fill(1.0)
    beam != 1
  })

  expect bridge.first_gap(0) == 1 and bridge.first_gap(1) == 1
}

fn unasked_bridge(beams: [Beam], timber_count: i32) -> Bridge {
  Bridge.new(beams, timber_count, (_, edit _forces) => panic("the model was asked"))
}

test "a bad bridge is refused before the model is asked" {
  expect unasked_bridge(beams_at([0]), 1) fails :too_few_beams
  expect unasked_bridge(beams_at([0, 10, 10]), 1) fails :beam_out_of_order(2)
  expect unasked_bridge(beams_at([10, 0]), 1) fails :beam_out_of_order(1)
  expect unasked_bridge(beams_at([0, 10]), each(0, -1)) fails :no_timbers

  weight = each(-1.0, nan, F64.infinity())
  expect unasked_bridge(beams_at([0, 10], weight), 1) fails :bad_permanent_weight(0)
}

// Rates a bridge that has one timber.
fn envelope_of(beams: [Beam], line: [F64], vehicles: [Vehicle], patches: [Patch] = []) -> Envelope {
  [:rated(found)] = bridge_of(beams, [line]).rate(vehicles, patches) else panic("it wasn't rated")
  found
}

const cart = vehicle_of([(0, 2.0), (4, 8.0)])

test "the heavy axle goes on the peak, and the light one on the gentler side" {
  early = envelope_of(beams_at([0, 8, 24]), [0.0, 1.0, 0.0], [cart]).tension
  expect early.force == 8.0 + 2.0 * 0.75
  expect early.placement == Placement { vehicle: 0, heading: :forward, axles: [on(12), on(8)] }

  late = envelope_of(beams_at([0, 16, 24]), [0.0, 1.0, 0.0], [cart]).tension
  expect late.force == early.force
  expect late.placement == Placement { vehicle: 0, heading: :backward, axles: [on(12), on(16)] }
}

test "permanent weight is in both extremes, even one that no vehicle adds to" {
  found = envelope_of(beams_at([0, 8, 24], 100.0), [0.0, -1.0, 0.0], [cart])
  expect found.compression.force == -109.5
  expect found.compression.from_permanent == -100.0 and found.compression.from_vehicle == -9.5
  expect found.tension.force == -100.0 and found.tension.placement is none
}

test "with no vehicles, there's just the permanent weight" {
  found = envelope_of(beams_at([0, 8], 3.0), [1.0, 1.0], [])
  expect found.tension.force == 6.0 and found.compression == found.tension
}

test "a vehicle that's longer than the bridge keeps its length" {
  long = vehicle_of([(0, 2.0), (100, 8.0)])
  found = envelope_of(beams_at([0, 8, 24]), [0.0, 1.0, 0.0], [long]).tension
  expect found.force == 8.0 and found.placement?.axles == [off(108), on(8)]
}

test "the worst place can have a relieving axle a hair off the end" {
  // With both axles on beams the force is 0, and with the front one gone it's 8.
  even = vehicle_of([(0, 8.0), (4, 8.0)])
  found = envelope_of(beams_at([0, 4, 8]), [-1.0, 1.0, -1.0], [even]).tension
  expect found.force == 8.0 and found.placement?.axles == [off(8), on(4)]
}

test "a vehicle that's exactly as long as the bridge can't be off both ends at once" {
  spanning = vehicle_of([(0, 1.0), (4, 8.0), (8, 2.0)])
  found = envelope_of(beams_at([-4, 0, 4]), [-1.0, 1.0, -1.0], [spanning])
  expect found.tension.force == 8.0 - 1.0
  expect found.tension.placement?.axles == [on(4), on(0), off(-4)]
}

test "a tie goes to the earlier vehicle, and then to the forward heading" {
  expect envelope_of(beams_at([0, 8, 16]), [0.0, 1.0, 0.0], [cart]).tension.placement?.heading
    == :forward

  // The cart only does its worst here going backward, and its mirror image going forward.
  mirrored = vehicle_of([(0, 8.0), (4, 2.0)])
  found = envelope_of(beams_at([0, 16, 24]), [0.0, 1.0, 0.0], [cart, mirrored]).tension
  expect found.placement?.vehicle == 0 and found.placement?.heading == :backward
}

test "each extreme names its own worst vehicle, and the first of any that tie" {
  heavy = vehicle_of([(0, 9.0)])
  found = envelope_of(beams_at([0, 1, 2, 50]), [0.0, 1.0, -1.0, -1.0], [heavy, cart, cart])
  expect found.tension.force == 9.0 and found.tension.placement?.vehicle == 0
  expect found.compression.force == -10.0 and found.compression.placement?.vehicle == 1
}

test "a timber with a gap isn't rated, even if nothing loads that beam" {
  bridge = bridge_of(beams_at([0, 8, 24]), [[0.0, 1.0, nan], [0.0, 1.0, 0.0]])
  expect bridge.rate([], []) is [:unanswered(2), :rated(_)]
  expect bridge.rate([cart], []) is [:unanswered(2), :rated(_)]
}

test "a force that overflows isn't passed over" {
  lines: List<List<F64>> = [[huge, -huge], [1.0, 1.0]]
  expect bridge_of(beams_at([0, 4]), lines).rate([cart], []) is [:overflow, :rated(_)]
  expect bridge_of(beams_at([0, 4], 2.0), lines).rate([], []) is [:overflow, :rated(_)]
}

test "the farthest beams and axles stay exact" {
  (low, high) = (i32.min_value(), i32.max_value())
  longest = vehicle_of([(low, 1.0), (high, 2.0)])
  found = envelope_of(beams_at([low, high]), [1.0, 1.0], [longest]).tension
  expect found.force == 3.0 and found.placement?.axles == [on(high), on(low)]
}

test "the heaviest loads that are promised a rating get one, on the longest bridge" {
  (low, high, limit) = (i32.min_value(), i32.max_value(), 1e100)
  vehicles = List.filled(20, vehicle_of([(0, limit), (1, limit), (high, limit)]))
  patches = List.filled(20, Patch { from: low, to: high, weight_per_length: limit })
  bridge =
    bridge_of(beams_at([low, 0, high], limit), [[limit, limit, each(limit, -limit, -1e-300)]])
  expect bridge.rate(vehicles, patches) is [:rated(_)]
}

test "larger answers and weights are rated too, until a force overflows" {
  // A power of two scales a force exactly. The last leaves it within a factor of 3 of the limit.
  scale = F64(2.0).powi(each(60, 200, 600, 1016))
  (answer, weight) = each((scale, 1.0), (-scale, 1.0), (1.0, scale), (-1.0, scale))
  found = envelope_of(
    beams_at([0, 8, 24], 100.0 * weight),
    [0.0, answer, 0.0],
    [vehicle_of([(0, 2.0 * weight), (4, 8.0 * weight)])],
    [Patch { from: 0, to: 24, weight_per_length: 0.5 * weight }],
  )

  worst = if answer > 0.0 { found.tension } else { found.compression }
  expect worst.force == (100.0 + 9.5 + 6.0) * answer * weight
}

test "a step that overflows costs the rating, even if the whole force would fit" {
  expect bridge_of(beams_at([0, 1, 2], 1.0), [[huge, huge, -huge]]).rate([], []) is [:overflow]

  crush = Patch { from: 0, to: 1, weight_per_length: huge }
  expect bridge_of(beams_at([0, 1]), [[3.0, -3.0]]).rate([], [crush]) is [:overflow]
}

test "a bad vehicle is refused" {
  bridge = bridge_of(beams_at([0, 8]), [[1.0, 1.0]])
  expect bridge.rate([cart, vehicle_of([])], []) fails :no_axles(1)

  gaps_for_offsets = vehicle_of([(0, 1.0), (14, 1.0), (each(4, 14), 1.0)])
  expect bridge.rate([cart, gaps_for_offsets], []) fails :axle_out_of_order(AxleIndex {
    vehicle: 1,
    axle: 2,
  })

  badly_weighed = vehicle_of([(0, 1.0), (4, each(-1.0, nan, F64.infinity()))])
  expect bridge.rate([badly_weighed], []) fails :bad_axle_weight(AxleIndex { vehicle: 0, axle: 1 })
}

test "a crowd adds to the vehicle and the permanent weight" {
  sidewalk = Patch { from: 0, to: 24, weight_per_length: 0.5 }
  found = envelope_of(beams_at([0, 8, 24], 100.0), [0.0, 1.0, 0.0], [cart], [sidewalk])
  expect found.tension.force == 100.0 + 9.5 + 6.0 and found.tension.from_crowd == 6.0
  expect found.tension.stretches.map(stretch => (stretch.from, stretch.to)) == [(0.0, 24.0)]
  expect found.compression.force == 100.0 and found.compression.stretches.is_empty()
}

test "a crowd's force that overflows isn't passed over" {
  crush = Patch { from: 0, to: 8, weight_per_length: F64.max_value() }
  expect bridge_of(beams_at([0, 8]), [[4.0, each(4.0, -4.0)]]).rate([], [crush]) is [:overflow]
}

test "a bad patch is refused" {
  bridge = bridge_of(beams_at([0, 8]), [[1.0, 1.0]])
  good = Patch { from: 0, to: 8, weight_per_length: 1.0 }
  expect bridge.rate([], [good, Patch { ..good, from: 9 }]) fails :reversed_patch(1)

  weight_per_length = each(-1.0, nan, F64.infinity())
  expect bridge.rate([], [Patch { ..good, weight_per_length }]) fails :bad_patch_weight(0)
}

test "of several bad beams, the first is named" {
  var beams = beams_at([-30, -20, -10, 0, 10, 10, 5])
  expect unasked_bridge(beams, 0) fails :beam_out_of_order(5)

  beams[6].permanent_weight = nan
  expect unasked_bridge(beams, 1) fails :beam_out_of_order(5)

  beams[4].permanent_weight = -1.0
  expect unasked_bridge(beams, 1) fails :bad_permanent_weight(4)
}

test "of several bad vehicles and patches, the first is named" {
  bridge = bridge_of(beams_at([0, 8]), [[1.0, 1.0]])
  good = Patch { from: 0, to: 8, weight_per_length: 1.0 }
  patches = [good, good, Patch { ..good, weight_per_length: -1.0 }, Patch { ..good, from: 9 }]
  expect bridge.rate([cart], patches) fails :bad_patch_weight(2)

  muddled = vehicle_of([(0, 1.0), (4, -1.0), (2, 1.0)])
  first = AxleIndex { vehicle: 2, axle: 1 }
  expect bridge.rate([cart, cart, muddled, vehicle_of([])], patches) fails :bad_axle_weight(first)
}
