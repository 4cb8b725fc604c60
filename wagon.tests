const nan = 0.0 / 0.0

fn beams_at(positions: [i32], permanent_weight: F64 = 0.0) -> List<Beam> {
  positions.map(position => Beam { position, permanent_weight })
}

// Makes a bridge whose model reads its answers from `lines[timber][beam]`.
fn bridge_of(beams: [Beam], lines: [List<F64>]) -> Bridge {
  Bridge.new(beams, lines.size, (beam, edit forces) => {
    for timber, line in lines { forces[timber] = line[beam] }
    true
  })
}

test "the model is asked once about each beam" {
  var asked = List<Int>()
  _ = Bridge.new(beams_at([0, 10, 25]), 4, (beam, edit forces) => {
    asked.push(beam)
    forces.size == 4
  })

  expect asked == [0, 1, 2]
}

test "a timber's line and permanent force come from its own answers" {
  beams = [Beam { position: 0, permanent_weight: 8.0 }, Beam { position: 9, permanent_weight: 2.0 }]
  bridge = bridge_of(beams, [[0.0, 0.0], [0.5, -4.0]])
  expect bridge.line_of(1).points
    == [Point { position: 0, force: 0.5 }, Point { position: 9, force: -4.0 }]

  expect bridge.permanent_force(1) == -4.0
}

test "a NaN or an infinity is a gap for its timber alone" {
  bad = each(nan, F64.infinity(), -F64.infinity())
  bridge = bridge_of(beams_at([0, 10, 20]), [[0.0, bad, bad], [0.0, 1.0, 0.0]])
  expect bridge.first_gap(0) == 1 and bridge.first_gap(1) is none
}

test "a slot that the model leaves alone is a gap" {
  bridge = Bridge.new(beams_at([0, 10, 20]), 2, (beam, edit forces) => {
    forces[0] = 1.0
    if beam != 2 { forces[1] = 1.0 }
    true
  })

  expect bridge.first_gap(0) is none and bridge.first_gap(1) == 2
}

test "what a model wrote before it gave up is a gap" {
  bridge = Bridge.new(beams_at([0, 10, 20]), 2, (beam, edit forces) => {
    forces.fill(1.0)
    beam != 1
  })

  expect bridge.first_gap(0) == 1 and bridge.first_gap(1) == 1
}

fn unasked_bridge(beams: [Beam], timber_count: Int) -> Bridge {
  Bridge.new(beams, timber_count, (_, edit _forces) => panic("the model was asked"))
}

test "a bad bridge is refused before the model is asked" {
  expect unasked_bridge(beams_at([0]), 1) fails :too_few_beams
  expect unasked_bridge(beams_at([0, 10, 10]), 1) fails :beam_out_of_order(2)
  expect unasked_bridge(beams_at([10, 0]), 1) fails :beam_out_of_order(1)
  expect unasked_bridge(beams_at([0, 10]), each(0, -1)) fails :no_timbers

  weight = each(-1.0, nan, F64.infinity())
  expect unasked_bridge(beams_at([0, 10], weight), 1) fails :bad_permanent_weight(0)
}
