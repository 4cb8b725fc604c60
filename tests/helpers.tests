// Short ways to write what the tests pass to the library, and what they expect back.

import ../crossing { Axle, Spot, Vehicle }
import ../wagon { Beam, Bridge }

pub const nan = 0.0 / 0.0
pub const huge = F64.max_value()

pub fn beams_at(positions: [i32], permanent_weight: F64 = 0.0) -> List<Beam> {
  positions.map(position => Beam { position, permanent_weight })
}

// Makes a bridge whose model reads its answers from `lines[timber][beam]`.
pub fn bridge_of(beams: [Beam], lines: [List<F64>]) -> Bridge {
  Bridge.new(beams, i32(lines.size), (beam, edit forces) => {
    for timber, line in lines { forces[timber] = line[beam] }
    true
  })
}

// Each pair is an axle's offset and its weight.
pub fn vehicle_of(axles: [(i32, F64)]) -> Vehicle {
  Vehicle { axles: axles.map(((offset, weight)) => Axle { offset, weight }) }
}

pub fn on(position: Int) -> Spot { Spot { position, is_on_bridge: true } }
pub fn off(position: Int) -> Spot { Spot { position, is_on_bridge: false } }
