// Rules about more than one call. This file is only here for its proofs.

import ./centerline { Cell, Grid, Tolerance, WhiskerRatio, find, thin }
import ./simplifying_rules { simplifies }

pub proof fn thinning_again_changes_nothing(shape: Grid, pins: [Cell]) {
  claim if thin(shape, pins) returns lines {
    if thin(lines, pins) returns again { again == lines }
  }
}

pub proof fn thinning_a_centerline_changes_nothing(
  shape: Grid,
  pins: [Cell],
  ratio: WhiskerRatio,
  tolerance: Tolerance,
) {
  claim if find(shape, pins, ratio, tolerance) returns line {
    if thin(line.grid, pins) returns again { again == line.grid }
  }
}

pub proof fn a_tolerance_drops_only_near_points(
  shape: Grid,
  pins: [Cell],
  ratio: WhiskerRatio,
  tolerance: Tolerance,
) {
  require tolerance > 0.0
  claim if find(shape, pins, ratio) returns whole {
    if find(shape, pins, ratio, tolerance) returns line {
      simplifies(line, whole, shape, tolerance)
    }
  }
}
