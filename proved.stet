// Rules about more than one call. This file is only here for its proofs.

import ./centerline { Cell, Grid, WhiskerRatio, find, thin }

pub proof fn thinning_again_changes_nothing(shape: Grid, pins: [Cell]) {
  claim if thin(shape, pins) returns lines {
    if thin(lines, pins) returns again { again == lines }
  }
}

pub proof fn thinning_a_centerline_changes_nothing(shape: Grid, pins: [Cell], ratio: WhiskerRatio) {
  claim if find(shape, pins, ratio) returns line {
    if thin(line.grid, pins) returns again { again == line.grid }
  }
}
