// Thins a filled shape on a grid to a branching centerline with local widths.

pub module

import ./grid

pub type Cell = grid.Cell
pub type Grid = grid.Grid
pub type PictureError = grid.PictureError
