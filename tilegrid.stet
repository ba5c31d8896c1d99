// Undo for very large grids of any cell type.

pub module

import ./area

pub type Area = area.Area
pub type Coordinate = area.Coordinate
