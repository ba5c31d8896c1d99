// Undo for very large grids of any cell type.

pub module

import ./area
import ./cells

pub type Area = area.Area
pub type Coordinate = area.Coordinate
pub trait Cell = cells.Cell
pub type Slot = cells.Slot
