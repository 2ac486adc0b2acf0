// Tests a function whose right answers nobody knows, by how its output responds when its input is
// transformed.

pub module

import ./ratio

pub type Ratio = ratio.Ratio
