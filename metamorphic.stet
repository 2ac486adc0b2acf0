// Tests a function whose right answers nobody knows, by how its output responds when its input is
// transformed.

pub module

import ./amount
import ./promise
import ./ratio
import ./relation

pub type Amount = amount.Amount
pub type Margin = amount.Margin
pub trait Measured = amount.Measured
pub type Tolerance = amount.Tolerance
pub type Bound = promise.Bound
pub type Effect = promise.Effect
pub type Promise = promise.Promise
pub type Ratio = ratio.Ratio
pub type Relation<Input: Owned> = relation.Relation<Input>
