// Real and complex dense matrices, with decompositions and least squares. Every solution comes with
// its backward error and a condition estimate.

pub module

import ./src/complex
import ./src/scalar

pub type Complex = complex.Complex
pub trait Scalar = scalar.Scalar
