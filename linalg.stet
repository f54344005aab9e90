// Real and complex dense matrices, with decompositions and least squares. Every solution comes with
// its backward error and a condition estimate.

pub module

import ./src/complex
import ./src/error
import ./src/matrix
import ./src/scalar
import ./src/solution

pub type Complex = complex.Complex
pub trait Scalar = scalar.Scalar
pub type Matrix<T: Scalar> = matrix.Matrix<T>
pub type Step = matrix.Step

pub type Solution<T: Scalar> = solution.Solution<T>

pub type Error = error.Error
pub type Shape = error.Shape
pub type Position = error.Position
