# linalg
Real and complex dense matrices, with decompositions and least squares. Every solution comes with its
backward error and a condition estimate.
