// Divides a mesh's attributes among interleaved vertex buffers to suit the passes that draw it.

pub module

import ./src/inputs
import ./src/problem

pub type Attribute = inputs.Attribute
pub type Mesh = inputs.Mesh
pub type Pass = inputs.Pass
pub type Limits = inputs.Limits
pub type Problem = problem.Problem
