// Builds SVG drawings that work out their own frame.

pub module

import ./geometry/bounds
import ./geometry/numbers
import ./geometry/transform

pub type Bounds = bounds.Bounds
pub type Frame = bounds.Frame
pub type Problem = numbers.Problem
pub type Transform = transform.Transform
