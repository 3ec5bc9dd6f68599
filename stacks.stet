// An array machine for microscope stacks, whose axes are time, depth, color, row and column.

pub module

import ./machine/machine
import ./machine/recipe
import ./machine/refusal
import ./machine/shape
import ./machine/stack

pub type Length = shape.Length

pub type Axis = shape.Axis
pub type PixelType = stack.PixelType
pub type Pixels = stack.Pixels
pub type Stack = stack.Stack
pub type Recipe = recipe.Recipe
pub type Machine = machine.Machine
pub type Cost = machine.Cost
pub type Refusal = refusal.Refusal
pub type RefusedWrite = refusal.RefusedWrite
pub type Reason = refusal.Reason
