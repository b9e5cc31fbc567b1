// Works out which bits of a function's values are known and which are needed, and uses that to
// delete, combine and narrow its instructions. README.md describes the machine.

pub module

import ./machine/operations
import ./machine/word

pub type Width = word.Width
pub type Operator = operations.Operator
pub type Field = operations.Field
