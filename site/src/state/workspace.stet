// The map that's being worked on.
import ../rules/samples { Sample }

pub var flow = Sample.everyday.flow()

pub const max_depth = 24
pub type Depth = Int where 1 <= it <= max_depth

// How many taps the check explores.
pub var depth: Depth = 12

pub fn set_depth(depth: Depth) { @depth = depth }
