// The map that's being worked on.
import ../rules/samples { Sample }

pub var flow = Sample.everyday.flow()
