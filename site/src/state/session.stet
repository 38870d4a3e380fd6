// The plan that's open.
import ../rules/examples { Example }

pub var plan = Example.old_cushions.plan()
