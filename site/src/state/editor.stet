// The show that's being edited.
import ../rules/examples { Example }

pub live show = Example.sweep.show()
