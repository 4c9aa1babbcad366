# shedqueue

A queue that absorbs brief bursts in arrival order, switches to newest first under standing
overload, and hands back every item that it drops. SPEC.md describes it.
