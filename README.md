# histories
Draws complete histories of a system that jumps between states, which are consistent with occasional and possibly vague observations.
