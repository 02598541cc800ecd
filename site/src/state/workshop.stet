// The design that the player is working on.
import ../rules/lessons

pub var design = lessons.first_design()
