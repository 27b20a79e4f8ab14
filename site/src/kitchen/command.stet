import ../rules/griddle { Flame }

// What a button or a key asks for. The cook does his chores by the same commands.
pub type Command =
  | crack_egg
  | pour_gravy
  | taste
  | set_flame(Flame)
  | serve
  | next_order
  | call_cook
