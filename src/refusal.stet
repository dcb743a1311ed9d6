// Why an order can't be carried out.
pub table Refusal   | advice: Str {
  life_is_over      | "This voyage is over. Type hatch to begin the next."
  still_alive       | "This nautilus still needs its crew."
  no_such_chamber   | "There's no such chamber."
  dry_enough        | "That chamber is already that dry. To let liquid in, use flood."
  wet_enough        | "That chamber is already that full. To take liquid out, use pump."
  already_balanced  | "The nautilus already weighs just what water does."
  already_level     | "The shell is already as level as that chamber can make it."
  cannot_level      | "A chamber at 6 or 12 o'clock can't level the shell."
  too_deep_to_level | "That would let liquid in, which level won't do within 60 m of the limit."
  no_liquid_left    | "That chamber would have to lose liquid, and it's already dry."
  no_room_left      | "That chamber would have to take liquid in, and it's already full."
  pumps_busy        | "Too few shares are free. Type look to see where they are, and pump N 0 to free some."
  site_taken        | "A chamber is already being built. Type build to help, or scrap to give it up."
  no_site           | "No chamber is being built. Type plans to see the choices."
  too_hungry        | "There isn't enough food for that. Type plans to see what it costs."
  full_size         | "The shell is full size. Empty its chambers until it floats."
}
