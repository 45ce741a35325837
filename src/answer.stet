// What the quick search says, and what each of its methods does.

pub type Answer<Agenda> =
  | found(Agenda)
  | impossible  // No agenda is valid.
  | cut_short   // The width ran out, so there may or may not be one.
