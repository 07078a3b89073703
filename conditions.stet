// What routines.choose can ask of a word.

import ./patterns { Pattern }

pub type Condition =
  | pattern(Pattern)
  | all(List<Condition>)  // True if the list is empty.
  | any(List<Condition>)  // False if the list is empty.
  | not(Condition)
