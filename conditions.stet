// What routines.choose can ask of a word.

import ./patterns { Field, Pattern }

// The columns say whether it's true when the left side is less than the right, equal or greater.
pub table Comparison | if_less: Bool | if_equal: Bool | if_greater: Bool {
  less               | true          | false          | false
  at_most            | true          | true           | false
  equal              | false         | true           | false
  unequal            | true          | false          | true
  at_least           | false         | true           | true
  greater            | false         | false          | true
}

// Numbers are unsigned, and may be too large for their field.
pub type Condition =
  | pattern(Pattern)
  | number(Field, Comparison, u64)
  | range(Field, u64, u64)  // From the first number to the second, with both included.
  | fields(Field, Comparison, Field)
  | all(List<Condition>)  // True if the list is empty.
  | any(List<Condition>)  // False if the list is empty.
  | not(Condition)
