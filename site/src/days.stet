// The days of the week, each with its cheese.

// `grip` is how much pleasure it takes to make her open her beak.
pub table Day | title: Str  | cheese: Str     | grip: Int {
  monday      | "Monday"    | "Cheddar"       | 5
  tuesday     | "Tuesday"   | "Edam"          | 6
  wednesday   | "Wednesday" | "Brie"          | 7
  thursday    | "Thursday"  | "Red Leicester" | 7
  friday      | "Friday"    | "Gruyère"       | 8
  saturday    | "Saturday"  | "Stilton"       | 8
  sunday      | "Sunday"    | "Roquefort"     | 9
}
