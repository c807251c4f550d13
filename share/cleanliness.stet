// The scale on which a conservator rates a patch. `dirt_left` is only for drawing, in percent.
pub table Cleanliness | label: Str     | meaning: Str              | is_clean_enough: Bool | dirt_left: Int {
  unchanged           | "Unchanged"    | "The dirt is still there" | false                 | 80
  partly_clean        | "Partly clean" | "Too much dirt is left"   | false                 | 50
  clean_enough        | "Clean enough" | "Fit to leave as it is"   | true                  | 15
  fully_clean         | "Fully clean"  | "No dirt is left to see"  | true                  | 0
}
