// What can be wrong with an input.

// If several kinds apply, the first is the one reported.
pub type Problem =
  | malformed(line_number: Int)
  | conflict(line_number: Int)
  | unknown_target(line_number: Int)
  | circular(names: List<Text>)
