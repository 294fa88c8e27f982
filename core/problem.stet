// Why a tree, a selection or the lifting of a rule was refused.
pub type Problem =
  | repeated_dimension(dimension: Text)
  | no_options(dimension: Text)
  | repeated_option(dimension: Text, option: Text)
  | repeated_rule(name: Text)
  | unknown_dimension(dimension: Text)
  | unknown_option(dimension: Text, option: Text)
  | unknown_rule(name: Text)
  | missing_alternative(dimension: Text, option: Text)
  | otherwise_not_last(dimension: Text)
  | not_one_root(dimension: Text)
  | ruled_out(dimension: Text)
  | forbidden(rules: List<Text>)
  | undecided(dimension: Text)

Problem is Shown {
  fn text(self) -> Text {
    match self {
      :repeated_dimension(dimension) => "there are two dimensions named {dimension}"
      :no_options(dimension) => "{dimension} has no options"
      :repeated_option(dimension, option) => "{dimension}={option} is listed twice"
      :repeated_rule(name) => "there are two rules named {name}"
      :unknown_dimension(dimension) => "there is no dimension named {dimension}"
      :unknown_option(dimension, option) => "{dimension} has no option {option}"
      :unknown_rule(name) => "there is no rule named {name}"
      :missing_alternative(dimension, option) =>
        "a choice has no alternative for {dimension}={option}"
      :otherwise_not_last(dimension) =>
        "a choice of {dimension} has an alternative after its `otherwise`"
      :not_one_root(dimension) =>
        "a choice of {dimension} at the root needs exactly one part in each alternative"
      :ruled_out(dimension) => "an earlier selection ruled out what was picked for {dimension}"
      :forbidden(rules) => "no edition is left by these rules: {rules.join(", ")}"
      :undecided(dimension) => "exactly one option of {dimension} has to be selected"
    }
  }
}
