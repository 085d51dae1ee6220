// Why a code or a body isn't accepted, once its characters have been read.

pub type CodeError =
  | wrong_length(actual: Int, expected: Int)
  | fails_check
  | never_printed
  | no_completion

pub CodeError is Shown {
  fn text(self) -> Text {
    match self {
      :wrong_length(actual, expected) =>
        "it has {actual.with_noun("character", "characters")} instead of {expected}"
      :fails_check => "it fails the check"
      :never_printed => "it was never printed"
      :no_completion => "no check characters fit it"
    }
  }
}

pub fn require_length(actual: Int, expected: Int) {
  if actual != expected { fail CodeError.wrong_length(actual, expected) }
}
