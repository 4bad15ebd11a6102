// Why a call was refused. A position counts from 0, in the list that the caller passed.
pub type Problem = no_weight | bad_value(Int) | bad_weight(Int) | sizes_differ

Problem is Shown {
  fn text(self) -> Text {
    match self {
      :no_weight => "no value with a positive weight was found"
      :bad_value(at) => "value {at} isn't a finite number"
      :bad_weight(at) => "weight {at} is negative or isn't finite"
      :sizes_differ => "there has to be one weight for each value"
    }
  }
}
