// Why a call was refused. A case that holds a Text names the resource.
pub type Problem =
  | negative_amount(Text)
  | too_large(Text)  // It's more than the whole capacity, so no amount of waiting would help.

Problem is Shown {
  fn text(self) -> Text {
    match self {
      :negative_amount(resource) => "the amount of {resource} is negative"
      :too_large(resource) => "the amount of {resource} is more than its capacity"
    }
  }
}
