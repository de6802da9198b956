// Why a call was refused. A case that holds a Text names the resource. A call that never waits,
// such as `take_more`, fails with `timed_out` if it can't be granted at once.
pub type Problem =
  | unknown_resource(Text)
  | duplicate_resource(Text)
  | negative_amount(Text)
  | too_large(Text)  // One grant would hold more than the whole capacity, so waiting wouldn't help.
  | not_held(Text)   // It's more than the grant holds.
  | timed_out        // It couldn't be granted in time, or the task is past its deadline.
  | canceled         // The task was canceled, before the call or while it waited.

Problem is Shown {
  fn text(self) -> Text {
    match self {
      :unknown_resource(resource) => "there's no resource named {resource}"
      :duplicate_resource(resource) => "there's already a resource named {resource}"
      :negative_amount(resource) => "the amount of {resource} is negative"
      :too_large(resource) => "the amount of {resource} is more than its capacity"
      :not_held(resource) => "the grant doesn't hold that much {resource}"
      :timed_out => "the bundle wasn't granted in time"
      :canceled => "the wait for the bundle was canceled"
    }
  }
}
