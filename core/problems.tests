fn message(problem: Problem) -> Text { "{problem}" }

test message {
  :unknown_resource("cpu")   => "there's no resource named cpu"
  :duplicate_resource("cpu") => "there's already a resource named cpu"
  :negative_amount("cpu")    => "the amount of cpu is negative"
  :too_large("cpu")          => "the amount of cpu is more than its capacity"
  :not_held("cpu")           => "the grant doesn't hold that much cpu"
  :timed_out                 => "the bundle wasn't granted in time"
  :canceled                  => "the wait for the bundle was canceled"
}
