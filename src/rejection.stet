// The reasons why a whole entry can be rejected.

pub type Rejection = | too_large

pub Rejection is Shown {
  fn text(self) -> Text {
    match self {
      :too_large => "the amounts or the numbers of copies are too large to add up"
    }
  }
}
