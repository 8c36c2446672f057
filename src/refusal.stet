// The reasons why a delivery can't be quoted.

pub type Refusal = too_large  // A time, a volume or a price doesn't fit in 64 bits.

pub Refusal is Shown {
  fn text(self) -> Text {
    match self {
      :too_large => "the figures are too large to work with"
    }
  }
}
