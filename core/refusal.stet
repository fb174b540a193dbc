// Why a collector refuses a receipt. It gives the first of these that applies.
pub type Refusal = damaged | other_version

Refusal is Shown {
  fn text(self) -> Text {
    match self {
      :damaged => "the receipt is damaged, or isn't a receipt"
      :other_version => "the receipt is from another version of batchcheck"
    }
  }
}
