// Why a call was refused. A call that's refused changes nothing.
pub type Refusal =
  | name_taken(Text)
  | no_such_consumer(Text)
  | negative_pages(Int)
  | below_minimum
  | too_few_unassigned
  | has_open_transfer(Text)
  | not_open
  | more_than_asked
  | invalid_report

pub Refusal is Shown {
  fn text(self) -> Text {
    match self {
      :name_taken(name) => "there's already a consumer named {name}"
      :no_such_consumer(name) => "there's no consumer named {name}"
      :negative_pages(pages) => "a number of pages can't be negative, but was {pages}"
      :below_minimum => "a consumer can't have fewer pages than its minimum"
      :too_few_unassigned => "there aren't that many unassigned pages to spare"
      :has_open_transfer(name) => "{name} still has an open transfer"
      :not_open => "that transfer isn't open"
      :more_than_asked => "that's more pages than the transfer asked for"
      :invalid_report =>
        "a report needs a probe of at least one page, and times that aren't negative"
          + ", and any cliffs need positive times and different, positive sizes"
    }
  }
}
