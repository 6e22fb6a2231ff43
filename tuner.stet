// Moves a fixed allowance of pages among competing consumers, such as caches, sort buffers and
// pools, according to how much each reports that it would gain from more or lose from less.

pub module

must only panic explicitly

import ./src/ledger { Ledger }
import ./src/refusal

pub type Refusal = refusal.Refusal

pub type Tuner { ledger: Ledger }

// Returns a tuner whose pages are all unassigned.
pub fn Tuner.new(total: Size) -> Tuner {
  claim result.total() == total and result.unassigned() == total

  Tuner { ledger: Ledger.new(total) }
}

// Adds a consumer, and gives it `pages` of the unassigned pages.
pub fn Tuner.add(edit self, name: Str, pages: Int, minimum: Int = 0) fails Refusal {
  claim succeeds
    == ((old self).pages(name) is none and 0 <= minimum <= pages <= (old self).unassigned())
  claim if succeeds { @pages(name) == pages and @minimum(name) == minimum }
  claim if fails { identical(self, old self) }
  claim every other: Text { other == name or @pages(other) == (old self).pages(other) }

  @ledger.add(name, pages, minimum)
}

// Removes a consumer that has freed all of its memory. Its pages become unassigned.
pub fn Tuner.remove(edit self, name: Str) fails Refusal {
  claim succeeds == ((old self).pages(name) is not none)
  claim if succeeds { @pages(name) is none } else { identical(self, old self) }
  claim every other: Text { other == name or @pages(other) == (old self).pages(other) }

  @ledger.remove(name)
}

pub fn Tuner.total(self) -> Size { @ledger.total }

pub fn Tuner.unassigned(self) -> Size { @ledger.unassigned }

// Returns the consumers' names, in no particular order.
pub fn Tuner.names(self) -> List<Text> { @ledger.accounts.keys() }

// Returns how many pages a consumer may use now, or none if there's no such consumer.
pub fn Tuner.pages(self, name: Str) -> Size? { @ledger.accounts.get(name)?.pages }

pub fn Tuner.minimum(self, name: Str) -> Size? { @ledger.accounts.get(name)?.minimum }
