// Records who holds each page. Only this module can change an allocation, so its claims hold
// whatever the rest of the package decides.
import ./refusal { Refusal }

pub data Account { pages: Size, minimum: Size }

pub type Ledger {
  pub readonly total: Size,
  pub readonly unassigned: Size,
  pub readonly accounts: Map<Text, Account> = Map(),
}
  // No page is lost or made up.
  claim @accounts.values().sum(account => account.pages) + @unassigned == @total
  // Nobody is below their minimum.
  claim every _, account in @accounts { account.pages >= account.minimum }

pub fn Ledger.new(total: Size) -> Ledger { Ledger { total, unassigned: total } }

pub fn Ledger.add(edit self, name: Str, pages: Int, minimum: Int) fails Refusal {
  if @accounts.has(name) { fail :name_taken(name) }
  if minimum < 0 { fail :negative_pages(minimum) }
  if pages < minimum { fail :below_minimum }
  if pages > @unassigned { fail :too_few_unassigned }

  @unassigned -= pages
  @accounts[name] = Account { pages, minimum }
}

pub fn Ledger.remove(edit self, name: Str) fails Refusal {
  account = @accounts.swap_remove(name) else fail :no_such_consumer(name)
  @unassigned += account.pages
}
