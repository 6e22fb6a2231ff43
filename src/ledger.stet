// Records who holds each page, and which pages have been asked for. Only this module can change an
// allocation, so its claims hold whatever the rest of the package decides.
import ./appraisal { Estimate }
import ./refusal { Refusal }

pub type TransferId = distinct Int

// A request that a donor release some pages, for a receiver to have.
pub data Transfer {
  id: TransferId,
  donor: Text?,  // This is none if the pages are unassigned ones.
  receiver: Text,
  pages: Size,
  estimate: Estimate,
  released: Size = 0,  // How many of the pages have been confirmed so far.
} where released < pages

pub fn Transfer.outstanding(self) -> Size { @pages - @released }

// `outgoing` and `incoming` count the pages of open transfers that haven't been released yet. Those
// still belong to the donor.
pub data Account { pages: Size, minimum: Size, outgoing: Size = 0, incoming: Size = 0 }
  where outgoing <= pages

// Returns how many more pages this account can be asked for.
pub fn Account.spare(self) -> Int { @pages - @outgoing - @minimum }

pub fn Account.with_due(self) -> Int { @pages + @incoming }

pub fn Account.has_open_transfer(self) -> Bool { @outgoing > 0 or @incoming > 0 }

pub type Ledger {
  pub readonly total: Size,
  pub readonly unassigned: Account,
  pub readonly accounts: Map<Text, Account> = Map(),
  pub readonly transfers: Map<TransferId, Transfer> = Map(),
  next_id: Int = 1,
}
  // No page is lost or made up.
  claim @accounts.values().sum(account => account.pages) + @unassigned.pages == @total
  // Nobody is below their minimum, or will be once they've released all that they were asked for.
  claim every name, account in @accounts {
    account.pages - account.outgoing >= account.minimum
      and account.outgoing == owed_by(@transfers, name)
      and account.incoming == owed_to(@transfers, name)
  }
  claim @unassigned.minimum == 0
  claim @unassigned.outgoing == owed_by(@transfers, none)
  // A transfer is between two different parties that exist, and its id is never used again.
  claim every id, transfer in @transfers {
    transfer.id == id
      and Int(id) < @next_id
      and transfer.donor != transfer.receiver
      and @accounts.has(transfer.receiver)
      and if transfer.donor is some(donor) { @accounts.has(donor) }
  }
  claim every method { @next_id >= old @next_id }

pub spec fn owed_by(transfers: Map<TransferId, Transfer>, donor: Text?) -> Int {
  transfers.values()
    .sum(transfer => if transfer.donor == donor { transfer.outstanding() } else { 0 })
}

pub spec fn owed_to(transfers: Map<TransferId, Transfer>, receiver: Text) -> Int {
  transfers.values()
    .sum(transfer => if transfer.receiver == receiver { transfer.outstanding() } else { 0 })
}

pub fn Ledger.new(total: Size) -> Ledger {
  Ledger { total, unassigned: Account { pages: total, minimum: 0 } }
}

pub fn Ledger.add(edit self, name: Str, pages: Int, minimum: Int) fails Refusal {
  if @accounts.has(name) { fail :name_taken(name) }
  if minimum < 0 { fail :negative_pages(minimum) }
  if pages < minimum { fail :below_minimum }
  if pages > @unassigned.spare() { fail :too_few_unassigned }

  @unassigned.pages -= pages
  @accounts[name] = Account { pages, minimum }
}

pub fn Ledger.remove(edit self, name: Str) fails Refusal {
  account = @accounts.get(name) else fail :no_such_consumer(name)
  if account.has_open_transfer() { fail :has_open_transfer(name) }

  @unassigned.pages += account.pages
  @accounts.swap_remove(name)
}

pub fn Ledger.set_minimum(edit self, name: Str, minimum: Int) fails Refusal {
  edit account = @accounts.get(name) else fail :no_such_consumer(name)
  if minimum < 0 { fail :negative_pages(minimum) }
  if minimum > account.pages { fail :below_minimum }

  // Carrying out its open transfer would leave it below such a minimum.
  if minimum > account.pages - account.outgoing { fail :has_open_transfer(name) }

  account.minimum = minimum
}

// Asks a donor for pages. None of them move until they're confirmed.
pub fn Ledger.open(
  edit self,
  donor: Text?,
  receiver: Text,
  pages: Size,
  estimate: Estimate,
) -> Transfer {
  proved require @can_open(donor, receiver, pages)

  claim result == Transfer { id: result.id, donor, receiver, pages, estimate }
  claim @is_after_opening(result, old self)

  transfer = Transfer { id: TransferId(@next_id), donor, receiver, pages, estimate }
  @next_id += 1
  @transfers[transfer.id] = transfer
  edit source = if donor is some(name) { @accounts[name] } else { @unassigned }
  source.outgoing += pages
  edit target = @accounts[receiver]
  target.incoming = Size.of(target.incoming + pages) else panic("no page is on offer twice")
  transfer
}

// Records that `released` of a transfer's pages have been released in all, and moves those that
// hadn't been confirmed before. Returns how many it moved.
pub fn Ledger.confirm(edit self, id: TransferId, released: Int) -> Size fails Refusal {
  transfer = @transfers.get(id) else fail :not_open
  if released < 0 { fail :negative_pages(released) }
  if released > transfer.pages { fail :more_than_asked }
  if released <= transfer.released { return 0 }  // This one was repeated or overtaken.

  moved = released - transfer.released
  edit source = if transfer.donor is some(name) { @accounts[name] } else { @unassigned }
  source.outgoing -= moved
  source.pages -= moved
  edit target = @accounts[transfer.receiver]
  target.pages += moved
  target.incoming -= moved

  if released == transfer.pages {
    @transfers.swap_remove(id)
  } else {
    @transfers[id].released = released
  }

  moved
}

// Ends a transfer early, and returns it. The donor keeps what it hasn't released.
pub fn Ledger.close(edit self, id: TransferId) -> Transfer fails Refusal {
  transfer = @transfers.swap_remove(id) else fail :not_open
  edit source = if transfer.donor is some(name) { @accounts[name] } else { @unassigned }
  source.outgoing -= transfer.outstanding()
  @accounts[transfer.receiver].incoming -= transfer.outstanding()
  transfer
}

pub spec fn Ledger.is_giving(self, name: Text) -> Bool {
  opaque

  claim result == (owed_by(@transfers, name) > 0)

  any _, transfer in @transfers { transfer.donor == name }
}

// Whether an id is used up, and isn't that of an open transfer.
pub spec fn Ledger.has_ended(self, id: TransferId) -> Bool {
  Int(id) < @next_id and not @transfers.has(id)
}

pub spec fn Ledger.can_open(self, donor: Text?, receiver: Text, pages: Int) -> Bool {
  source = if donor is some(name) { @accounts.get(name) } else { some(@unassigned) }
  @accounts.has(receiver)
    and donor != receiver
    and source is some(account)
    and 0 < pages <= account.spare()
}

pub spec fn Ledger.has_allocations_of(self, other: Ledger) -> Bool {
  @total == other.total and @unassigned.pages == other.unassigned.pages and every name: Text {
    @accounts.get(name)?.pages == other.accounts.get(name)?.pages
      and @accounts.get(name)?.minimum == other.accounts.get(name)?.minimum
  }
}

// Whether the open transfers are those of `before`, unchanged, and these new ones.
pub spec fn Ledger.has_opened(self, opened: [Transfer], before: Ledger) -> Bool {
  opaque

  (every transfer in opened {
    @transfers.get(transfer.id) == transfer
      and transfer.released == 0
      and Int(transfer.id) >= before.next_id
  })
    and (every at in 1..opened.size { Int(opened[at - 1].id) < Int(opened[at].id) })
    and (every id, _ in @transfers { before.transfers.has(id) or Int(id) >= before.next_id })
    and @next_id >= before.next_id
    and (every id, transfer in before.transfers { @transfers.get(id) == transfer })
    and @transfers.size == before.transfers.size + opened.size
}

// Whether this is `before` with one more open transfer, and no other change.
pub spec fn Ledger.is_after_opening(self, transfer: Transfer, before: Ledger) -> Bool {
  opaque

  Transfer { id, donor, receiver, pages, .. } = transfer
  @has_allocations_of(before)
    and @transfers.size == before.transfers.size + 1
    and @transfers.get(id) == transfer
    and transfer.released == 0
    and before.next_id <= Int(id) < @next_id
    and (every other: TransferId {
      other == id or @transfers.get(other) == before.transfers.get(other)
    })
    and (every party: Text? {
      owed_by(@transfers, party)
        == owed_by(before.transfers, party) + if party == donor { pages } else { 0 }
    })
    and every party: Text {
      owed_to(@transfers, party)
        == owed_to(before.transfers, party) + if party == receiver { pages } else { 0 }
    }
}
