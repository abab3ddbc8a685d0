// A contract and the two accounts of one call, with what each account comes to.
import ./account { Account }
import ./clock { Ticks }
import ./contract { Contract }
import ./minutes { Minute, Span }
import ./money { Money }
import ./timeline { Side, Slice }

pub data PortCall { contract: Contract, owner: Account, customer: Account }

pub fn PortCall.account(self, side: Side) -> read Account {
  if side is :owner { @owner } else { @customer }
}

// From the first notice or work in either account to the later completion.
pub fn PortCall.extent(self) -> Span {
  Span {
    start: min(@owner.began(), @customer.began()),
    end: max(@owner.completed, @customer.completed),
  }
}

// The calendar also has to reach any weekly cause that an account records before or after the call.
// Otherwise the other account would seem to deny it.
fn PortCall.calendar_span(self) -> Span {
  var span = @extent()
  for mark in @owner.marks() + @customer.marks() {
    if @contract.recurs(mark.fact) {
      span = Span { start: min(span.start, mark.span.start), end: max(span.end, mark.span.end) }
    }
  }

  span
}

pub fn PortCall.slices(self) -> List<Slice> {
  calendar = @contract.marks(@calendar_span())
  timeline.cut(@owner.marks() + calendar, @customer.marks() + calendar)
}

pub fn PortCall.time_counted(self, side: Side) -> Ticks {
  own = @account(side)
  calendar = @contract.marks(Span { start: own.began(), end: own.completed })
  timeline.time_counted(@contract.rules, @contract.tariff.allowance, own.marks() + calendar)
}

pub fn PortCall.spent_at(self, side: Side) -> Minute {
  slices = @slices()
  runs = timeline.stretches(@contract.rules, slices, side)
  timeline.spent_at(@contract.tariff.allowance, slices, runs)
}

pub fn PortCall.charge(self, side: Side) -> Money { @contract.tariff.charge(@time_counted(side)) }

// It doesn't matter whose account it is, or what the other side says.
pub proof fn identical_accounts_cost_the_same(
  a: PortCall,
  a_side: Side,
  b: PortCall,
  b_side: Side,
) {
  require identical(a.contract, b.contract)
  require identical(a.account(a_side), b.account(b_side))

  claim a.charge(a_side) == b.charge(b_side)
}
