// How lots and loans are tied to each other. This is true of all that are stored, and not just of
// those that a change touches. A new library starts out this way, and `State.rules` proves that
// each change keeps it so.
part of state

spec fn State.is_traceable(self) -> Bool {
  (every id: Text {
    if @lots.row(id) is some(lot) { @traces_lot(id, lot) }
  })
    and every id: Text {
      if @loans.row(id) is some(stored) { @traces_loan(id, loan_in(stored)) }
    }
}

// A grown lot is the one that its loan's return became, and its parent is the lot that was lent.
spec fn State.traces_lot(self, id: Text, lot: Lot) -> Bool {
  :grown(grown) = lot.origin else return true
  stored = @loans.row(grown.loan) else return false
  loan = loan_in(stored)
  loan.returned?.verdict is some(:accepted(lot_id))
    and lot_id == id
    and loan.lot == grown.parent
    and loan.variety == lot.variety
}

// The lot that was lent is stored and is of the loan's variety, and an accepted return has its lot.
spec fn State.traces_loan(self, id: Text, loan: Loan) -> Bool {
  @lots.row(loan.lot) is some(lent)
    and lent.variety == loan.variety
    and if loan.returned?.verdict is some(:accepted(lot_id)) {
      @lots.row(lot_id)?.origin is some(:grown(grown)) and grown.loan == id
    }
}

pub proof fn new_library_is_traceable() { claim State {}.is_traceable() }
