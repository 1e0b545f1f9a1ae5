// Settles a customer's sessions as one visit: gathers their payments, has them read, and spends
// what they bought.
import ./book { Book }
import ./placing { Placing }
import ./search { Sale, read_sales }
import ./settled { has_its_payments, ignores_cuts, is_settled, lines_of, placed_at, times_sold }
import ./spending { spend }
import ./visit { Purchase, Visit }

// All that's known before any visit is settled.
pub type Evidence {
  pub readonly book: read Book,
  pub readonly placing: Placing,
  pub readonly slack: Int,
}
  claim @placing.is_complete(@book)

pub fn Evidence.new(book: Book, slack: Int) -> Evidence {
  claim result.book == book and result.slack == slack

  Evidence { book, placing: placing.place_payments(book, slack), slack }
}

fn Evidence.settle_sales(self, sessions: [Size], sales: [Sale]) -> Visit {
  claim is_settled(result, @book) and result.sessions == sessions and result.brought.is_empty()
  claim result.purchases.size == sales.size
  claim every i, purchase in result.purchases { purchase.payment == sales[i].payment }
  claim every sold: Size {
    times_sold(result, sold) == sales.count(sale => sale.payment == sold)
  }

  claim if sales.all(sale => sale.timer is not none) {
    ignores_cuts(result.purchases, sessions, self)
  }

  spend(@book, sessions, [], read_sales(self, sessions, sales))
}

// Settles these sessions as one customer's, with the payments that were made at them.
pub fn Evidence.settle(self, sessions: [Size]) -> Visit {
  claim is_settled(result, @book) and result.sessions == sessions and result.brought.is_empty()
  claim has_its_payments(result, @placing)

  // The purchases are in the notebook's order, and each begins as those before it run out.
  claim every i in 1..result.purchases.size {
    result.purchases[i - 1].payment <= result.purchases[i].payment
  }

  claim ignores_cuts(result.purchases, sessions, self)

  var sales = List<Sale>()
  for timer, session in sessions {
    invariant sales.all(sale => sale.timer is not none)

    invariant every sold: Size {
      sales.count(sale => sale.payment == sold)
        == sessions[..timer].sum(done => placed_at(@placing, done, sold))
    }

    spec before = sales
    payments = @placing.sessions[session].payments
    for i, payment in payments {
      invariant every sold: Size {
        sales.count(sale => sale.payment == sold)
          == before.count(sale => sale.payment == sold) + payments[..i].count_of(sold)
      }

      is_opening = i == 0 and @placing.sessions[session].has_opening
      sales.push(Sale { payment, timer, is_opening })
    }
  }

  sales.sort_by(sale => sale.payment)
  @settle_sales(sessions, sales)
}

// Settles a named customer's sessions as one visit. Each group's payments are read by themselves,
// and then all the time that they bought is shared, along with what was brought.
pub fn Evidence.settle_groups(
  self,
  sessions: [Size],
  groups: [List<Size>],
  owed_lines: [Size],
) -> Visit {
  proved require is_permutation(groups.flat_map(group => group), sessions)
  claim lines_of(result) == owed_lines
  claim is_settled(result, @book) and result.sessions == sessions
  claim has_its_payments(result, @placing)

  // Each purchase is just as it is when its group is settled alone.
  claim every group in groups {
    every alone in @settle(group).purchases { settled.has_purchase(result, alone) }
  }

  // Spending is the slow part of a long visit, so it's only done again if it could differ.
  if groups is [only] and only == sessions and owed_lines.is_empty() { return @settle(only) }

  var purchases = List<Purchase>()
  for i, group in groups {
    invariant every sold: Size {
      purchases.count(purchase => purchase.payment == sold)
        == groups[..i].flat_map(done => done).sum(session => placed_at(@placing, session, sold))
    }

    invariant every done in groups[..i] {
      every alone in @settle(done).purchases { purchases.has(alone) }
    }

    purchases.extend(@settle(group).purchases)
  }

  purchases.sort_by(purchase => purchase.payment)
  spec sorted = purchases
  visit = spend(@book, sessions, owed_lines, purchases)

  // Spending changes only what's left of each purchase.
  prove every sold: Size {
    times_sold(visit, sold) == sorted.count(purchase => purchase.payment == sold)
  }

  visit
}

// Returns a visit with no sessions, in which all that the payment bought is still owed.
pub fn Evidence.settle_unplaced(self, payment: Size) -> Visit {
  claim is_settled(result, @book) and result.sessions.is_empty() and result.brought.is_empty()
  claim every sold: Size { times_sold(result, sold) == Int(sold == payment) }

  @settle_sales([], [Sale { payment, timer: none }])
}
