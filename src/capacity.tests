import time { Date }

fn line(id: Int, reference: Str) -> Line {
  Line {
    id,
    company: "DE",
    number: "n{id}",
    counterparty: "FR",
    side: :sale,
    reference,
    date: Date { year: 2026, month: 11, day: 3 },
    amount: 1,
    bill_currency: none,
    bill_amount: none,
    added_by: 2,
    pair_with: none,
    reason: none,
  }
}

test "each limit may be reached but not passed, and only the carried lines count" {
  adjustment = Line { ..line(3, "é"), pair_with: "PO-7", reason: "Short" }
  lines =
    Map.of([line(1, "A"), line(2, "A"), adjustment, line(4, "B")], each => (each.id, copy each))
  exact = Capacity { lines: 3, references: 2, bytes: 19 }
  expect exact.holds([1, 2, 3], lines)

  smaller = each(
    Capacity { ..exact, lines: 2 },
    Capacity { ..exact, references: 1 },
    Capacity { ..exact, bytes: 18 },
  )
  expect not smaller.holds([1, 2, 3], lines) and smaller.holds([1, 2], lines)
}
