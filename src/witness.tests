import ./syntax { Expr, Span }

const span = Span { line: 1, start: 0, end: 0 }

// Step 1 assigns the fee, and can be skipped. Step 2 reads it.
fn parking() -> List<Step> {
  [
    Step { span, action: :joins, next: [1, 2] },
    Step { span, action: :assigns("fee", Expr { span, form: :constant("50", true) }), next: [2] },
    Step { span, action: :reads("fee"), next: [3] },
    Step { span, action: :joins },
  ]
}

test "two passes are refused if any part of them is wrong" {
  good = Carry { assignment: 1, first: [0, 1, 2, 3], second: [0, 2] }
  expect good.is_valid(parking(), "fee") and not good.is_valid(parking(), "rent")

  bad = each(
    Carry { ..good, assignment: 2 },
    Carry { ..good, first: [0, 2, 3] },
    Carry { ..good, first: [0, 1, 2] },
    Carry { ..good, first: [0, 1, 3] },
    Carry { ..good, second: [] },
    Carry { ..good, second: [2] },
    Carry { ..good, second: [0, 9] },
    Carry { ..good, second: [0, 1, 2] },
    Carry { ..good, second: [0, 2, 3] },
  )
  expect not bad.is_valid(parking(), "fee")
}
