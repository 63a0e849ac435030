import sim

test "a page that runs out of memory is tried with its first recall, and then just names it" {
  sim.allow_panics(2)
  first_to_fit = each(Attempt.all)
  made = first_that_fits(tasks.Limits { memory: 1 << 20 }, attempt => {
    scratch = List.filled(if Int(attempt) < Int(first_to_fit) { 1 << 22 } else { 0 }, 1)
    (attempt, scratch.sum())
  })

  expect made == (first_to_fit, 0)
}

test "each attempt traces a smaller recall than the last" {
  (attempt, most) = each((Attempt.whole_page, 1_000_000), (:trace_first, 100_000), (:name_first, 0))
  expect not attempt.is_too_large(most, usual_budget)
  expect attempt.is_too_large(most + 1, usual_budget)
}

test "recalls share a page only at the first attempt, and up to 100,000 records" {
  expect Attempt.whole_page.may_share_page(100_000, usual_budget)
  expect not Attempt.whole_page.may_share_page(100_001, usual_budget)
  expect not each(Attempt.trace_first, :name_first).may_share_page(2, usual_budget)
}
