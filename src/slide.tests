import ./old_module { old_plan }
import ./plan { Plan }
import ./promises { score }
import ./samples

test "a slid layout is sound, is priced by what it loses, and loses no more" (seed: u32) {
  issue = samples.tangled(seed, [4, 16], 6, 7)
  before = old_plan(samples.with_conditions(seed, issue, each(0.0, 0.7)))
  problem = Problem(before)
  price = problem.prices.of(score(before))
  slid = tidiest_layout(problem, before.pages)

  after = Plan.checked(before.issue, before.is_color, slid.pages)
  expect slid.price == problem.prices.of(score(after)) and slid.price <= price
}
