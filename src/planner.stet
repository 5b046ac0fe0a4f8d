// Makes the new plan. That takes one search, unless the tries run out with a page or a contract
// lost. Then a plainer issue is planned too, in case its plan is a better place to start from.
import ./gaps { wastes_no_page }
import ./issue { Issue }
import ./plan { Plan }
import ./promises { is_no_worse, is_plain_copy, loses_nothing, pages_and_contracts_lost, score }
import ./search { Outcome, search_from }

// It may use no port, such as the clock or fresh random numbers, so its plan depends only on these.
pub fn improve(old_plan: Plan, tries: Size) -> Outcome uses nothing {
  claim if succeeds {
    result.plan.issue == old_plan.issue and result.plan.is_color == old_plan.is_color
  }

  claim if succeeds { score(result.plan) <= score(old_plan) }
  claim if succeeds { is_no_worse(result.plan, old_plan) }
  claim if succeeds { wastes_no_page(result.plan) }
  claim if succeeds and loses_nothing(result.plan) { result.is_finished }

  // Only a search of this issue, with its preferences, can say that it has finished.
  claim if succeeds {
    any search_from(searched, _, _) returned found {
      searched.issue == old_plan.issue and identical(result, found)
    }
  }

  // An unfinished search loses no page or contract that it would have kept without the preferences.
  claim if succeeds
      and old_plan.issue.has_preferences()
      and not result.is_finished
      and pages_and_contracts_lost(result.plan) != (0, 0) {
    any improve(plain_old_plan, plain_tries) returned plain {
      is_plain_copy(plain_old_plan, old_plan)
        and plain_tries == tries
        and pages_and_contracts_lost(result.plan) <= pages_and_contracts_lost(plain.plan)
    }
  }

  outcome = search_from(old_plan, old_plan, tries)
  if outcome.is_finished { return outcome }

  // The tries may have gone on what matters less. So make the very plan that a plainer file would
  // get, and if that's better, search again from there.
  plain_issue = plainer_issue(outcome.plan) else return outcome
  plain = improve(Plan.checked(plain_issue, old_plan.is_color, old_plan.pages), tries).plan
  start = Plan.checked(old_plan.issue, old_plan.is_color, plain.pages)
  proof promises.preferences_change_no_contract(plain, start)
  if score(start) < score(outcome.plan) { search_from(old_plan, start, tries) } else { outcome }
}

// Deletes the preferences if they may have cost this plan a page or a contract, or else the
// contracts if they may have cost it a page.
fn plainer_issue(plan: Plan) -> Issue? {
  lost = score(plan)
  if plan.issue.has_preferences() and (lost.left_out > 0 or lost.contracted > 0) {
    plan.issue.without_preferences()
  } else if plan.issue.ads.any(ad => not ad.contracted.is_empty()) and lost.left_out > 0 {
    plan.issue.without_contracts()
  } else {
    none
  }
}
