// The pages of a plan as the search handles them, before `Plan.checked` has seen them.
import ./plan { Content }

// Unlike a Draft, it keeps every rule, and its price is that of what these pages really lose.
pub data Layout { pages: List<Content>, price: Int }
