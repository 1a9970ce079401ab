// A plan is kept in the page's address, so that it survives a reload and can be sent to someone.
import browser
import json { Json }
import router
import ./rules/axes { Request }
import ./rules/plan { Plan }
import ./rules/roster { Roster }

// Links once had a single request of the curator's own, in place of a roster.
data Requests is Json { own_request: Request? = none, roster: Roster? = none }

fn decode(text: Str) -> Plan? {
  (plan, requests) = (try json.try_decode<Plan>(text), try json.try_decode<Requests>(text))
  box = requests.own_request else return plan
  if requests.roster is none { Plan { ..plan, roster: Roster(box: box) } } else { none }
}

pub fn read_plan() -> Plan? { decode(try router.query("plan")) }

pub fn is_damaged() -> Bool { router.query("plan") is not none and read_plan() is none }

fn query_for(plan: Plan) -> Href { "?plan={json.encode(plan)}" }

pub fn write_plan(plan: Plan) { router.replace(query_for(plan)) }

// This isn't read from the address bar, which may hold a damaged plan or an earlier one.
pub fn full_address(plan: Plan) -> Text {
  "{window.location.origin}{window.location.pathname}{query_for(plan)}"
}

test "any plan reads back as it was written" (plan: Plan) {
  expect decode(json.encode(plan)) == plan
}
