// A plan is kept in the page's address, so that it survives a reload and can be sent to someone.
import browser
import json
import router
import ./rules/plan { Plan }

pub fn read_plan() -> Plan? { json.try_decode<Plan>(try router.query("plan")) }

pub fn is_damaged() -> Bool { router.query("plan") is not none and read_plan() is none }

fn query_for(plan: Plan) -> Href { "?plan={json.encode(plan)}" }

pub fn write_plan(plan: Plan) { router.replace(query_for(plan)) }

// This isn't read from the address bar, which may hold a damaged plan or an earlier one.
pub fn full_address(plan: Plan) -> Text {
  "{window.location.origin}{window.location.pathname}{query_for(plan)}"
}

test "any plan reads back as it was written" (plan: Plan) {
  expect json.try_decode<Plan>(json.encode(plan)) == plan
}
