// A plan is kept in the page's address, so that it survives a reload and can be sent to someone.
import json
import router
import ./rules/plan { Plan }

pub fn read_plan() -> Plan? { json.try_decode<Plan>(try router.query("plan")) }

pub fn is_damaged() -> Bool { router.query("plan") is not none and read_plan() is none }

pub fn write_plan(plan: Plan) { router.replace("?plan={json.encode(plan)}") }

test "any plan reads back as it was written" (plan: Plan) {
  expect json.try_decode<Plan>(json.encode(plan)) == plan
}
