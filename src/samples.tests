// Plans for the tests to share.

pub const plan_json: Str = embed "../examples/plan.json"
