import random
import ./model { Model, in_branch_order, in_model_order, random_model }

// A tree and its samples, with shortcuts that meet a ceiling and a budget that covers them.
type Problem {
  model: Model,
  lookups: List<List<Int>>,
  start: List<Shortcuts>,
  ceiling: Int,
  budget: Int,
}

fn random_problem(seed: u32) -> Problem {
  var rng = random.new(seed)
  model = random_model(edit rng, rng.between(2, 40))
  lookups = model.random_lookups(edit rng, rng.below(12))
  start = model.random_shortcuts(edit rng)
  ceiling = model.worst_steps(start) + rng.below(3)
  budget = model.added_bytes(start) + rng.below(6)
  Problem { model, lookups, start, ceiling, budget }
}

// Expects a plan that keeps the ceiling and the budget, has only shortcuts that help, and reports
// them truly. Returns it with its shortcuts in the model's order.
fn Problem.plan_and_check(self, most_passes: Int) -> Plan {
  built = @model.tree()
  (outline, extents) = built.outline()
  planned = plan(
    outline,
    extents,
    @lookups,
    @budget,
    @ceiling,
    in_branch_order(outline, @start),
    proof_only(built),
    most_passes,
  )

  shortcuts = in_model_order(outline, planned.shortcuts)
  expect @model.worst_steps(shortcuts) <= @ceiling
  expect @model.needs_each(shortcuts, @lookups, @ceiling)
  expect planned.added_bytes == @model.added_bytes(shortcuts) <= @budget
  expect planned.plain_steps == @model.total_steps(@model.no_shortcuts(), @lookups)
  expect planned.steps == @model.total_steps(shortcuts, @lookups)
  Plan { ..planned, shortcuts }
}

test "a plan keeps its ceiling, has only shortcuts that help, and leaves out none that fits" (
  seed: u32,
) {
  problem = random_problem(seed)
  planned = problem.plan_and_check(usual_passes)
  Problem { model, lookups, start, budget, .. } = problem
  expect planned.steps == model.steps_with_one_more(planned.shortcuts, lookups, budget)
  expect planned.steps <= model.steps_with_one_more(start, lookups, budget)
}

test "a plan whose work is cut short still keeps its ceiling, with only shortcuts that help" (
  seed: u32,
) {
  problem = random_problem(seed)
  planned = problem.plan_and_check(most_passes: 0)
  expect planned.steps <= problem.model.total_steps(problem.start, problem.lookups)
}
