import random
import ./model { in_branch_order, random_model }

test "the worst steps and their first path are those of a lookup of every node" (seed: u32) {
  var rng = random.new(seed)
  model = random_model(edit rng, rng.between(1, 60))
  shortcuts = model.random_shortcuts(edit rng)
  built = model.tree()
  (outline, _) = built.outline()
  by_branch = in_branch_order(outline, shortcuts)
  survey = Survey(outline, by_branch)
  expect survey.worst_steps() == model.worst_steps(shortcuts)
  expect survey.worst_path(proof_only(built)) == model.worst_path(shortcuts)
  expect lowest_ceiling(outline, proof_only(built)) == model.height()
}
