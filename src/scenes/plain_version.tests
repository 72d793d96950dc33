// Random steps, each compared with the plain version of the service in src/model.tests.
import ../main { with_server }
import ../model
import ./helpers/fixtures { Seed }

with main

test "the server agrees with a plain version, through edits, answers and changes" (seed: Seed) {
  set_time_limit(10m)
  with_server(() => model.play(seed, steps: 150))
}

test "a copy agrees with a plain version, whatever changes came after its month was closed" (
  seed: Seed,
) {
  set_time_limit(10m)
  with_server(() => model.copy_through_changes(seed, changes: 8))
}
