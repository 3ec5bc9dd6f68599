import ./machine { Machine }
import ./recipe { Recipe }
import ./stack { Stack }

// The stretches of a stack of 4 planes, each with 2 colors of 100 pixels, that jobs take in order
// to write its first color.
fn stretches(recipe: Recipe) -> List<(Int, Int)> {
  var machine = Machine()
  machine.tuning = Tuning { tile_size: 100, min_width: 1, job_size: 100 }
  machine.put("raw", Stack.blank([1, 4, 2, 1, 100], :uint8))
  pass = machine.plan_write(Recipe.input("raw").pick(:color, 0), recipe).plan.last
  pass.jobs.map(job => (job.start, job.end))
}

test "a job's stretch covers what it reads of the target as well as what it writes" {
  expect stretches(Recipe.integer(1)) == [(0, 100), (200, 300), (400, 500), (600, 700)]
  expect stretches(Recipe.input("raw").pick(:color, 1))
    == [(0, 200), (200, 400), (400, 600), (600, 800)]
}

test "blocks that reach into each other's stretches are one job" {
  expect stretches(Recipe.input("raw").pick(:color, 1).flip(:depth)) == [(0, 800)]
}

fn starting_at(starts: [Int]) -> List<Job> {
  starts.map(start => Job { blocks: [], start, end: start + 3 })
}

test "jobs are grouped until they're evenly spaced" {
  expect even_groups(starting_at([5, 10, 15])) == (1, 5)
  expect even_groups(starting_at([0, 4, 20, 24, 40])) == (2, 20)
  expect even_groups(starting_at([0]) + [Job { blocks: [], start: 4, end: 20 }]) is none
}
