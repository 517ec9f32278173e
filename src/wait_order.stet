// Orders a route's mean waits, so that they read from the sensor to the motor.
import graph
import ./robot { InputId, Robot }
import ./routes { Route }
import ./waits { Stage }

// Puts each stage below all those that feed it, or in a loop, below at least one. If several could
// come next, it takes the first in the order from `waits.stages`, which is the one that the paths
// stopped using soonest.
pub fn from_sensor(robot: Robot, route: Route) -> List<Stage> {
  looped = inputs_in_loops(robot, route.stages)
  var left = copy route.stages, listed = List<Stage>()
  while not left.is_empty() {
    unblocked = left.find_where(stage => not is_fed_by(robot, stage, left))

    // If each stage that's left is fed by another, go into a loop at a place where readings do.
    next = unblocked
      else left.find_where(
        stage => looped.has(stage.input) and is_reached(robot, route, stage, listed)
      )
      else panic("every stage is on a path from the sensor")
    listed.push(left.remove(next))
  }

  listed
}

// Whether readings come to a stage straight from the sensor, or from one that's listed.
fn is_reached(robot: Robot, route: Route, stage: Stage, listed: [Stage]) -> Bool {
  stage.input.topic == route.sensor or is_fed_by(robot, stage, listed)
}

fn is_fed_by(robot: Robot, stage: Stage, others: [Stage]) -> Bool {
  others.any(other => other.input != stage.input and feeds(robot, other, stage))
}

fn feeds(robot: Robot, earlier: Stage, later: Stage) -> Bool {
  later.input.topic.writers.has(earlier.input.handler)
}

// A stage is in a loop if it feeds itself, directly or by way of others among these.
fn inputs_in_loops(robot: Robot, stages: [Stage]) -> List<InputId> {
  links = graph.Graph.of(stages, (edges, stage) => {
    for at, other in stages {
      if feeds(robot, stage, other) { edges.add(at) }
    }
  })

  var looped = List<InputId>()
  for at, cycle in links.cycles() {
    if cycle is not none { looped.push(stages[at].input) }
  }

  looped
}
