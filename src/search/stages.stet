// The routes of a search that allows repeats. They have stages where other routes have lengths.
import ./graph { Route, root }

// A stage orders the nodes, and doesn't count commands. A goal has stage 0, and no choice.
pub data StagedRoute { stage: Size, choice: Int? }

pub data Stages {
  routes: List<StagedRoute?>,
  // Just the nodes of repeats have these.
  heights: Map<Int, List<Size>> = Map(),
}

// Where nothing repeats, a route's length serves as its stage.
pub fn Stages.without_repeats(routes: [Route?]) -> Stages {
  Stages {
    routes: routes.map(known => known.map(route => StagedRoute {
      stage: route.length,
      choice: route.choice,
    })),
  }
}

pub fn Stages.is_solved(self, node: Int) -> Bool { @routes[node] is not none }

pub fn Stages.has_route(self) -> Bool { @is_solved(root) }
