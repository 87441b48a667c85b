// Finding a reader's way. It's worked out here from her saved limits, which are never in an
// address.
import server/backend { User }
import ../share/limits { Limits }
import ../share/plan { Plan }
import ./access
import ./directions { Destination, Directions, destinations, directions_to, starts_of }
import ./fit { Fit, judge }
import ./state { State }

// It has the plan that it was worked out from, so that the page never mixes two versions.
pub data Guide {
  limits: Limits,
  plan: Plan,
  passage_fits: Map<Text, Fit>,
  destinations: List<Destination>,
  directions: Directions?,
}

// Gives none to someone who has no limits saved. `from` and `to` are the ids of places.
export query find(user: User?, db: State, id: Text, from: Text?, to: Text?) -> Guide? by anyone {
  limits = try access.own_limits(db, try user)
  plan = access.plan(db, id)
  starts = starts_of(plan, from)
  Guide {
    limits,
    plan,
    passage_fits: Map.of(plan.passages, passage => (passage.id, judge(passage, limits))),
    destinations: destinations(plan, limits, starts),
    directions: if to is some(goal) { directions_to(plan, limits, starts, goal) } else { none },
  }
}
