// Finds a plan, or says what's in the way. It can't read a clock, so the same file and options give
// the same plan however fast the machine is.
import ./annealing { Effort }
import ./cancellations
import ./history { History }
import ./obstacles
import ./pairs { Pair }
import ./plans { Fault, Plan, Route }
import ./repairs
import ./revising
import ./towns

pub data NoPlan { reason: Text }

pub fn make_plan(pairs: [Pair], seed: Int, effort: Effort) -> Plan uses nothing {
  claim if succeeds { identical(result.pairs[..], pairs) }

  reasons = obstacles.find(pairs)
  if not reasons.is_empty() {
    fail NoPlan { reason: "no plan is possible:\n  {reasons.join("\n  ")}" }
  }

  Plan.check(pairs, towns.propose_by_town(pairs, seed, effort).routes) catch fault {
    fail NoPlan {
      reason: "no plan was found. In the closest try, {describe(fault, pairs)}. "
        + "If a larger --effort doesn't help, ask for more seats or languages",
    }
  }
}

// Returns a plan that changes little of an earlier one.
pub fn revise(pairs: [Pair], history: History, seed: Int, effort: Effort) -> Plan uses nothing {
  require history.routes.size == pairs.size
  claim if succeeds { identical(result.pairs[..], pairs) }
  claim if history.same_routes() is some(routes) and plans.keeps_the_rules(pairs, routes) {
    succeeds and result.routes == routes
  }

  // It only gives up when a fresh run does, and it tries no other seed or effort.
  claim if fails { make_plan(pairs, seed, effort) failed _ }
  claim before make_plan(_, fresh_seed, fresh_effort) {
    fresh_seed == seed and fresh_effort == effort
  }

  if history.same_routes() is some(routes) and checked(pairs, routes) is some(plan) { return plan }
  if obstacles.find(pairs).is_empty() {
    // If `reseat_guests` finds routes, no plan moves fewer pairs, so the search can only swap them
    // for others that move the same ones. Otherwise the search starts from a rough patch.
    start = cancellations.reseat_guests(pairs, history, effort) else repairs.patch(history.routes)
    revised = revising.propose_revision(pairs, history.routes, start, seed, effort)
    if checked(pairs, revised.routes) is some(plan) { return plan }
  }

  // A plan may only be found far from the old seating, and is then brought as close as it can be.
  fresh = make_plan(pairs, seed, effort)
  closer = revising.propose_revision(pairs, history.routes, fresh.routes, seed, effort)
  checked(pairs, closer.routes) else fresh
}

fn checked(pairs: [Pair], routes: [Route]) -> Plan? {
  Plan.check(pairs, routes) catch _ { none }
}

fn describe(fault: Fault, pairs: [Pair]) -> Text {
  match fault {
    :unsafe_home(guest, host) =>
      "{pairs[guest].name} had to visit an animal at the home of {pairs[host].name}"
    :dog_at_table(pair, owner) =>
      "{pairs[pair].name} had to share a table with the assistance dog of {pairs[owner].name}"
    :no_guests(host) => "{pairs[host].name} had no guests"
    :too_few_seats(host) => "{pairs[host].name} had too few seats"
    :no_shared_language(host) => "the table of {pairs[host].name} had no shared language"
    :not_cooking_once(_) | :nobody_serving(_, _) => panic("no move breaks these rules")
  }
}
