// Carries what the search guarantees of its order over to the timeline that's returned.
part of moldseq

proof fn plain_orders_carry_over(problem: Problem, costs: Costs, order: [Task], planned: Timeline) {
  require costs.describes(problem), drafts.matches_plain_orders(costs, order)
  require planned.totals() == costs.totals(order)
  claim matches_plain_orders(problem, planned)

  prove every plain: Timeline {
    if is_plain(problem, plain) { not plain.totals().beats(planned.totals()) }
  } by {
    agreement.is_plain_order(problem, costs, plain)
  }
}

proof fn no_plain_order_carries_over(problem: Problem, costs: Costs) {
  require costs.describes(problem)
  claim if drafts.has_no_plain_order(costs) { has_no_plain_timeline(problem) }

  if drafts.has_no_plain_order(costs) {
    prove every other: Timeline { not is_plain(problem, other) } by {
      if is_plain(problem, other) { agreement.is_plain_order(problem, costs, other) }
    }
  }
}

proof fn settling_carries_over(problem: Problem, costs: Costs, order: [Task], planned: Timeline) {
  require costs.describes(problem), agreement.shows(problem, costs, planned.entries, order)
  require settle.is_settled(costs, order), planned.totals() == costs.totals(order)
  claim no_move_is_less_late(problem, planned)

  prove every other: Timeline {
    every from in 0..planned.entries.size {
      every to in 0..planned.entries.size {
        if timeline.is_faithful(problem, other)
            and other.jobs() == moved(planned.jobs(), from, to) {
          not other.totals().is_less_late_than(planned.totals())
        }
      }
    }
  } by {
    agreement.is_settled_against(problem, costs, order, planned, other, from, to)
  }
}

proof fn no_route_carries_over(problem: Problem, costs: Costs) {
  require costs.describes(problem)

  spec has_no_route =
    routes.has_no_route(costs, initial_state.resin, routes.resin_counts(costs, costs.tasks))
  claim if has_no_route { has_no_timeline(problem) }

  if has_no_route {
    prove every other: Timeline { not timeline.is_faithful(problem, other) } by {
      agreement.is_searchable(problem, costs, other)
      routes.no_route_means_no_order(costs, agreement.order_of(problem, costs, other))
    }
  }
}
