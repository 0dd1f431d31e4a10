// Why the solver's answers are true.
part of solver

spec fn follows(earlier: Stall, stall: Stall) -> Bool {
  stall.pulls.last() is some(column)
    and stall.pulls == earlier.pulls + [column]
    and earlier.position().next(column) == stall.position()
}

spec fn follows_one_of(leads: [Lead], stall: Stall) -> Bool {
  any lead in leads { follows(lead.stall, stall) }
}

proof fn is_reached(start: Stall, leads: [Lead], stall: Stall) {
  require follows_one_of(leads, stall), every lead in leads { start.leads_to(lead.stall) }
  claim start.leads_to(stall)

  if leads.first_where(lead => follows(lead.stall, stall)) is some(lead) {
    passes_through(start, lead.stall, stall.pulls)
  }
}
