// Keeps each group's division of its demand, since making one takes much longer than answering a
// query.
import ./allocation { Rate, Shares, max_rates }
import ./inputs { Inputs }

// How one group's demand is shared among the sites that are open for it.
pub data Division { demand: List<Rate>, offers: List<Rate>, shares: Shares }

spec fn Division.is_planned(self, km: [List<Int>]) -> Bool {
  allocation.is_grid(km, @demand.size, @offers.size)
    and @demand.size <= max_rates
    and @offers.size <= max_rates
    and @shares == allocation.plan(km, @demand, @offers)
    and allocation.is_grid(@shares, @demand.size, @offers.size)
}

// Each group has the division that would be made for it afresh.
pub spec fn are_current(divisions: [Division], inputs: Inputs, now: Moment) -> Bool {
  divisions.size == inputs.topology.groups.size and every group, division in divisions {
    division.demand == inputs.capacity.groups[group].demand
      and division.offers == inputs.offers(group, now)
      and division.is_planned(inputs.topology.km)
  }
}

fn divide(inputs: Inputs, group: Size, now: Moment) -> Division {
  (demand, offers) = (inputs.capacity.groups[group].demand, inputs.offers(group, now))
  Division { demand, offers, shares: allocation.plan(inputs.topology.km, demand, offers) }
}

pub fn divide_all(inputs: Inputs, now: Moment) -> List<Division> {
  claim are_current(result, inputs, now)

  List.filled_by(inputs.topology.groups.size, group => divide(inputs, group, now))
}

// Divides the demand afresh for just the groups that need it. A monitor may rewrite its file every
// second, and seldom has news.
pub fn refresh(edit divisions: List<Division>, inputs: Inputs, now: Moment) {
  proved require divisions.size == inputs.topology.groups.size
  proved require every division in divisions { division.is_planned(inputs.topology.km) }

  claim never panics
  claim are_current(divisions, inputs, now)

  for group, edit division in divisions {
    if division.offers != inputs.offers(group, now)
        or division.demand != inputs.capacity.groups[group].demand {
      division = divide(inputs, group, now)
    }
  }
}
