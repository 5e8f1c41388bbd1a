// Divides the regions' expected demand among the sites.

// An amount of demand or capacity, in any one unit, such as requests a second.
pub type Rate = u32

// The total of this many rates always fits in an Int.
pub const max_rates = 1 << 30

// How much of each region's demand each site takes, by region and then by site.
pub type Shares = List<List<Rate>>

data Route { km: Int, region: Size, site: Size }

// All that a site takes.
pub spec fn load(shares: [List<Rate>], site: Int) -> Int { shares.sum(row => row.get(site) else 0) }

pub fn is_grid<T>(rows: [List<T>], regions: Int, sites: Int) -> Bool {
  rows.size == regions and rows.all(row => row.size == sites)
}

// Shares out the demand. A site offers its capacity, or zero if it isn't open.
pub fn plan(km: [List<Int>], demand: [Rate], offers: [Rate]) -> Shares {
  require is_grid(km, demand.size, offers.size)
  require demand.size <= max_rates, offers.size <= max_rates

  claim never panics
  claim terminates
  claim is_grid(result, demand.size, offers.size)
  claim every row in result {
    every site, offer in offers { offer > 0 or row[site] == 0 }
  }

  // While the open sites have enough between them, none is given more than its capacity.
  claim if demand.sum() <= offers.sum() {
    every site, offer in offers { load(result, site) <= offer }
  }

  // When they have too little, none has room left, and they share the demand in proportion.
  claim if 0 < offers.sum() < demand.sum() {
    every site, offer in offers { load(result, site) >= offer }
  }

  claim if 0 < offers.sum() < demand.sum() {
    loads = range_list(0, offers.size).map(site => load(result, site))
    is_proportional(loads, offers, demand.sum())
  }

  // While any site is open, all of the demand is placed.
  claim if offers.any(offer => offer > 0) {
    every region, wanted in demand { result[region].sum() == wanted }
  }

  // A region only spills past a site that's full or closed.
  claim every region in 0..demand.size {
    every near in 0..offers.size {
      every far in 0..offers.size {
        if km[region][near] < km[region][far] and result[region][far] > 0 {
          load(result, near) >= offers[near]
        }
      }
    }
  }

  divide(km, demand, limits(offers, demand))
}

// Fills the shortest routes first. So a site serves its nearest regions before others, and what a
// region can't place there spills to its next closest site.
fn divide(km: [List<Int>], demand: [Rate], limits: [Int]) -> Shares {
  require is_grid(km, demand.size, limits.size), limits.all(limit => limit >= 0)

  claim is_grid(result, demand.size, limits.size)

  // No site is given more than its limit.
  claim every site, limit in limits { load(result, site) <= limit }

  // If there's room for all of the demand, exactly that is placed.
  claim if demand.sum() <= limits.sum() {
    every region, wanted in demand { result[region].sum() == wanted }
  }

  // If there's no room to spare, every site is filled.
  claim if demand.sum() == limits.sum() {
    every site, limit in limits { load(result, site) == limit }
  }

  // Nobody is sent past a site that has room.
  claim every region in 0..demand.size {
    every near in 0..limits.size {
      every far in 0..limits.size {
        if km[region][near] < km[region][far] and result[region][far] > 0 {
          load(result, near) == limits[near]
        }
      }
    }
  }

  var shares: Shares = List.filled(demand.size, List.filled(limits.size, Rate(0)))
  var unplaced = copy demand, room = copy limits
  routes = shortest_first(km)
  for at, route in routes {
    invariant every site, limit in limits {
      room[site] >= 0 and load(shares, site) + room[site] == limit
    }

    invariant every region, wanted in demand { shares[region].sum() + unplaced[region] == wanted }
    invariant room.sum() - unplaced.sum() == limits.sum() - demand.sum()
    invariant every done in routes[..at] { unplaced[done.region] == 0 or room[done.site] == 0 }

    // A route is only used once the region's closer sites are full.
    invariant every region in 0..demand.size {
      every near in 0..limits.size {
        every far in 0..limits.size {
          if km[region][near] < km[region][far] and shares[region][far] > 0 { room[near] == 0 }
        }
      }
    }

    amount = Rate(min(Int(unplaced[route.region]), room[route.site]))
    shares[route.region][route.site] += amount
    unplaced[route.region] -= amount
    room[route.site] -= amount
  }

  shares
}

// Routes of one length keep the order of their regions, and then of their sites.
fn shortest_first(km: [List<Int>]) -> List<Route> {
  claim every route in result {
    route.region < km.size
      and route.site < km[route.region].size
      and route.km == km[route.region][route.site]
  }

  claim every region, row in km {
    every site, length in row { result.has(Route { km: length, region, site }) }
  }

  claim every i in 0..result.size {
    every j in i..result.size { result[i].km <= result[j].km }
  }

  var routes = List<Route>()
  for region, row in km {
    for site, length in row { routes.push(Route { km: length, region, site }) }
  }

  routes.sort_by(route => route.km)
  routes
}

// Each site's load is less than one unit from its proportion of the demand. Those that are rounded
// up would have lost the largest fractions by being rounded down, and a tie goes to the first.
pub spec fn is_proportional(loads: [Int], capacities: [Rate], demand: Int) -> Bool {
  supply = capacities.sum()
  loads.size == capacities.size and every site, capacity in capacities {
    // Amounts are multiplied by the supply here, so that fractions are whole.
    gained = loads[site] * supply - capacity * demand
    -supply < gained < supply and every other in 0..loads.size {
      lost = capacities[other] * demand - loads[other] * supply
      if gained > 0 {
        supply - gained > lost or supply - gained == lost and site < other
      }
    }
  }
}

// Returns the most that each site should take. That's its capacity, unless the sites together have
// too little. Then the limits add up to exactly the demand, so that `divide` fills every one.
fn limits(capacities: [Rate], demand: [Rate]) -> List<Int> {
  require capacities.size <= max_rates, demand.size <= max_rates

  claim never panics
  claim result.size == capacities.size
  claim every site, capacity in capacities {
    result[site] >= capacity and (capacity > 0 or result[site] == 0)
  }

  claim if demand.sum() <= capacities.sum() {
    every site, capacity in capacities { result[site] == capacity }
  }

  claim if capacities.sum() > 0 { demand.sum() <= result.sum() }

  claim if 0 < capacities.sum() < demand.sum() {
    result.sum() == demand.sum() and is_proportional(result, capacities, demand.sum())
  }

  supply = capacities.sum(capacity => Int(capacity))
  wanted = demand.sum(rate => Int(rate))
  if wanted <= supply or supply == 0 { return capacities.map(capacity => Int(capacity)) }

  apportion(wanted, capacities, supply)
}

// Gives each site its proportion of what's wanted, rounded down. The units that are left go one
// each to the sites that lost the largest fractions, and to the first of any that tie.
fn apportion(wanted: Int, capacities: [Rate], supply: Int) -> List<Int> {
  proved require wanted >= 0, 0 < supply, supply == capacities.sum()

  claim never panics
  claim terminates
  claim result.sum() == wanted and is_proportional(result, capacities, wanted)

  // `lost` has the fractions, multiplied by the supply.
  var parts = List<Int>(), lost = List<Int>()
  for at, capacity in capacities {
    invariant parts.size == at and lost.size == at and parts.all(part => part >= 0)
    invariant parts.sum() * supply + lost.sum() == capacities[..at].sum() * wanted
    invariant every site in 0..at {
      0 <= lost[site] < supply and parts[site] * supply + lost[site] == capacities[site] * wanted
    }

    exact = i128(capacity) * wanted
    parts.push(Int(exact / supply))
    lost.push(Int(exact % supply))
  }

  prove parts.sum() <= wanted
  var left = wanted - parts.sum()
  while left > 0 {
    invariant parts.size == capacities.size and lost.size == capacities.size
    invariant parts.all(part => part >= 0)
    invariant left >= 0 and parts.sum() + left == wanted and lost.sum() == left * supply
    invariant every site, capacity in capacities {
      -supply < lost[site] < supply and parts[site] * supply + lost[site] == capacity * wanted
    }

    // A site that has had its unit had lost more than any that's still waiting.
    invariant every site in 0..lost.size {
      every other in 0..lost.size {
        lost[site] + supply > lost[other] or lost[site] + supply == lost[other] and site < other
      }
    }

    next = lost.find_max_by(fraction => fraction) else panic("some site has capacity")
    prove lost[next] > 0
    parts[next] += 1
    lost[next] -= supply
    left -= 1
  }

  parts
}

// Lays a region's shares end to end, and returns the site whose share holds the ticket. So each
// site holds as many tickets as its share.
pub fn holder(row: [Rate], ticket: Rate) -> Size? {
  claim (result is none) == (ticket >= row.sum())
  claim if result is some(site) {
    site < row.size and row[..site].sum() <= ticket < row[..site].sum() + row[site]
  }

  var rest = ticket
  for site, share in row {
    if rest < share { return site }
    rest -= share
  }

  none
}
