test "the excess spills to the next closest site, and then to the one after" {
  expect plan([[900, 10, 500]], [100], [100, 100, 100]) == [[0, 100, 0]]
  expect plan([[900, 10, 500]], [101], [100, 100, 100]) == [[0, 100, 1]]
  expect plan([[900, 10, 500]], [250], [100, 100, 100]) == [[50, 100, 100]]
}

test "a spill doesn't push out a site's own neighbors" {
  expect plan([[10, 500, 900], [500, 10, 900]], [150, 80], [100, 100, 100])
    == [[100, 20, 30], [0, 80, 0]]
}

test "ties go to whichever is listed first" {
  expect plan([[7, 7], [7, 7]], [60, 60], [100, 100]) == [[60, 0], [40, 20]]
}

test "too much demand overloads every site that has capacity by the same factor" {
  expect plan([[10, 20, 30]], [600], [100, 0, 300]) == [[150, 0, 450]]
  expect limits([1, 1, 1], [10]) == [4, 3, 3]
}

test "the units that are left over go to the largest fractions, and then to the first listed" {
  expect limits([6, 8, 5], [20]) == [6, 9, 5]
  expect limits([6000, 8000, 5000], [20_000]) == [6316, 8421, 5263]
  expect plan([[40, 30, 20, 10]], [5], [0, 1, 1, 1]) == [[0, 2, 2, 1]]
}

test "there may be no sites, no capacity or no demand" {
  expect plan([[]], [5], []) == [[]]
  expect plan([[10, 20]], [5], [0, 0]) == [[0, 0]]
  expect plan([[10, 20]], [0], [5, 5]) == [[0, 0]]
}

test "the largest rates don't overflow" {
  most = Rate.max_value()
  expect plan([[1, 2], [1, 2], [1, 2]], [most, most, most], [most, 1])
    == [[most, 0], [most, 0], [most - 3, 3]]
}

type Small = Int where 0 <= it <= 6

// The model moves one unit at a time, along the shortest route that still has demand and room.
test "the division matches a slow model" (
  km: [[Small; 3]; 3],
  demand: [Small; 3],
  room: [Small; 3],
) {
  var expected: Shares = List.filled(3, List.filled(3, Rate(0)))
  loop {
    var best: (Int, Int)? = none
    for region in 0..3 {
      for site in 0..3 {
        if expected[region].sum(n => Int(n)) == demand[region] { continue }
        if expected.sum(row => Int(row[site])) == room[site] { continue }
        if best is some((r, s)) and km[r][s] <= km[region][site] { continue }
        best = (region, site)
      }
    }

    (region, site) = best else break
    expected[region][site] += 1
  }

  distances = km.map(row => row.map(length => Int(length)))
  expect divide(distances, demand.map(n => Rate(n)), room.map(n => Int(n))) == expected
}

test "each site holds as many tickets as its share" {
  expect List.filled_by(4, ticket => holder([0, 2, 0, 1], Rate(ticket))) == [1, 1, 3, none]
}
