fn divided(offers: [Offer], supply: u32) -> (List<u32>, u32) {
  var cases = List.filled(offers.size, u32(99))
  leftover = divide(offers, supply, edit cases)
  (cases, leftover)
}

test "cases go out in order of what they save, until the shelves are full" {
  offers = [Offer { room: 3, savings: [5.0, 2.0, 1.0] }, Offer { room: 2, savings: [4.0, 3.0] }]
  expect divided(offers, 0) == ([0, 0], 0)
  expect divided(offers, 1) == ([1, 0], 0)
  expect divided(offers, 3) == ([1, 2], 0)
  expect divided(offers, 4) == ([2, 2], 0)
  expect divided(offers, 9) == ([3, 2], 4)
}

test "a store with no room gets nothing, whatever it would save" {
  expect divided([Offer { room: 0, savings: [9.0] }, Offer { room: 1, savings: [] }], 2)
    == ([0, 1], 1)
}

test "with no stores, everything is left over" { expect divided([], 5) == ([], 5) }

test "stores that tie take turns, in order" {
  offer = Offer { room: 5, savings: [6.0, 6.0] }
  expect divided([offer, offer, offer], 4) == ([2, 1, 1], 0)
  expect divided([offer, offer, offer], 11) == ([4, 4, 3], 0)
}

test "owed cases go out first, in order of what they save" {
  offers = [
    Offer { room: 3, savings: [9.0, 8.0, 7.0] },
    Offer { room: 3, savings: [], cases_to_minimum: 1 },
    Offer { room: 3, savings: [2.0, 1.0, 1.0], cases_to_minimum: 2 },
  ]

  expect divided(offers, 2) == ([0, 0, 2], 0)
  expect divided(offers, 3) == ([0, 1, 2], 0)
  expect divided(offers, 6) == ([3, 1, 2], 0)
  expect divided(offers, 7) == ([3, 1, 3], 0)
}

test "a store that has no room to reach its minimum holds up no other" {
  offers = [Offer { room: 1, savings: [], cases_to_minimum: 3 }, Offer { room: 2, savings: [5.0] }]
  expect divided(offers, 1) == ([1, 0], 0)
  expect divided(offers, 4) == ([1, 2], 1)
}

type Few = u32 where it <= 4
type Supply = u32 where it <= 30

test "the auction agrees with a search of all the stores for each case" (
  rows: List<(Few, [Few; 3], Few)>,
  supply: Supply,
) {
  to_minimum = each(rows.map(_ => u32(0)), rows.map(row => u32(row.2)))
  savings = rows.map(row => row.1.sorted().reversed() + [0, 0])
  var expected = List.filled(rows.size, u32(0)), left = supply
  for _ in 0..supply {
    var open = List<Int>()
    for store, (room, _, _) in rows {
      if expected[store] < room { open.push(store) }
    }

    still_owed = open.filter(store => expected[store] < to_minimum[store])
    if not still_owed.is_empty() { open = still_owed }

    winner = open.min_by(store => (-Int(savings[store][expected[store]]), expected[store], store))
      else break
    expected[winner] += 1
    left -= 1
  }

  offers = List.filled_by(rows.size, store => Offer {
    room: rows[store].0,
    savings: savings[store][..3].map(saving => RoundedSaving(F64(saving))),
    cases_to_minimum: to_minimum[store],
  })

  expect divided(offers, supply) == (expected, left)
}
