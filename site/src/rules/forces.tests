import ./grid { Area }
import ./helpers { put }

const balloon = put(:own_balloon, 1, 1, charge: -4)

test "a like charge is pushed away, and an opposite charge or none is pulled in" {
  expect force_on(put(:scrap, 3, 1, charge: -1), balloon) == Force { x: 3 }
  expect force_on(put(:scrap, 3, 1, charge: 1), balloon) == Force { x: -3 }
  expect force_on(put(:scrap, 3, 1), balloon) == Force { x: -3 }
  expect force_on(put(:scrap, 1, 0), balloon) == Force { y: 4 }
}

test "a charge of four reaches four squares, and never round a corner" {
  expect force_on(put(:scrap, 5, 1), balloon) == Force { x: -1 }
  expect force_on(put(:scrap, 6, 1), balloon) == Force {}
  expect force_on(put(:scrap, 2, 2), balloon) == Force {}
}

test "a ribbon feels a charge in line with any part of it" {
  ribbon = Thing { kind: :ribbon, area: Area { x: 4, y: 0, height: 3 } }
  expect force_on(ribbon, balloon) == Force { x: -2 }
}

test "forces add up" {
  scrap = put(:scrap, 3, 1, charge: 2)
  others = [balloon, put(:cat, 5, 1, charge: -9), put(:guest, 3, 3, charge: 2), scrap]
  expect net_force(scrap, others) == Force { x: 5, y: -1 }
}
