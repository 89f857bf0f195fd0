import ./breakage { Loss, Quantity }
import ./materials { Celsius }

fn heat(typed: Str) -> Celsius? { read<Celsius>(typed) }

test heat {
  "400"   => 400
  "1400"  => 1400
  " 760 " => 760
  "1,020" => 1020
  "399"   => none
  "1401"  => none
  "7,60"  => none
  "790.5" => none
  ""      => none
}

fn quantity(typed: Str) -> Quantity? { read<Quantity>(typed) }

test quantity {
  "1"         => 1
  "1,000,000" => 1_000_000
  "1000001"   => none
  "0"         => none
  "2,5"       => none
  "1.000"     => none
}

fn loss(typed: Str) -> Loss? { read<Loss>(typed) }

test loss {
  "0"     => 0
  ".5"    => 0.5
  "2,5"   => 2.5
  "99.9"  => 99.9
  "100"   => none
  "2.55"  => none
  "1,000" => none
}

fn percentage(typed: Str) -> Loss? { loss(without_unit(typed, "%")) }

test percentage {
  "6"       => 6
  "6%"      => 6
  " 2,5 % " => 2.5
  "100%"    => none
  "6%%"     => none
  "%6"      => none
  "1%5"     => none
  "%"       => none
}

test "a figure reads back as its field shows it" (degrees: Celsius, wanted: Quantity, rate: Loss) {
  expect heat("{degrees}") == degrees and quantity("{wanted}") == wanted and loss("{rate}") == rate
}
