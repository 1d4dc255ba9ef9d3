test parse_week {
  "1"                    => some(0)
  "+02"                  => some(1)
  "9223372036854775807"  => some(9223372036854775806)
  "0"                    => none
  "-9223372036854775808" => none
  ""                     => none
}

test wait_for {
  5, 1, 3    => 2
  5, 1, none => 4
  5, 9, none => 0
}
