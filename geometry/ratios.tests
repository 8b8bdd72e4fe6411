const huge: i128 = i128(1) << 90

test gcd {
  0, 0                                   => 0
  0, -7                                  => 7
  -12, 18                                => 6
  i128.max_value(), 1 - i128.max_value() => 1
}

expect gcd(huge * 15, huge * -35) == huge * 5

expect "{reduced(6, 8)}" == "3/4"
expect "{reduced(0, huge)}" == "0/1"
expect "{reduced(huge, huge)}" == "1/1"
