const huge: i128 = i128(1) << 90

test gcd {
  0, 0                                   => 0
  0, -7                                  => 7
  -12, 18                                => 6
  i128.max_value(), 1 - i128.max_value() => 1
}

expect gcd(huge * 15, huge * -35) == huge * 5
