const goal = Goal { min: 55, max: 85, target: 65 }

test "a setpoint moves one step toward its target, and stops there" {
  expect goal.next_setpoint(70, 2) == 68
  expect goal.next_setpoint(60, 0.5) == 60.5
  expect goal.next_setpoint(65.25, 2) == 65
  expect goal.next_setpoint(65, 2) is none
}

test "a setpoint outside its limits moves only if one step brings it inside" {
  expect goal.next_setpoint(87, 2) == 85
  expect goal.next_setpoint(87.01, 2) is none
  expect goal.next_setpoint(53, 2) == 55
  expect goal.next_setpoint(53, 1) is none
}

test "temperatures are shown without trailing zeros" {
  expect show(70) == "70" and show(68.5) == "68.5" and show(0) == "0"
}

test "a number is rounded once, and its range is checked afterward" {
  expect round_to_celsius("68.304{"9".repeat(60_000)}") == 68.3
  expect round_to_celsius("-0.005") == -0.01 and round_to_celsius("-0.0") == 0
  expect round_to_celsius("7e1") == 70 and round_to_celsius("1e-99999999999999999999") == 0
  expect round_to_celsius("0e99999999999999999999") == 0
  expect round_to_celsius("1000.004") == 1000
  for number in ["1000.005", "-273.155", "1e99999999999999999999", "9223372036854775.807"] {
    expect round_to_celsius(number) is none
  }
}
