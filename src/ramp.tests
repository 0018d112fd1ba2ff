const goal = Goal { min: 55, max: 85, target: 65 }

test "a setpoint moves one step toward its target, and stops there" {
  expect goal.next_setpoint(70, 2) == 68
  expect goal.next_setpoint(60, 0.5) == 60.5
  expect goal.next_setpoint(65.25, 2) == 65
  expect goal.next_setpoint(65, 2) is none
}

test "a setpoint outside its limits moves only if one step brings it inside" {
  expect goal.next_setpoint(87, 2) == 85
  expect goal.next_setpoint(87.01, 2) is none
  expect goal.next_setpoint(53, 2) == 55
  expect goal.next_setpoint(53, 1) is none
}

test "temperatures are shown without trailing zeros" {
  expect show(70) == "70" and show(68.5) == "68.5" and show(0) == "0"
}
