test "bark and defects come off a diameter, with nothing rounded" {
  bark = Bark { fixed: 2.23, share: 1.61 }
  expect bark.sound_diameter(243, 0) == 236.8577
  expect bark.sound_diameter(243, 10) == 226.8577
  expect bark.sound_diameter(2, 0) == -0.2622
}

test "a class includes its bottom, and the last width repeats" {
  classes = Classes { limits: [180, 200, 250], paid: :bottom }
  expect classes.class_of(179.9999) is none
  expect classes.class_of(180) == Class { bottom: 180, next: 200 }
  expect classes.class_of(199.9999) == Class { bottom: 180, next: 200 }
  expect classes.class_of(200) == Class { bottom: 200, next: 250 }
  expect classes.class_of(250) == Class { bottom: 250, next: 300 }
  expect classes.class_of(412.5) == Class { bottom: 400, next: 450 }
}

test "a log that's all bark has no class, even if the classes start at 0" {
  classes = Classes { limits: [0, 10], paid: :middle }
  expect classes.class_of(each(-3, 0)) is none
  expect classes.class_of(0.5) == Class { bottom: 0, next: 10 }
}

test "lengths are rounded down in steps from the shortest, after defects and trim" {
  lengths = Lengths { shortest: 310, step: 30, trim: 5 }
  expect lengths.payable(314, 0) == 0
  expect lengths.payable(315, 0) == 310
  expect lengths.payable(434, 0) == 400
  expect lengths.payable(435, 0) == 430
  expect lengths.payable(435, 31) == 370
  expect lengths.payable(435, 435) == 0
}
