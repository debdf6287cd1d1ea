Log volume dispute sheet for 6 logs

Rule              Seller                       Buyer
Bark deduction    4 mm + 3%                    6 mm + 4%
Diameter classes  180 190 ... mm, middle paid  180 200 ... mm, bottom paid
Length rounding   250 260 ... cm, 5 cm trim    250 280 ... cm, 10 cm trim
Shape             cone                         cylinder

Swapping in the buyer's rules, one at a time       m³        kr
By the seller's rules                          1.8259   3580.06
  Bark deduction                              -0.1482   -469.42
  Diameter classes                            -0.0512    -87.83
  Length rounding                             -0.0498    -87.10
  Shape                                       -0.2786   -514.37
By the buyer's rules                           1.2981   2421.34
Difference                                    -0.5278  -1158.72

The buyer's price is 1158.72 kr below the seller's.

Worth remeasuring, given a measuring error of ±1 cm and ±2 mm: 3 of 6, largest stake first
Log  Measured    If it were  Party   Would change                   kr
L1   top 317 mm  319 mm      buyer   class 280-299 to 300-319  +277.12
L6   top 192 mm  194 mm      buyer   class none to 180-199      +57.24
L4   top 243 mm  241 mm      seller  class 220-229 to 210-219    -4.86
