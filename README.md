# Log Volume Dispute Sheet

Measures the same timber under a buyer's and a seller's rounding rules, and attributes the difference in price to each rule.
