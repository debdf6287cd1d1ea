#!/bin/sh
# Runs the built program on a very large load, on the largest numbers that it accepts, and with
# nowhere to write.
set -eu

cat > rules.csv <<END
rule,seller,buyer
bark_mm,0,6
bark_percent,0,4
class_limits_mm,0 5000,180 200
paid_diameter,middle,bottom
length_shortest_cm,0,250
length_step_cm,5000,30
length_trim_cm,0,10
shape,cylinder,cone
END
printf 'from_mm,kr_per_m3\n0,1000000\n' > prices.csv

write_logs() {
  awk -v count="$1" 'BEGIN {
    print "id,length_cm,top_mm,butt_mm,defect_cm,defect_mm"
    for (i = 0; i < count; i++) print "L" i ",5000,5000,5000,,"
  }' > logs.csv
}

run() { "$PROGRAM" logs.csv --rules rules.csv --prices prices.csv "$@" > out; }

# The seller pays for a cylinder of 7.5 m by 50 m, which is 2208.9323 m³.
write_logs 100000
run --length-error 2 --diameter-error 3
grep -q "^By the seller's rules  *220893230.0000  *220893230000000.00$" out
grep -q ': 100000 of 100000,' out
run --length-error 2 --diameter-error 3 --whole-kronor
grep -q "^By the seller's rules  *220893230.0000  *220893230000000$" out
grep -q ': 100000 of 100000,' out
run --length-error 2 --diameter-error 3 --csv
test "$(wc -l < out)" -eq 100001

# The seller lists half of these, each with a defect, and as many others, from last to first.
awk 'BEGIN {
  print "id,length_cm,top_mm,butt_mm,defect_cm,defect_mm"
  for (i = 149999; i >= 50000; i--) print "L" i ",5000,5000,5000," (i < 100000) ","
}' > mill.csv
run --seller-logs mill.csv --length-error 2 --diameter-error 3
grep -q "^By the seller's list and rules  *110446615.0000  *110446615000000.00$" out
grep -q ': 150000 of 150000, largest amount first' out
run --seller-logs mill.csv --length-error 2 --diameter-error 3 --whole-kronor
grep -q "^By the seller's list and rules  *110446615.0000  *110446615000000$" out
grep -q ': 150000 of 150000, largest amount first' out
run --seller-logs mill.csv --length-error 2 --diameter-error 3 --csv
test "$(wc -l < out)" -eq 150001

write_logs 1000
run --length-error 5000 --diameter-error 5000
grep -q ': 1000 of 1000,' out

# A sheet that couldn't be written isn't reported as a success.
if [ -w /dev/full ]; then
  code=0
  "$PROGRAM" logs.csv --rules rules.csv --prices prices.csv --length-error 0 --diameter-error 0 \
    > /dev/full 2> err || code=$?
  test "$code" -eq 3
  grep -q 'the output is incomplete' err
fi
