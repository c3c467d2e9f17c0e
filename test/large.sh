#!/bin/sh
# Runs each command on a year of 2,000 employees' hours (480,000 rows), and races two approvals.
set -eu

"$PROGRAM" init pay > /dev/null

# Everyone works 45 hours a week for 48 weeks from Monday 2026-01-05, and was paid wages and
# overtime at 20.00. They now have a backdated raise to 22.00, and a bonus for every 12 weeks.
# wages.csv leaves out the first week.
awk 'BEGIN {
  split("31 28 31 30 31 30 31 31 30 31 30 31", length_of)
  for (month = 1; month <= 12; month++)
    for (day = 1; day <= length_of[month]; day++) dates[count++] = sprintf("2026-%02d-%02d", month, day)

  for (employee = 0; employee < 2000; employee++) {
    print "E" employee ",2025-01-01,20" >> "pay/rates.csv"
    print "E" employee "," dates[4] ",22" >> "pay/rates.csv"
    for (week = 0; week < 48; week++) {
      monday = 4 + 7 * week
      for (day = 0; day < 5; day++) print "E" employee "," dates[monday + day] ",9" >> "pay/hours.csv"
      print "E" employee "," dates[monday] ",50" >> "pay/payments.csv"
      if (week > 0) print "E" employee "," dates[monday] ",900" >> "pay/wages.csv"
      if (week % 12 == 0)
        print "E" employee ",B" week "," dates[monday] "," dates[monday + 83] ",1080," >> "pay/bonuses.csv"
    }
  }
}'

# The raise and the bonuses each add 2.00 to the regular rate, so each week is owed 10.00.
set -- pay --threshold 40 --extra 0.5
"$PROGRAM" preview "$@" > preview
grep -q '^Total .* 960000\.00$' preview
[ "$(grep -c '^Warning: ' preview)" = 0 ]
[ "$("$PROGRAM" explain "$@" | grep -c '^  Owed  *10\.00$')" = 96000 ]

code=$(sed -n '$s/.* //p' preview)
"$PROGRAM" approve "$@" --code "$code" > first &
other=$!
"$PROGRAM" approve "$@" --code "$code" > second
wait "$other"

[ "$(cat first second | grep -c '^Recorded approval 1 ')" = 1 ]
[ "$(awk -F, 'NR > 1 { total += $5 } END { print total }' pay/ledger.csv)" = 960000 ]
[ "$("$PROGRAM" preview "$@" | tail -n 1)" = 'Nothing is owed.' ]

# Everyone now has all three slips: a new threshold, no payments and a bonus that starts too early.
echo employee,week,premium > pay/payments.csv
awk 'BEGIN { for (e = 0; e < 2000; e++) print "E" e ",Early,2025-12-01,2026-01-31,10," }' >> pay/bonuses.csv
"$PROGRAM" preview pay --threshold 35 --extra 0.5 > preview
[ "$(grep -c '^Warning: .* last approved with --threshold 40 --extra 0\.5;' preview)" = 2000 ]
[ "$(grep -c '^Warning: .* for 48 of the weeks owed, starting with 2026-01-05;' preview)" = 2000 ]
[ "$(grep -c '^Warning: .* bonus Early covers weeks ' preview)" = 2000 ]
[ "$(grep -c '^Warning: ' preview)" = 6000 ]

# One approval pays that premium, and 90.00 of back pay for each of the 47 checked weeks.
set -- pay --threshold 35 --extra 0.5 --back-pay
premium=$(sed -n 's/^Total .* //p' preview)
"$PROGRAM" preview "$@" > preview
[ "$(sed -n 's/^Total .* //p' preview | tr '\n' ' ')" = "$premium 8460000.00 " ]
[ "$(grep -c '^Warning: .* wages.csv for 1 of the weeks worked, starting with 2026-01-05;' preview)" = 2000 ]
[ "$("$PROGRAM" explain "$@" | grep -c '^  Back pay owed  *90\.00$')" = 94000 ]

"$PROGRAM" approve "$@" --code "$(sed -n '$s/.* //p' preview)" > receipt
[ "$(grep -c '^E[0-9]*  *[0-9.]*  *4230\.00 ' receipt)" = 2000 ]
[ "$(awk '/^Total/ { print $2, $3 }' receipt)" = "$premium 8460000.00" ]
[ "$(grep -c '^2,.*,90\.00,990\.00,,$' pay/ledger.csv)" = 94000 ]
[ "$("$PROGRAM" preview "$@" | tail -n 1)" = 'Nothing is owed.' ]

# A second raise owes each checked week 45.00 more in wages. The last 10 weeks are settled first.
awk 'BEGIN { for (e = 0; e < 2000; e++) print "E" e ",2026-01-12,23" }' >> pay/rates.csv
"$PROGRAM" explain "$@" --from 2026-10-01 > explanation
[ "$(grep -c '^  Back pay owed  *45\.00$' explanation)" = 20000 ]

code=$("$PROGRAM" preview "$@" --from 2026-10-01 | sed -n '$s/.* //p')
"$PROGRAM" approve "$@" --from 2026-10-01 --code "$code" > receipt
[ "$(awk '/^Total/ { print $3 }' receipt)" = 900000.00 ]
[ "$(awk -F, '$1 == 3 { print $4 }' pay/ledger.csv | sort -u | sed -n 1p)" = 2026-09-28 ]
[ "$("$PROGRAM" preview "$@" | sed -n '/^Total /s/.* //p' | tail -n 1)" = 3330000.00 ]
