#!/bin/sh
# Runs the built program, $PROGRAM, at full size, on a year with far more requests than Masses:
# 1. 5,000 requests are planned and recorded, and each report accounts for them.
# 2. Once the year is over, the strictest policy changes no report.
# 3. The same requests move by whole weeks, and keep their days of the week.
# 4. Ditto marks in the last two rows get the list refused.
# 5. The first 400 become series of 120 Masses each.
# REQUESTS and SERIES set other sizes.
set -eu

requests=${REQUESTS:-5000}
mkdir parish
cat > parish/parish.json <<'END'
{
  "schedule": {
    "from": "2027-01-01",
    "through": "2027-12-31",
    "weekly": [
      {"days": ["monday", "tuesday", "wednesday", "thursday", "friday", "saturday"], "time": "08:00"},
      {"days": ["monday", "tuesday", "wednesday", "thursday", "friday"], "time": "12:00"},
      {"days": ["saturday", "sunday"], "time": "17:00", "popular": true},
      {"days": ["sunday"], "time": "10:00", "popular": true}
    ]
  },
  "policy": {
    "family_limit": {"popular_masses": 1, "per": "quarter"},
    "sharing": {"max_intentions": 4, "days": ["tuesday", "sunday"]}
  }
}
END

# The days that a donor may move range from none to the whole year.
awk -v count="$requests" '
  function below(n) { seed = (seed * 16807) % 2147483647; return seed % n }
  BEGIN {
    seed = 1
    split("0 0 1 3 7 14 30 365", moves, " ")
    print "id,received,family,donor,intention,date,time,anniversary,may_move_days,may_share,may_forward,offering"
    for (i = 1; i <= count; i++) {
      anniversary = below(30) == 0
      printf "R%d,2026-%02d-%02d,Family %d,Donor %d,Intention %d,2027-%02d-%02d,,%d,%d,%d,%d,%d\n",
        i, 1 + below(12), 1 + below(28), below(300), i, i, 1 + below(12), 1 + below(28),
        anniversary, anniversary ? 0 : moves[1 + below(8)], below(2), below(2), below(50)
    }
  }' > parish/requests.csv

run() { "$PROGRAM" "$@" --today 2026-12-31; }
expect() { [ "$2" = "$3" ] || { echo "$1: expected $2, but got $3"; exit 1; }; }

run plan parish > draft
run record parish > /dev/null
run plan parish > overview
tail -n +3 draft | diff - overview

placed=$(sed -n 's/^Placed: //p' overview)
forwarded=$(sed -n 's/^Forwarded: //p' overview)
expect "entries in the overview" "$requests" "$(grep -c '^  R' overview)"
expect "requests in the overview" "$requests" "$(grep '^  R' overview | sort -u | grep -c .)"
expect "letters" "$requests" "$(run confirmations parish | grep -c '^Dear ')"
expect "requests to forward" "$forwarded" "$(run forwarding parish | grep -c '^R')"

run bulletin parish --from 2027-01-01 --through 2027-12-31 > bulletin
expect "intentions in the bulletin" "$placed" "$(grep -o 'Intention [0-9]*' bulletin | grep -c .)"
expect "open Masses" 0 "$(grep -c '(open)' bulletin)"

# Once the year is over, the strictest policy leaves all of it as it was.
"$PROGRAM" plan parish --today 2027-12-31 > year
"$PROGRAM" confirmations parish --today 2027-12-31 > letters
sed -e '/"sharing"/d' -e 's/"popular_masses": 1, \(.*\),$/"popular_masses": 0, \1/' \
  parish/parish.json > stricter
cp parish/parish.json first.json
mv stricter parish/parish.json
"$PROGRAM" plan parish --today 2027-12-31 | diff - year
"$PROGRAM" confirmations parish --today 2027-12-31 | diff - letters
"$PROGRAM" bulletin parish --from 2027-01-01 --through 2027-12-31 --today 2027-12-31 | diff - bulletin

# The same rows in a new book, where each that could move does so by 1 to 52 whole weeks.
mkdir weeks
cp first.json weeks/parish.json
awk -F, -v OFS=, '
  NR == 1 { print $0, "may_move_weeks" }
  NR > 1 { weeks = $9 > 52 ? 52 : $9; $9 = 0; print $0, weeks }
  ' parish/requests.csv > weeks/requests.csv

run plan weeks > draft
run record weeks > /dev/null
run plan weeks > overview
tail -n +3 draft | diff - overview
expect "entries for weeks" "$requests" "$(grep -c '^  R' overview)"
grep 'moved from' overview > moved
expect "moves to another day of the week" 0 "$(grep -cv '^ *\([A-Za-z]*,\) .* moved from \1' moved)"

# The same rows with ditto marks for the last two donors.
mkdir ditto
cp first.json ditto/parish.json
awk -F, -v OFS=, -v line="$requests" 'NR >= line { $4 = "\"" } { print }' \
  parish/requests.csv > ditto/requests.csv

status=0
run record ditto > printed 2> refusal || status=$?
expect "exit code for ditto marks" 1 "$status"
expect "messages that name their line" 1 "$(grep -c "line $requests .*Ditto marks" refusal)"
expect "output for ditto marks" "" "$(cat printed)"

# The first 400 rows again, each as a series of 120 Masses.
series=${SERIES:-400}
rm parish/promises.json
awk -F, -v OFS=, -v count="$series" '
  BEGIN { split("weekly monthly yearly", repeats, " "); split("3 13 182", most, " ") }
  NR == 1 { print $0, "repeats", "masses" }
  NR > 1 && NR <= count + 1 {
    kind = 1 + NR % 3
    if ($9 > most[kind]) $9 = most[kind]
    print $0, repeats[kind], 120
  }' parish/requests.csv > rows
mv rows parish/requests.csv

run plan parish > draft
run record parish > /dev/null
run plan parish > overview
tail -n +3 draft | diff - overview
run confirmations parish > letters

masses=$((series * 120))
expect "entries for series" "$masses" "$(grep -c '^  R' overview)"
expect "Masses of series" "$masses" "$(grep '^  R' overview | sort -u | grep -c .)"
expect "letters for series" "$series" "$(grep -c '^Dear ' letters)"
expect "Masses in the letters" "$masses" "$(grep -c '^[0-9]*\. ' letters)"
expect "Masses to forward" "$(sed -n 's/^Forwarded: //p' overview)" \
  "$(run forwarding parish | grep -c '^R')"
