#!/bin/sh
# Runs the built program, $PROGRAM, on the longest call that can be written, and on a very busy one.
set -eu

expect_line() {
  grep -qF -- "$1" report || { echo "expected '$1' in: $(head -20 report)"; exit 1; }
}

# This is 401,767 days at the highest rate. It began on a Monday, so 57,395 of them are Sundays.
cat > contract <<END
currency: USD
allowance: 0h
demurrage: 10,000,000,000 per day
exception: sunday, 0%, always
weekly: sunday, Sun 00:00 to 24:00
END
printf '1900-01-01 00:00 notice\n2999-12-31 24:00 completed\n' > owner
printf '1900-01-02 00:00 notice\n2999-12-31 24:00 completed\n' > customer
"$PROGRAM" contract owner customer > report
expect_line 'USD 3,443,720,000,000,000.00 demurrage'
expect_line 'The two charges are USD 10,000,000,000.00 apart.'

echo 'split: notice' > settlement
"$PROGRAM" contract owner customer --settle settlement > report
expect_line 'USD 5,000,000,000.00 to the customer, making it USD 3,443,715,000,000,000.00 demurrage'
expect_line 'The two charges are the same.'

# The same at the highest loading rate, where this cargo is allowed 0.00001 of a second.
sed 's/^allowance: .*/allowance: 0.125 at 1,000,000,000 per day/' contract > by_cargo
"$PROGRAM" by_cargo owner customer > report
expect_line 'USD 3,443,719,999,999,998.75 demurrage'

# With a week allowed, the first Sunday counts in full, and the rest count as half.
sed 's/^allowance: .*/allowance: 7d/; s/0%, always/50%, once spent/' contract > halved
"$PROGRAM" halved owner customer > report
expect_line 'USD 3,730,630,000,000,000.00 demurrage'

# The customer alone records ten minutes of rain in each hour, for four times 28 days.
cat > contract <<END
currency: USD
allowance: 3000h
demurrage: 1,440 per day
despatch: 1,440 per day
exception: rain, 0%, until spent
END
printf '2027-01-01 00:00 notice\n2027-05-01 00:00 completed\n' > owner
cp owner customer
awk 'BEGIN {
  for (month = 1; month <= 4; month++) for (day = 1; day <= 28; day++) for (hour = 0; hour < 24; hour++)
    printf "2027-%02d-%02d %02d:10 to %02d:20 rain\n", month, day, hour, hour
}' >> customer
"$PROGRAM" contract owner customer > report
expect_line 'The two charges are USD 26,880.00 apart.'
[ "$(grep -c 'USD 10.00 to the customer' report)" = 2688 ]
[ "$(grep -c "DON'T ADD" report)" = 0 ]

# The owner concedes 2,000 of those showers, and all but the last of the others are halved.
printf 'owner concedes: 1-2000\nsplit: 2001-2687\n' > settlement
"$PROGRAM" contract owner customer --settle settlement > report
expect_line "Owner's charge:     USD 23,435.00 to the customer"
expect_line 'The two charges are USD 10.00 apart.'
expect_line 'point 2688'

# If rain only halves demurrage, and 28 days are allowed, January's showers are worth nothing.
sed 's/^allowance: .*/allowance: 28d/; s/0%, until spent/50%, once spent/' contract > halved
"$PROGRAM" halved owner customer > report
expect_line 'The two charges are USD 10,080.00 apart.'
[ "$(grep -c 'USD 5.00 to the customer' report)" = 2016 ]
[ "$(grep -c "DON'T ADD" report)" = 0 ]

# Each shower's line is followed by the notice again, and 2,000 more exceptions have no event.
awk 'BEGIN { for (n = 1; n <= 2000; n++) print "exception: cause " n ", 0%, always" }' >> contract
awk '{ print } /rain/ { print "2027-01-01 00:00 notice" }' customer > repeated
"$PROGRAM" contract owner repeated > report
expect_line 'The two charges are USD 26,880.00 apart.'
expect_line "Exceptions with no event: $(seq 2000 | sed 's/^/cause /' | paste -sd, - | sed 's/,/, /g')"

echo '2027-01-01 00:01 notice' >> repeated
status=0
"$PROGRAM" contract owner repeated > report 2> refusal || status=$?
[ "$status" = 1 ]
[ ! -s report ]
grep -q 'repeated:5379: this notice differs' refusal
