#!/bin/sh
# Runs the built program, $PROGRAM, on large cities and on one very crowded curb.
set -eu

header=id,curb,from,to,kind,rule,when,except_permits,except_holidays
mkdir city
printf 'kind,rank\ncleaning,1\nlimit,2\nloading,2\n' > city/precedence.csv
awk 'BEGIN{print "zone,curb,from,to\nA,*,,"; for(i=1;i<1000;i++) print "Z" i ",*,,"}' > city/zones.csv
printf 'date,holiday\n2027-01-18,King Day\n' > city/holidays.csv

# Checks the exit code, and how many stretches and conflicts are printed, for a week or else for the
# options in $2.
expect_counts() {
  counts=$(
    { "$PROGRAM" city ${2:---week 2027-01-18} && echo "exit 0" || echo "exit $?"; } |
      awk '/^curb /{s++} /^CONFLICT /{c++} /^exit /{e=$2} END{print e, s+0, c+0}'
  )
  [ "$counts" = "$1" ] || { echo "expected $1, but got $counts"; exit 1; }
}

# 100,000 signs on 25,000 curbs, in 1,000 zones. Each curb has three stretches and one conflict.
awk 'BEGIN{print "curb,length"; for(i=0;i<25000;i++) print "curb " i ",100"}' > city/curbs.csv
awk -v header=$header 'BEGIN{
  print header
  for(i=0;i<25000;i++){
    print "a" i ",curb " i ",0,100,cleaning,no parking,daily 23:00-05:00,,all"
    print "b" i ",curb " i ",0,100,cleaning,no parking,Thu 09:00-11:00,,"
    print "c" i ",curb " i ",10,100,limit,park 2h,Mon-Sat 08:00-18:00,A,all"
    print "d" i ",curb " i ",70,100,loading,no parking,Mon-Fri 07:00-10:00,,"
  }
}' > city/signs.csv
expect_counts "1 75000 25000"
expect_counts "1 0 25000" "--from 2027-01-01 --to 2037-01-07"  # the longest audit

# The longest grace period, which is in 32 rows of each curb's five timetables.
graces=$("$PROGRAM" city --week 2027-01-18 --grace 60 | grep -c 'park, grace period')
[ "$graces" = 800000 ] || { echo "expected 800000 grace periods, but got $graces"; exit 1; }

# 100,000 signs on 1,000 curbs, each of which gives way to the next after three days. The two
# overlap on one date, and no others ever do.
awk 'BEGIN{print "curb,length"; for(i=0;i<1000;i++) print "curb " i ",100"}' > city/curbs.csv
awk -v header=$header '
  function date(n) { return sprintf("2027-%02d-%02d", int(n/28)+1, n%28+1) }
  BEGIN{
    print header ",first_date,last_date"
    for(i=0;i<1000;i++) for(j=0;j<100;j++)
      print "s" i "-" j ",curb " i ",0,100,limit,park " j+1 "m,daily,,," date(3*j) "," date(3*j+3)
  }
' > city/signs.csv
expect_counts "1 0 99000" "--from 2027-01-01 --to 2027-12-31"

# 5,000 signs on one curb, each of which overlaps and contradicts the next.
printf 'curb,length\ncurb 0,5001\n' > city/curbs.csv
awk -v header=$header 'BEGIN{
  print header
  for(i=0;i<5000;i++) print "s" i ",curb 0," i "," i+2 ",limit,park " i%2+1 "h,daily,,"
}' > city/signs.csv
expect_counts "1 5001 4999"

# 5,000 bans on one curb, each of which overlaps the next and excepts another permit.
awk -v header=$header 'BEGIN{
  print header
  for(i=0;i<5000;i++) print "s" i ",curb 0," i "," i+2 ",limit,no parking,daily,Z" i%999+1 ","
}' > city/signs.csv
expect_counts "1 5001 4999"
expect_counts "1 5001 4999" "--week 2027-01-18 --grace 60"
