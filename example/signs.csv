id,curb,from,to,kind,rule,when,except_permits,except_holidays,season,first_date,last_date
E1,Elm St north,0,15,fire access,no parking,daily,,,,,
E2,Elm St north,15,120,time limit,park 2h,Mon-Fri 08:00-18:00,A,all,,,
E3,Elm St north,15,120,street cleaning,no parking,Thu 09:00-11:00,,New Year's Day,,,
E4,Elm St north,90,120,loading zone,no parking,1st 3rd Tue 07:00-10:00,,,Apr 1 to Nov 30,2027-03-08,
M1,Market St east,0,80,overnight ban,no parking,Sun-Mon 22:00-06:00,,all,,,
M2,Market St east,0,80,time limit,park 1h,Mon-Sat 09:00-18:00,,all,,,
M3,Market St east,50,80,loading zone,no parking,Mon-Fri 07:00-10:00,truck,,,,
