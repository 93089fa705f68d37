import ./race_time { march }

expect km(250.0) == "250 km" and km(0.5) == "0.5 km"
expect day_and_time(march("01 06:05")) == "Mon 1 Mar, 06:05"
expect day_and_year(march("07 23:59").date()) == "Sun 7 Mar 2027"
expect utc_offset(0) == "UTC" and utc_offset(60) == "UTC+1" and utc_offset(-210) == "UTC−3:30"
expect duration(59) == "59 min" and duration(120) == "2 h" and duration(1505) == "25 h 5 min"
expect pace(365) == "6:05 /km"
