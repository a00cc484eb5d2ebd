station,end,hours,amount
Oban,2027-01-08T06:00:00Z,6,10
Oban,2027-01-08T12:00:00Z,12,35
Oban,2027-01-09T00:00:00Z,24,60
Oban,2027-01-09T06:00:00Z,6,M
Leeds,2027-01-08T06:00:00Z,6,0
Leeds,2027-01-08T12:00:00Z,12,T
Leeds,2027-01-08T18:00:00Z,6,9
Leeds,2027-01-09T00:00:00Z,12,8
