date,time,tide
2027-05-15,01:20,low
2027-05-15,07:35,high
2027-05-15,13:45,low
2027-05-15,20:00,high
