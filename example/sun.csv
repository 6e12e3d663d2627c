date,sunrise,dusk
2026-05-01,05:55,20:20
2027-05-15,05:40,20:35
