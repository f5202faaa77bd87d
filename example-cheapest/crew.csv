date,crew
2027-02-01,20
