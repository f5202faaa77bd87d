menu,cycle_days,day_one
Breakfast,2,2027-01-01
Lunch,3,2027-01-01
Dinner,7,2027-01-04
