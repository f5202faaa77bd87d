menu,cycle_days,day_one
Daily,1,2027-02-01
