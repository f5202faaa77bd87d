item,amount,use_by
Rice,18 kg,2027-11-30
Eggs,10 dozen,2027-02-03
Eggs,5 dozen,2027-02-15
Beef,22 lb,2027-05-20
Milk,6 x 1 l,2027-01-30
Sardines,14 cans,2029-03-01
Oats,8 kg,2027-09-01
