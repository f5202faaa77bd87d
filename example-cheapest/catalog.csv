item,supplier,pack,contents,shelf_days,price
Rice,Grocer,sack,25 kg,720,40
Rice,Grocer,bag,5 kg,720,10.50
Milk,Dairy,crate,6 x 2 l,5,18
Milk,Grocer,UHT case,12 x 1 l,180,31.20
