item,supplier,pack,contents,shelf_days
Beef,Jurong Cold Store,box,20 lb,180
Chicken,Jurong Cold Store,box,40 lb,180
Frozen spinach,Jurong Cold Store,carton,4 x 2.5 kg,365
Bok choy,Pasir Panjang Produce,crate,5 kg,5
Cabbage,Pasir Panjang Produce,bag,10 kg,14
Tomatoes,Pasir Panjang Produce,crate,5 kg,9
Eggs,Pasir Panjang Produce,case,15 dozen,28
Milk,Pasir Panjang Produce,crate,6 x 2 l,10
Canned tomatoes,Straits Dry Goods,case,24 x 400 g,720
Milk powder,Straits Dry Goods,tin,2.5 kg,540
Oats,Straits Dry Goods,bag,10 lb,365
Rice,Straits Dry Goods,sack,25 kg,720
Sardines,Straits Dry Goods,case,24 cans,1080
