item,amount,substitute,substitute_amount
Bok choy,1 kg,Cabbage,1 kg
Bok choy,1 kg,Frozen spinach,700 g
Cabbage,1 kg,Frozen spinach,700 g
Tomatoes,1 kg,Canned tomatoes,800 g
Milk,1 l,Milk powder,130 g
