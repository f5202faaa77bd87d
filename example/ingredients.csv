menu,day,dish,item,per_person
Breakfast,1,Omelette,Eggs,2 each
Breakfast,1,Omelette,Tomatoes,60 g
Breakfast,2,Porridge,Oats,2 oz
Breakfast,2,Porridge,Milk,250 ml
Lunch,1,Chicken rice,Chicken,8 oz
Lunch,1,Chicken rice,Rice,150 g
Lunch,2,Fried rice,Rice,150 g
Lunch,2,Fried rice,Eggs,1 each
Lunch,2,Fried rice,Bok choy,120 g
Lunch,3,Sardine curry,Sardines,0.5 can
Lunch,3,Sardine curry,Rice,150 g
Dinner,1,Beef stew,Beef,8 oz
Dinner,1,Beef stew,Cabbage,150 g
Dinner,2,Chicken curry,Chicken,8 oz
Dinner,2,Chicken curry,Tomatoes,100 g
Dinner,3,Beef stir-fry,Beef,6 oz
Dinner,3,Beef stir-fry,Bok choy,150 g
Dinner,4,Shakshuka,Eggs,3 each
Dinner,4,Shakshuka,Tomatoes,200 g
Dinner,5,Adobo,Chicken,8 oz
Dinner,5,Adobo,Rice,150 g
Dinner,6,Rendang,Beef,8 oz
Dinner,6,Rendang,Rice,150 g
Dinner,7,Roast chicken,Chicken,10 oz
Dinner,7,Roast chicken,Cabbage,150 g
