menu,day,item,per_person
Daily,1,Rice,290 g
Daily,1,Milk,250 ml
