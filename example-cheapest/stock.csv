item,amount,use_by
