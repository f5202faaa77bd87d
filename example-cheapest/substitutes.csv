item,amount,substitute,substitute_amount
