pack TEA CTN = 24 BOX
pack MUG CTN = 6 PCS
