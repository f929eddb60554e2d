pack TEA CTN = 24 BOX
pack MUG CTN = 6 PCS
kit GIFT SET = 2 BOX TEA IN + 1 PCS MUG CN
