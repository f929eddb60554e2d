H OUT-0001         OUT 2027-01-06 AE-1001      By road to Muscat
I    1 TEA              IN             250 BOX                                          Assam tea
I    2 MUG              CN              20 PCS                    IN-0002             1 Mugs
I    3 GIFT             AE              12 SET                                          Gift sets
C CSQU3054383 20GP
H OUT-0002         OUT 2027-01-07 AE-1001      By air to Doha
I    1 TEA              IN               5 BOX                                          Assam tea
I    2 MUG              CN             300 PCS                                          Mugs
