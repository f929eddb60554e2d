H IN-0003          IN  2027-02-01 AE-1001      By sea from Kolkata
I    1 TEA              IN               5 CTN            1320.00                       Assam tea, cartons of 24 boxes
H OUT-0003         OUT 2027-02-03 AE-1001      By road to Muscat
I    1 TEA              IN             100 BOX                                          Assam tea
