H IN-0001          IN  2027-01-02 AE-1001      By sea from Kolkata
I    1 TEA              IN              10 CTN            2400.00                       Assam tea, cartons of 24 boxes
C MSKU1234565 20GP
H IN-0002          IN  2027-01-04 AE-1001      By sea from Ningbo
I    1 MUG              CN              50 CTN            1000.00                       Stoneware mugs, cartons of 6
I    2 TEA              IN             120 BOX            1500.00                       Assam tea, 250 g boxes
C TGHU8798166 40HC
