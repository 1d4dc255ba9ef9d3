Placed jurors: 5
Asked  Given  Juror
    1      1  Ana Diaz
    2      3  Bo Chen
    1      1  Cy Okafor
    1      4  Dee Novak
    5      5  Eli Stone

Unplaced jurors: 2
Asked  Juror
    5  Fay Moss
    9  Gus Hale

Weeks: 5
Week  Capacity  Filled  Spare
   1         2       2      0
   2         0       0      0
   3         1       1      0
   4         3       1      2
   5         1       1      0
