Words  Patterns
    6         1
    8         2
   10         9
   12        36
   14       102
   16        60
   18         3
   20         2
   22         1
Total       216
