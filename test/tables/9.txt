Words  Patterns
    6         1
    8         2
   10         9
   12        38
   14       168
   16       750
   18      2227
   20      1965
   22      3346
   24      5247
   26      1851
   28      1477
   30       706
   32        93
Total     17880
