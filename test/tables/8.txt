Words  Patterns
    8         2
   10         8
   12        35
   14       152
   16       422
   18        68
   20       483
   22        64
   24        55
   26        38
   28         9
Total      1336
