Words  Patterns
    8         2
   10         8
   12        25
Total        35
