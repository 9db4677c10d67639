# An example only: the outlines are made up. Use your own figures for a real painting.
# Shares are in the order dispersion, polar, hydrogen bonding.

[solvents]
White spirit    90   4   6
Toluene         80   7  13
Acetone         47  32  21
Isopropanol     41  18  41
Ethanol         36  18  46
Water           18  28  54

[varnish]
78   8  14
68  22  10
44  38  18
30  28  42
34  14  52
56   6  38

[paint]
68  20  12
54  38   8
36  44  20
38  30  32
56  19  25
