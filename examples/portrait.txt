# An example only: the outlines are made up. Use your own figures for a real painting.
# Shares are in the order dispersion, polar, hydrogen bonding.

[solvents]
White spirit    90   4   6
Toluene         80   7  13
Acetone         47  32  21
Isopropanol     41  18  41
Ethanol         36  18  46
Water           18  28  54

[varnish]
80   6  14
72  20   8
44  38  18
32  28  40
36  14  50
58   5  37

[paint]
58  27  15
44  46  10
26  50  24
20  30  50
32  20  48
48  22  30
