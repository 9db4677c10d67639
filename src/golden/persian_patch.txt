                                     0 / \ 100
                                      /   \
                                     /     \
                                 10 /       \ 90
                                  /           \
                                 /             \
                             20 /               \ 80
                               /                 \
                              /                   \
                          30 /                     \ 70
                           /                         \
                          /                           \
                      40 /                             \ 60
                        /                               \
   hydrogen bonding    /                                 \    polar
                   50 /                 xxxxxx            \ 50
                    /                 xxxxxxxxxxxxxxx       \
                   /                xxxxxxxxxxxxxxxxxx       \
               60 /               xxxxxxxxxxxxxxxxxxxx        \ 40
                 /              xxxxxxxxxxxxxx######xxx        \
                /             xxxxxxxxxxxx#######C#####         \
            70 /              xxxxxxxx##################:        \ 30
             /             F  xxxxxxx###################::::       \
            /                   xxxx#################::::::...      \
        80 /                      xx#########::::::::::::......      \ 20
          /                        ::E::D:::::::::::............      \
         /                         :::::........................       \
     90 /                             ..........................        \ 10
      /                                    .................a..1          \
     /                                                               A     \
100 /                                                                       \ 0
     +------+------+------+------+------+------+------+------+------+------+
     0     10     20     30     40     50     60     70     80     90    100
                                   dispersion

. varnish, clear of paint   : varnish, in the margin   # varnish and paint   x paint

Mark  Disp.  Polar  Hydr.  Solvent
   A  90.00   4.00   6.00  White spirit
   1  80.00   7.00  13.00  Toluene
   C  47.00  32.00  21.00  Acetone
   D  41.00  18.00  41.00  Isopropanol
   E  36.00  18.00  46.00  اتیل‌الکل
   F  18.00  28.00  54.00  Water

Varnish outline, 6 corners: (80 6 14) (72 20 8) (44 38 18) (32 28 40) (36 14 50) (58 5 37)
Paint outline, 6 corners: (58 27 15) (44 46 10) (26 50 24) (20 30 50) (32 20 48) (48 22 30)

Patches already made:
Mark  Clearance  Disp.  Polar  Hydr.  Verdict    By volume
   a      17.49  73.80   8.20  18.00  qualifies  70% White spirit + 30% ‎اتیل‌الکل‎

Tried 861 blends of up to 3 solvents, in steps of 10%:
  145  outside the varnish region
  160  in the varnish region, but also in the paint region
  218  in the varnish region, but within 5 of the paint region
  338  in the varnish region, and more than 5 from the paint region

Candidates for trial patches, more than 0 apart, most clearance first (2 of 338; --top shows more):
Rank  Mark  Clearance  Disp.  Polar  Hydr.  By volume
   1     1      20.71  79.20   6.80  14.00  80% White spirit + 20% ‎اتیل‌الکل‎
   2     1      20.58  79.20   7.10  13.70  70% White spirit + 10% Toluene + 20% Isopropanol
