                                     0 / \ 100
                                      /   \
                                     /     \
                                 10 /       \ 90
                                  /           \
                                 /             \
                             20 /               \ 80
                               /                 \
                              /                   \
                          30 /                     \ 70
                           /                         \
                          /                           \
                      40 /                             \ 60
                        /                               \
   hydrogen bonding    /                                 \    polar
                   50 /                 xxxxxx            \ 50
                    /                 xxxxxxxxxxxxxxx       \
                   /                xxxxxxxxxxxxxxxxxx       \
               60 /               xxxxxxxxxxxxxxxxxxxx        \ 40
                 /              xxxxxxxxxxxxxx######xxx        \
                /             xxxxxxxxxxxx#############         \
            70 /              xxxxxxxx##################:        \ 30
             /                xxxxxxx###################::..       \
            /                   xxxx#################:::::....      \
        80 /                      xx#########::::::::..........      \ 20
          /                        :::::::::::..................      \
         /           @  @ Z Y W V U.T.S.R.Q..P.O.N.M.L.*.*.8.5..       \
     90 /                             ..........................        \ 10
      /                                    .......9.7.6.4.3.2.1.          \
     /                                                                     \
100 /                                                                       \ 0
     +------+------+------+------+------+------+------+------+------+------+
     0     10     20     30     40     50     60     70     80     90    100
                                   dispersion

. varnish, clear of paint   : varnish, in the margin   # varnish and paint   x paint

Mark  Disp.  Polar  Hydr.  Solvent
   1  78.00   8.00  14.00  Stock 1
   2  75.00   8.00  17.00  Stock 2
   3  72.00   8.00  20.00  Stock 3
   4  69.00   8.00  23.00  Stock 4
   6  66.00   8.00  26.00  Stock 5
   7  63.00   8.00  29.00  Stock 6
   9  60.00   8.00  32.00  Stock 7
   5  74.00  13.00  13.00  Stock 8
   8  71.00  13.00  16.00  Stock 9
   *  68.00  13.00  19.00  Stock 10
   *  65.00  13.00  22.00  Stock 11
   L  62.00  13.00  25.00  Stock 12
   M  59.00  13.00  28.00  Stock 13
   N  56.00  13.00  31.00  Stock 14
   O  53.00  13.00  34.00  Stock 15
   P  50.00  13.00  37.00  Stock 16
   Q  47.00  13.00  40.00  Stock 17
   R  44.00  13.00  43.00  Stock 18
   S  41.00  13.00  46.00  Stock 19
   T  38.00  13.00  49.00  Stock 20
   U  35.00  13.00  52.00  Stock 21
   V  32.00  13.00  55.00  Stock 22
   W  29.00  13.00  58.00  Stock 23
   Y  26.00  13.00  61.00  Stock 24
   Z  23.00  13.00  64.00  Stock 25
   @  20.00  13.00  67.00  Stock 26
   @  17.00  13.00  70.00  Stock 27

Varnish outline, 6 corners: (80 6 14) (72 20 8) (44 38 18) (32 28 40) (36 14 50) (58 5 37)
Paint outline, 6 corners: (58 27 15) (44 46 10) (26 50 24) (20 30 50) (32 20 48) (48 22 30)

Tried 27 blends of up to 1 solvent, in steps of 10%:
   8  outside the varnish region
   0  in the varnish region, but also in the paint region
   0  in the varnish region, but within 3 of the paint region
  19  in the varnish region, and more than 3 from the paint region

Candidates for trial patches, most clearance first (11 of 19; --top shows more):
Rank  Mark  Clearance  Disp.  Polar  Hydr.  By volume
   1     1      19.51  78.00   8.00  14.00  100% Stock 1
   2     2      18.08  75.00   8.00  17.00  100% Stock 2
   3     3      17.02  72.00   8.00  20.00  100% Stock 3
   4     4      16.03  69.00   8.00  23.00  100% Stock 4
   5     5      15.09  74.00  13.00  13.00  100% Stock 8
   6     6      15.05  66.00   8.00  26.00  100% Stock 5
   7     7      14.07  63.00   8.00  29.00  100% Stock 6
   8     8      13.52  71.00  13.00  16.00  100% Stock 9
   9     9      13.09  60.00   8.00  32.00  100% Stock 7
  10     *      12.43  68.00  13.00  19.00  100% Stock 10
  11     *      11.45  65.00  13.00  22.00  100% Stock 11
