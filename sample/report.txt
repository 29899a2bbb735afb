Abbott & Cole: 2 seats, 30m idle timeout, 3 readers

  Occupancy
    Sessions                   4 (1 abandoned)
    Most seats held at once    2
    Most seats active at once  2
    Time with no seat free     29m 50s
    Seat time active           52m 50s (52%)
    Seat time idle, paused     24m 10s (24%)
    Seat time idle, abandoned  25m (25%)

  Refusals
    Lockouts                             1 (from 10 refusals)
      where the reader gave up           0
      begun while a seat was abandoned   1
    Readers locked out                   1
    Refusals while a seat was free       1
    Refusals of a reader who had a seat  0

  Replay
                     Seats  Timeout  Lockouts  Gave up  Cut off  Peak
    As licensed          2      30m         1        0        0     2
    More seats           3      30m         0        0        0     3
    Shorter timeout      2      15m         0        0        1     2
    Both changes reduce lockouts equally.

Birch, Dunn LLP: 1 seat, 20m idle timeout, 2 readers

  Occupancy
    Sessions                   2 (1 abandoned)
    Most seats held at once    1
    Most seats active at once  1
    Time with no seat free     37m
    Seat time active           22m (59%)
    Seat time idle, paused     0m (0%)
    Seat time idle, abandoned  15m (41%)

  Refusals
    Lockouts                             1 (from 2 refusals)
      where the reader gave up           1
      begun while a seat was abandoned   0
    Readers locked out                   1
    Refusals while a seat was free       0
    Refusals of a reader who had a seat  0

  Replay
                     Seats  Timeout  Lockouts  Gave up  Cut off  Peak
    As licensed          1      20m         1        1        0     1
    More seats           2      20m         0        0        0     2
    Shorter timeout      1      10m         1        1        0     1
    Adding seats leaves the fewest lockouts.
