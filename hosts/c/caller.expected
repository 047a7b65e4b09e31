 0:00  Ava: put on tutu in the booth, with Pat
 0:00  Cal: put on tails in the hall, with no helper
 1:00  Cal: line up for Top Hats
 1:40  Ava: line up for Little Swans
 1:40  Bea: put on tutu in the booth, with Pat
 3:20  Bea: line up for Little Swans
 4:00  ** Ava won't be ready for Top Hats: swap Top Hats with Bea's Solo
 4:00  Ava: go on for Little Swans
 4:00  Bea: go on for Little Swans
 5:00  ** Dot is expected at 10:00
 6:00  Ava: put on tails in the hall, with no helper
 6:00  Bea: go on for Bea's Solo
 7:00  Ava: line up for Top Hats
 7:40  ** Dot won't be ready for Bumblebee: announce for 35 seconds
 7:40  Ava: go on for Top Hats
 7:40  Bea: line up for Finale
 7:40  Cal: go on for Top Hats
10:00  Dot: put on bee suit in the booth, with Pat
10:10  Cal: line up for Finale
10:45  ** Eve won't be ready for Finale: announce for 60 seconds
10:45  Ava: put on tutu in the booth, with Pat
10:45  Dot: go on for Bumblebee
12:25  Ava: line up for Finale
12:35  Dot: line up for Finale
13:35  ** Eve won't be ready for Finale: announce for 60 seconds
14:35  ** Eve won't be ready for Finale: go on without Eve
14:35  Ava: go on for Finale
14:35  Bea: go on for Finale
14:35  Cal: go on for Finale
14:35  Dot: go on for Finale
