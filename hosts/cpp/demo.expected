saved dist/bug-1.clip
lead-in: whole, aftermath: whole, refused records: 0
38.400s ................................>.......#.................
38.500s ...................................>....#.................
38.600s ......................................>.#.................
38.700s ....=>..................................#.................
38.800s .............=>.........................#.................
38.900s ......................=>................#.................
39.000s ...............................=>.......#.................
39.100s ........................................=>................
39.133s ........................................#..=>............. marked
39.200s ........................................#........=>....... marked
39.300s .>......................................#.................
39.400s ....>...................................#.................
