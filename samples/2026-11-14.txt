date 2026-11-14

team A Quiapo Bakers
A2 Andoy Flores
A5 Marlon Uy
A10 Tonyo Castro
A13 Bong Villar
A17 Ramil Soriano
A24 Jek Manalo
A33 Onyok Diaz

team B Sampaloc Suns
B0 Nilo Peña
B4 Jun Reyes
B5 Migs Santos
B7 Paolo Cruz
B9 Totoy Lim
B11 Rey Garcia
B14 Dodong Abad
B21 Kiko dela Rosa
B23 Benjie Ocampo

period 1 10:00
starters A2 A13 A17 A24 A33
starters B4 B5 B7 B9 B14
9:32 A13 foul
9:32 B9 ft made
9:32 B9 ft missed
8:56 A13 foul
8:47 A13 two
8:29 B4 three
8:07 A33 three
7:54 B5 two
7:38 A24 two
7:25 A17 foul
7:25 B23 for B9
7:01 B14 two
6:49 A33 two
6:37 B11 for B23
6:17 B4 three
5:06 B5 three
4:19 B5 two
4:08 A33 two
3:59 B5 two
3:23 B7 two
2:59 A33 two
2:45 A24 foul
2:45 B21 for B5
2:01 A5 for A17
1:51 B21 foul
1:51 B23 for B4
1:51 A33 ft made
1:51 A33 ft made
1:28 A10 for A13
1:07 B7 foul
1:07 A17 for A33
1:07 B0 for B11
0:37 B5 for B21

period 2 10:00
9:41 B14 three
9:03 A17 foul
9:03 B7 ft made
9:03 B7 ft made
8:50 B7 foul
8:26 A17 foul
8:17 A10 two
7:53 B7 two
7:22 B11 two
7:03 B7 foul
7:03 A33 for A2
7:03 B0 for B14
6:47 A24 foul
6:47 B21 for B4
6:00 A24 two
5:44 B5 two
5:21 A24 two
4:56 B0 three
4:37 B11 foul
4:37 B23 for B21
4:37 A10 ft missed
4:37 A10 ft made
4:25 B0 two
3:44 B5 two
3:24 A5 for A24
2:07 B21 for B0
1:43 B23 three
1:22 A33 two
0:55 B7 foul
0:55 B4 for B11
0:55 A17 ft missed
0:55 A17 ft made
0:34 B21 two
0:11 A10 two

period 3 10:00
9:49 A10 foul
9:49 B7 ft missed
9:49 B7 ft missed
9:37 B5 foul
9:11 A24 two
8:51 B9 three
7:04 A33 two
6:43 B0 two
5:50 B0 foul
5:50 A13 for A33
# The scorer missed a substitution somewhere in this period.
5:39 A24 foul
5:39 A33 for A17
5:39 B0 ft made
5:39 B0 ft made
4:52 B9 three
4:33 A2 two
4:23 B0 two
4:05 B21 for B4
2:48 B14 foul
2:48 A5 for A24
2:48 B11 for B7
2:33 B11 two
2:20 A10 two
2:01 B0 two
1:47 A13 three
1:35 B21 two
1:25 B0 foul
1:25 A24 for A5
1:25 B23 for B21
1:15 B23 three
0:37 A13 two
0:03 A33 two

period 4 10:00
9:40 A33 two
9:30 B14 two
9:00 B9 three
7:52 B4 two
7:20 B4 two
7:05 A10 two
6:43 B14 two
6:07 B9 two
5:41 A10 foul
5:41 A17 for A24
5:41 B7 for B4
5:23 B4 for B7
4:34 A2 three
4:20 A10 foul
4:20 B11 for B9
4:20 B0 ft missed
4:20 B0 ft missed
3:06 A33 foul
3:06 B23 for B14
2:23 A5 two
1:38 A2 two
1:27 B14 for B4
1:07 A5 three
0:49 B4 for B14
0:35 A17 two
0:13 B5 two

final 58-79
