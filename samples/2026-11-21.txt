date 2026-11-21

team A Tondo Tides
A1 Boy Ramos
A3 Lito Navarro
A6 Jojo Aquino
A8 Erap Salonga
A12 Noel Bautista
A15 Caloy Mendoza
A30 Pido Torres

team B Sampaloc Suns
B0 Nilo Peña
B4 Jun Reyes
B5 Migs Santos
B7 Paolo Cruz
B9 Totoy Lim
B11 Rey Garcia
B14 Dodong Abad
B21 Kiko dela Rosa
B23 Benjie Ocampo

period 1 10:00
starters A3 A6 A8 A15 A30
starters B4 B5 B7 B11 B14
9:46 A8 foul
9:46 B7 ft missed
9:46 B7 ft made
9:22 B11 foul
8:57 B5 two
7:36 B4 foul
7:36 A1 for A8
7:36 B0 for B4
6:58 B7 foul
6:58 B9 for B11
6:35 B14 three
6:11 A8 for A3
5:58 A8 foul
5:58 A12 for A30
5:44 A12 two
5:09 A12 two
4:44 A8 foul
4:44 B23 for B5
3:47 A15 two
3:25 A15 foul
3:25 B5 for B9
3:25 B0 ft made
3:25 B0 ft made
3:14 B5 foul
3:14 B11 for B7
3:14 A1 ft made
3:14 A1 ft missed
2:15 A12 two
1:41 A1 two
1:27 B0 two
0:54 B11 two
0:24 B23 three

period 2 10:00
9:37 A12 three
8:26 B4 foul
8:26 A6 ft missed
8:26 A6 ft made
7:36 B14 for B5
7:12 A3 for A1
6:59 B11 two
6:46 A3 two
6:37 B14 three
6:26 B23 for B7
6:05 B11 two
5:43 B7 for B11
5:09 A30 for A3
4:44 B14 two
3:56 A30 two
3:33 A12 foul
3:33 B0 for B4
3:33 B7 ft missed
3:33 B7 ft made
3:14 A1 for A12
3:00 B9 three
2:21 B7 two
2:05 B21 for B14
1:51 B5 for B0
1:21 B4 for B23
0:56 B0 for B7
0:10 A1 two

period 3 10:00
9:48 A15 foul
9:48 B11 ft missed
9:48 B11 ft made
9:24 B0 foul
9:24 A1 ft missed
9:24 A1 ft made
9:04 B5 three
8:23 A1 foul
8:23 B5 ft made
8:23 B5 ft missed
7:59 B4 two
7:41 A30 three
7:12 A6 for A1
7:12 B21 for B5
7:00 A12 foul
7:00 A1 for A12
7:00 B5 for B0
6:28 B4 three
5:15 B11 foul
5:15 A12 for A1
5:15 B14 for B11
5:04 B21 two
4:12 B7 foul
4:12 A1 for A12
3:40 B21 foul
3:40 B11 for B21
3:40 A30 ft made
3:40 A30 ft made
3:23 B14 two
3:07 A15 two
2:54 B4 three
2:16 B14 two
1:55 A30 three
1:43 B7 two
1:31 B5 foul
1:31 B21 for B11
1:31 A30 ft made
1:31 A30 ft missed
1:18 A12 for A8
1:01 A15 two

period 4 10:00
9:27 A12 foul
9:27 B4 ft made
9:27 B4 ft made
8:25 B5 two
8:13 B9 foul
7:51 B5 two
6:39 A15 foul
6:39 A30 for A12
6:39 B14 for B4
6:39 B5 ft made
6:39 B5 ft made
6:25 B23 for B11
5:54 A3 two
5:29 A30 foul
5:29 A1 for A15
5:29 B7 for B0
5:15 A3 two
4:45 B9 foul
4:45 A12 for A8
4:45 A3 ft made
4:45 A3 ft made
4:20 A6 two
4:07 B9 three
3:50 B7 foul
# The number of the player who came in is smudged.
3:50 B? for B14
3:19 A6 two
1:48 B23 two
1:34 B5 foul
1:34 B11 for B9
0:57 A3 two

final 47-64
