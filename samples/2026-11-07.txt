date 2026-11-07

team A Sampaloc Suns
A0 Nilo Peña
A4 Jun Reyes
A5 Migs Santos
A7 Paolo Cruz
A9 Totoy Lim
A11 Rey Garcia
A14 Dodong Abad
A21 Kiko dela Rosa
A23 Benjie Ocampo

team B Tondo Tides
B1 Boy Ramos
B3 Lito Navarro
B6 Jojo Aquino
B8 Erap Salonga
B12 Noel Bautista
B15 Caloy Mendoza
B30 Pido Torres

period 1 10:00
starters A0 A5 A7 A9 A11
starters B1 B3 B6 B8 B30
9:17 A5 three
9:02 A11 foul
8:51 B3 foul
8:51 A7 ft missed
8:51 A7 ft made
8:28 A5 foul
8:28 B30 ft missed
8:28 B30 ft made
8:07 B30 two
6:51 B3 three
6:30 A14 for A7
6:20 B3 three
6:04 A9 three
5:47 B3 two
5:37 A9 three
5:19 B30 three
5:05 A0 two
4:50 B15 for B6
4:36 A14 two
3:46 B30 two
1:53 B8 two

period 2 10:00
9:40 A0 three
8:55 B15 two
8:32 A9 two
7:41 B15 two
7:23 A14 two
7:04 A4 foul
7:04 A23 for A14
6:48 A4 two
5:45 A11 for A23
5:35 A0 two
5:17 B1 two
5:04 A9 two
4:43 B1 two
4:24 A4 two
3:46 B1 foul
2:50 A11 foul
2:50 A14 for A0
2:41 A9 two
2:17 A7 for A9
1:52 A14 two
1:31 A0 for A14
0:45 B30 for B15
0:35 A4 three
0:25 A9 for A5

period 3 10:00
9:20 A0 two
8:42 A0 two
8:22 A0 foul
8:22 B1 ft made
8:22 B1 ft missed
7:30 A7 two
6:37 B1 two
6:16 B30 foul
6:16 A9 for A5
6:16 A7 ft made
6:16 A7 ft made
5:58 B15 three
5:17 A0 two
4:54 B1 two
4:39 A9 two
3:54 A14 three
3:36 B1 two
3:06 B12 three
2:43 B6 foul
2:43 A23 for A14
2:43 A7 ft made
2:43 A7 ft made
2:27 B30 two
2:02 A5 for A4
1:45 A0 foul
1:45 A11 for A9
1:45 B30 ft missed
1:45 B30 ft made
1:27 B15 foul
1:27 A4 for A0
1:27 B8 for B30
0:57 A23 two
0:15 A14 for A23

period 4 10:00
9:33 A14 two
9:04 A9 two
8:36 A0 three
8:07 A9 two
7:45 B1 two
7:01 A14 foul
7:01 A7 for A9
7:01 B1 ft missed
7:01 B1 ft made
6:17 B15 two
5:52 A23 for A11
5:38 A0 two
5:03 A0 two
4:51 B3 three
3:44 A14 foul
3:44 A4 for A5
3:44 B6 for B3
3:44 B30 ft made
3:44 B30 ft missed
3:28 B30 foul
3:28 A0 ft made
3:28 A0 ft made
3:11 A7 foul
3:11 A5 for A7
3:11 B30 ft missed
3:11 B30 ft made
2:56 B3 for B1
2:33 A5 two
2:08 B15 three
1:45 A23 foul
1:45 A11 for A14
1:45 B1 for B15
1:31 A23 two
0:11 B6 foul
0:11 A21 for A4

final 74-55
