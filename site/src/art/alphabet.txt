a 11 M 8,-9 C 2,-12 -1,-5 1,-1.5 C 3,1.5 7,-1 8,-9 C 8,-4 8,-1 9.6,0
b 11 M 1,-17 L 1,0 M 1,-6 C 4,-13 10,-10 9,-4 C 8,0 4,1 1,-1
c 10 M 8,-9 C 3,-12 -1,-6 1,-2 C 2,1 6,0.5 8.3,-1.5
d 11.5 M 8,-8 C 3,-12 -1,-6 1,-2 C 3,2 7,-1 8,-6 M 8.5,-17 C 8,-8 7.5,-2 9.5,0
e 10.3 M 1,-5 C 5,-4.5 9,-6.5 7.5,-9 C 5,-12 0,-8.5 0.8,-3.5 C 1.5,1 6,0.5 8.5,-1.5
f 8.3 M 8,-16 C 5,-19 3,-16 3,-11 L 3,1 M 0,-9 L 7,-9.5
g 11 M 8,-9 C 2,-12 -1,-5 1,-2 C 3,1 7,-2 8,-9 L 8,2 C 8,8 2,8 0.5,4.5
h 11.3 M 1,-17 L 1,0 M 1,-5 C 4,-12 8.5,-11 8.5,-6 L 8.8,0
i 5.2 M 2,-10 L 2,0 M 2,-14.6 L 2.2,-14
j 6 M 3,-10 L 3,3 C 3,8 -1,7.5 -2,5 M 3,-14.6 L 3.2,-14
k 10.3 M 1,-17 L 1,0 M 7.5,-10.5 L 1.3,-4.5 M 3.5,-6 L 8.5,0
l 5.5 M 2,-17 L 1.8,-3 Q 1.8,0 3.8,0
m 16.2 M 1,-10 L 1,0 M 1,-6 C 3,-11.5 7,-11 7,-6 L 7,0 M 7,-6 C 9,-11.5 13.3,-11 13.3,-6 L 13.6,0
n 11.3 M 1,-10 L 1,0 M 1,-5 C 4,-12 8.5,-11 8.5,-6 L 8.8,0
o 10.8 M 5,-10 C 0,-10 -1,0 4.5,0 C 10,0 10.5,-10 4,-9.7
p 11 M 1,-10 L 1,7 M 1,-6 C 4,-13 10,-10 9,-4 C 8,0 4,1 1,-1
q 11 M 8,-9 C 2,-12 -1,-5 1,-2 C 3,1 7,-2 8,-9 L 8,7 L 10.5,4.5
r 8.7 M 1,-10 L 1,0 M 1,-5 C 2.5,-10 5,-11 7.3,-9.5
s 9.3 M 7,-9.3 C 3,-11.5 -1,-8 2,-5.8 C 4,-4.5 8,-4 7,-1.5 C 6,0.8 2,0.5 0.3,-1.2
t 8.7 M 3,-15 L 3,-3 C 3,0.5 5.5,0.5 7,-1 M -0.3,-9.5 L 7,-10
u 11.3 M 1,-10 L 1,-4 C 1,2 7,1 8,-6 M 8,-10 C 8,-4 8,-1 9.4,0
v 10 M 0.3,-10 L 4.3,0 L 8.5,-10.3
w 14.3 M 0.3,-10 L 3.3,0 L 6.5,-8 L 9.5,0 L 12.7,-10.3
x 10 M 0.5,-10 L 8,0 M 8,-10 L 0.5,0
y 10.8 M 0.8,-10 L 1,-5 C 1,1.5 7,0.5 8,-6 M 8,-10 L 8,2 C 8,8 2,8 0.5,4.5
z 10 M 0.8,-9.7 L 8,-10 L 0.6,0 L 8.4,-0.2
A 13.5 M 0,0 L 6,-16 L 11.7,0 M 2,-5 L 10,-5.6
B 12.5 M 1.3,0 L 1.3,-16 C 12,-17 11,-9 4,-8.7 C 13,-9 13,1 1,0
C 13 M 11,-14.5 C 5,-19 0,-13 0.6,-7 C 1,0.5 7,1.5 11.4,-2
D 13.5 M 1.5,-16 L 1.5,0 M 0.3,-16 C 15,-17 15,0.5 0.6,0
E 12 M 10,-16 L 1.3,-15.8 L 1.3,0 L 10.2,-0.3 M 1.3,-8.2 L 8.3,-8.6
F 11 M 10,-16 L 1.3,-15.8 L 1.3,0 M 1.3,-8.2 L 8.3,-8.6
G 14 M 11,-14.5 C 5,-19 0,-13 0.6,-7 C 1,2 11,2 11.6,-6.8 L 6.5,-6.6
H 13.5 M 1.3,-16 L 1.3,0 M 11,-16 L 11,0 M 1.3,-7.8 L 11,-8.4
I 8.5 M 3.5,-16 L 3.5,0 M 0.5,-15.8 L 6.5,-16.1 M 0.5,0 L 6.5,-0.2
J 11 M 8,-16 L 8,-5 C 8,2 1,1 0.3,-3.5
K 12.5 M 1.3,-16 L 1.3,0 M 10,-16 L 1.5,-6.8 M 4.3,-9.3 L 10.8,0
L 11 M 1.3,-16 L 1.3,0 L 9.8,-0.3
M 16.5 M 1,0 L 1.8,-16 L 7.5,-4.5 L 13.2,-16 L 14,0
N 14 M 1.3,0 L 1.3,-16 L 11.2,0 L 11.4,-16.3
O 14.5 M 7,-16 C -1,-16 -2,0 6.3,0 C 14,0 15,-16.5 5.6,-15.6
P 12 M 1.3,0 L 1.3,-16 C 13.5,-17 13,-6 1.5,-6.8
Q 14.5 M 7,-16 C -1,-16 -2,0 6.3,0 C 14,0 15,-16.5 5.6,-15.6 M 7.5,-4.5 L 13,1.8
R 12.7 M 1.3,0 L 1.3,-16 C 13,-17 12.5,-7 2.5,-7.7 L 10.8,0
S 12 M 9.7,-14.8 C 4,-18 -2,-13 2.5,-9.4 C 5,-7.6 11,-7 9.8,-2.8 C 8.5,1 3,0.7 0.3,-1.8
T 12.3 M 5.5,-16 L 5.5,0 M -0.2,-15.7 L 11.3,-16.2
U 13.6 M 1.2,-16 L 1.2,-6 C 1.2,2 11,2 11,-6 L 11.1,-16
V 13 M 0.2,-16 L 5.7,0 L 11.4,-16.2
W 18 M 0.2,-16 L 4,0 L 8.3,-12 L 12.4,0 L 16.4,-16.2
X 12.5 M 0.6,-16 L 10.6,0 M 10.4,-16 L 0.4,0
Y 12.3 M 0.3,-16 L 5.4,-7.6 L 10.8,-16.2 M 5.4,-7.6 L 5.3,0
Z 12.5 M 0.8,-15.7 L 10.4,-16 L 0.6,0 L 10.8,-0.3
0 11.5 M 5.3,-15 C -1,-15 -1,0 5,0 C 11,0 11,-15 4.6,-14.8
1 8 M 0.8,-11.5 L 4.6,-15 L 4.6,0
2 11.5 M 1,-12 C 3,-17 11,-15.5 8.4,-9.5 C 7,-6.5 3,-3 0.8,0 L 9.8,-0.3
3 11.5 M 1.2,-13.6 C 8,-18 12,-10 4,-8.3 C 13,-8 9.5,3.5 0.6,-1.3
4 12 M 7.6,0 L 7.6,-15 L 0.4,-4.4 L 10.6,-4.7
5 11.5 M 9,-15 L 2,-14.8 L 1.4,-8.3 C 13,-12 11,4 0.6,-1.2
6 11.5 M 8,-15 C 0,-13 -1.5,0 5,0 C 11,0 11,-11.5 1.2,-6.3
7 11 M 0.5,-14.7 L 9.4,-15 L 3.6,0
8 11.5 M 5,-8.2 C -2,-12 4,-17 7.5,-14.4 C 13,-9 -2,-7 1.3,-1.8 C 4,2.5 15,-2 5,-8.2
9 11.5 M 9,-13.4 C 1,-19 -3,-6 5,-7.3 Q 8,-8.3 9,-13.4 L 8,0
. 5.3 M 2,-0.7 L 2.4,-0.2 L 1.8,0
, 5 M 2.4,-1 Q 2.6,1.6 0.8,3.4
; 5.5 M 2.4,-8.2 L 2.6,-7.6 M 2.6,-1 Q 2.8,1.6 1,3.4
: 5.5 M 2.4,-8.2 L 2.6,-7.6 M 2.2,-0.7 L 2.4,-0.1
! 6 M 2.8,-17 L 2.5,-5 M 2.3,-0.6 L 2.5,0
? 10.5 M 0.8,-13.5 C 3,-19 11,-16 8,-11 C 6.5,-8.6 4.3,-8.3 4.3,-4.8 M 4.2,-0.6 L 4.4,0
' 4 M 2,-17 L 1.3,-12.5
- 8 M 1,-5.5 L 6.4,-5.9
— 17 M 0.5,-5.3 Q 8,-6.5 15.5,-5.8
