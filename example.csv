plant,origin,parent 1,parent 2
Gala,founder
Red Delicious,founder
F1,cross,Gala,Red Delicious
F2,selfing,F1
F3,selfing,F2
Cutting A,clone,F1
Cutting B,clone,F1
Twin cross,cross,Cutting A,Cutting B
Windfall,cross,Gala,?
