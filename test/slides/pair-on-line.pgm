P5 80 60 127
ppppppppppppppppppppppppppppppppppppppppppUUppppppppppppppppppppppppppppppppppppppppppppppppppppppppppppppppppppppppppppppUUppppppppppppppppppppppppppppppppppppppppppppppppppppppppppppppppppppppppppppppUUppppppppppppppppppppppppppppppppppppppppppppppppppppppppppppppppppppppppppppppUUppppppppppppppppppppppppppppppppppppppppppppppppppppppppppppppppppppppppppppppUUppppppppppppppppppppppppppppppppppppppppppppppppppppppppppppppppppppppppppppppUUppppppppppppppppppppppppppppppppppppppppppppppppppppppppppppppppppppppppppppppUUppppppppppppppppppppppppppppppppppppppppppppppppppppppppppppppppppppppppppppppUUppppppppppppppppppppppppppppppppppppppppppppppppppppppppppppppppppppppppppppppUUppppppppppppppppppppppppppppppppppppppppppppppppppppppppppppppppppppppppppppppUUppppppppppppppppppppppppppppppppppppppppppppppppppppppppppppppppppppppppppppppUUppppppppppppppppppppppppppppppppppppppppppppppppppppppppppppppppppppppppppppppUUppppppppppppppppppppppppppppppppppppppppppppppppppppppppppppppppppppppppppppppUUppppppppppppppppppppppppppppppppppppppppppppppppppppppppppppppppppppppppppppppUUppppppppppppppppppppppppppppppppppppppppppppppppppppppppppppppppppppppppppppppUUppppppppppppppppppppppppppppppppppppppppppppppppppppppppppppppppppppppppppppppUUppppppppppppppppppppppppppppppppppppppppppppppppppppppppppppppppppppppppppppppUUppppppppppppppppppppppppppppppppppppppppppppppppppppppppppppppppppppppppppppppUUppppppppppppppppppppppppppppppppppppppppppppppppppppppppppppppppppppppppppppppUUppppppppppppppppppppppppppppppppppppppppppppppppppppppppppppppppppppppppppppppUUppppppppppppppppppppppppppppppppppppppppppppppppppppppppppppppppU?0))0?UppppppUU\MB<<BM\ppppppppppppppppppppppppppppppppppppppppppppppppppppppU0((((((((0UppppK?<<<<<<<<B\pppppppppppppppppppppppppppppppppppppppppppppppppppG((((((((((((GppR<<<<<<<<<<<<RpppppppppppppppppppppppppppppppppppppppppppppppppG((((((((((((((GR<<<<<<<<<<<<<<RpppppppppppppppppppppppppppppppppppppppppppppppU(((((((((((((((/<<<<<<<<<<<<<<<<\pppppppppppppppppppppppppppppppppppppppppppppp0(((((((((((((((9<<<<<<<<<<<<<<<<BpppppppppppppppppppppppppppppppppppppppppppppU(((((((((((((((/<<<<<<<<<<<<<<<<<<\pppppppppppppppppppppppppppppppppppppppppppp?(((((((((((((((5<<<<<<<<<<<<<<<<<<Mpppppppppppppppppppppppppppppppppppppppppppp0(((((((((((((((9<<<<<<<<<<<<<<<<<<Bpppppppppppppppppppppppppppppppppppppppppppp)(((((((((((((((<<<<<<<<<<<<<<<<<<<<pppppppppppppppppppppppppppppppppppppppppppp)(((((((((((((((<<<<<<<<<<<<<<<<<<<<pppppppppppppppppppppppppppppppppppppppppppp0(((((((((((((((9<<<<<<<<<<<<<<<<<<Bpppppppppppppppppppppppppppppppppppppppppppp?(((((((((((((((5<<<<<<<<<<<<<<<<<<MppppppppppppppppppppppppppppppppppppppppppppU(((((((((((((((/<<<<<<<<<<<<<<<<<<\ppppppppppppppppppppppppppppppppppppppppppppp0(((((((((((((((9<<<<<<<<<<<<<<<<BppppppppppppppppppppppppppppppppppppppppppppppU(((((((((((((((/<<<<<<<<<<<<<<<<\pppppppppppppppppppppppppppppppppppppppppppppppG((((((((((((((GR<<<<<<<<<<<<<<RpppppppppppppppppppppppppppppppppppppppppppppppppG((((((((((((GppR<<<<<<<<<<<<RpppppppppppppppppppppppppppppppppppppppppppppppppppU0((((((((0UppppK?<<<<<<<<B\ppppppppppppppppppppppppppppppppppppppppppppppppppppppU?0))0?UppppppUU\MB<<BM\ppppppppppppppppppppppppppppppppppppppppppppppppppppppppppppppppppppppUUppppppppppppppppppppppppppppppppppppppppppppppppppppppppppppppppppppppppppppppUUppppppppppppppppppppppppppppppppppppppppppppppppppppppppppppppppppppppppppppppUUppppppppppppppppppppppppppppppppppppppppppppppppppppppppppppppppppppppppppppppUUppppppppppppppppppppppppppppppppppppppppppppppppppppppppppppppppppppppppppppppUUppppppppppppppppppppppppppppppppppppppppppppppppppppppppppppppppppppppppppppppUUppppppppppppppppppppppppppppppppppppppppppppppppppppppppppppppppppppppppppppppUUppppppppppppppppppppppppppppppppppppppppppppppppppppppppppppppppppppppppppppppUUppppppppppppppppppppppppppppppppppppppppppppppppppppppppppppppppppppppppppppppUUppppppppppppppppppppppppppppppppppppppppppppppppppppppppppppppppppppppppppppppUUppppppppppppppppppppppppppppppppppppppppppppppppppppppppppppppppppppppppppppppUUppppppppppppppppppppppppppppppppppppppppppppppppppppppppppppppppppppppppppppppUUppppppppppppppppppppppppppppppppppppppppppppppppppppppppppppppppppppppppppppppUUppppppppppppppppppppppppppppppppppppppppppppppppppppppppppppppppppppppppppppppUUppppppppppppppppppppppppppppppppppppppppppppppppppppppppppppppppppppppppppppppUUppppppppppppppppppppppppppppppppppppppppppppppppppppppppppppppppppppppppppppppUUppppppppppppppppppppppppppppppppppppppppppppppppppppppppppppppppppppppppppppppUUppppppppppppppppppppppppppppppppppppppppppppppppppppppppppppppppppppppppppppppUUppppppppppppppppppppppppppppppppppppppppppppppppppppppppppppppppppppppppppppppUUppppppppppppppppppppppppppppppppppppppppppppppppppppppppppppppppppppppppppppppUUpppppppppppppppppppppppppppppppppppp