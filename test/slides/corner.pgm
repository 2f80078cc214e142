P5 70 70 127
ppppppppppppppppppp\\pppppppppppppppppppppppppppppppppppppppppppppppp\ppppppppppppppppppp\\pppppppppppppppppppppppppppppppppppppppppppppppp\ppppppppppppppppppp\\pppppppppppppppppppppppppppppppppppppppppppppppp\ppppppppppppppppppp\\pppppppppppppppppppppppppppppppppppppppppppppppp\ppppppppppppppppppp\\pppppppppppppppppppppppppppppppppppppppppppppppp\ppppppppppppppppppp\\pppppppppppppppppppppppppppppppppppppppppppppppp\ppppppppppppppppppp\\pppppppppppppppppppppppppppppppppppppppppppppppp\ppppppppppppppppppp\\pppppppppppppppppppppppppppppppppppppppppppppppp\ppppppppppppppppppp\\pppppppppppppppppppppppppppppppppppppppppppppppp\ppppppppppppppppppp\\pppppppppppppppppppppppppppppppppppppppppppppppp\ppppppppppppppppppp\\pppppppppppppppppppppppppppppppppppppppppppppppp\ppppppppppppppppppp\\pppppppppppppppppppppppppppppppppppppppppppppppp\ppppppppppppppppppp\\pppppppppppppppppppppppppppppppppppppppppppppppp\ppppppppppppppppppp\\pppppppppppppppppppppppppppppppppppppppppppppppp\ppppppppppppppppppp\\pppppppppppppppppppppppppppppppppppppppppppppppp\ppppppppppppppppppp\\pppppppppppppppppppppppppppppppppppppppppppppppp\ppppppppppppppppppp\\pppppppppppppppppppppppppppppppppppppppppppppppp\ppppppppppppppppppp\\pppppppppppppppppppppppppppppppppppppppppppppppp\ppppppppppppppppppp\\pppppppppppppppppppppppppppppppppppppppppppppppp\\\\\\\\\\\\\\\\\\\\\\\\\\\\\\\\\\\\\\\\\\\\\\\\\\\\\\\\\\\\\\\\\\\\\\\\\\\\\\\\\\\\\\\\\\\\\\\\\\\\\\\\\\\\\\\\\\\\\\\\\\\\\\\\\\\\\\\\\\\\\ppppppppppppppppppp\\pppppppppppppppppppppppppppppppppppppppppppppppp\ppppppppppppppppppp\\pppppppppppppppppppppppppppppppppppppppppppppppp\ppppppppppppppppppp\\pppppppppppppppppppppppppppppppppppppppppppppppp\ppppppppppppppppppp\\pppppppppppppppppppppppppppppppppppppppppppppppp\ppppppppppppppppppp\\pppppppppppppppppppppppppppppppppppppppppppppppp\ppppppppppppppppppp\\pppppppppppppppppppppppppppppppppppppppppppppppp\ppppppppppppppppppp\\pppppppppppppppppppppppppppppppppppppppppppppppp\ppppppppppppppppppp\\pppppppppppppppppppppppppppppppppppppppppppppppp\ppppppppppppppppppp\\pppppppppppppppppppppppppppppppppppppppppppppppp\ppppppppppppppppppp\\ppppppppppppS=11=Spppppppppppppppppppppppppppppp\ppppppppppppppppppp\\ppppppppppg=000000=gpppppppppppppppppppppppppppp\ppppppppppppppppppp\\pppppppppp=00000000=pppppppppppppppppppppppppppp\ppppppppppppppppppp\\pppppppppS0000000000Sppppppppppppppppppppppppppp\ppppppS=11=Sppppppp\\ppppppppp=0000000000=ppppppppppppppppppppppppppp\ppppg=000000=gppppp\\ppppppppp100000000001ppppppppppppppppppppppppppp\pppp=00000000=ppppp\\ppppppppp100000000001ppppppppppppppppppppppppppp\pppS0000000000Spppp\\ppppppppp=0000000000=ppppppppppppppppppppppppppp\ppp=0000000000=pppp\\pppppppppS0000000000Sppppppppppppppppppppppppppp\ppp100000000001pppp\\pppppppppp=00000000=pppppppppppppppppppppppppppp\ppp100000000001pppp\\ppppppppppg=000000=gpppppppppppppppppppppppppppp\ppp=0000000000=pppp\\ppppppppppppS=11=Spppppppppppppppppppppppppppppp\pppS0000000000Spppp\\pppppppppppppppppppppppppppppppppppppppppppppppp\pppp=00000000=ppppp\\pppppppppppppppppppppppppppppppppppppppppppppppp\ppppg=000000=gppppp\\pppppppppppppppppppppppppppppppppppppppppppppppp\ppppppS=11=Sppppppp\\pppppppppppppppppppppppppppppppppppppppppppppppp\ppppppppppppppppppp\\ppppppppppppppppppppppppppppppS=11=Spppppppppppp\ppppppppppppppppppp\\ppppppppppppppppppppppppppppg=000000=gpppppppppp\ppppppppppppppppppp\\pppppppppppppppppppppppppppp=00000000=pppppppppp\ppppppppppppppppppp\\pppppppppppppppppppppppppppS0000000000Sppppppppp\ppppppppppppppppppp\\ppppppppppppppppppppppppppp=0000000000=ppppppppp\ppppppppppppppppppp\\ppppppppppppppppppppppppppp100000000001ppppppppp\ppppppppppppppppppp\\ppppppppppppppppppppppppppp100000000001ppppppppp\ppppppppppppppppppp\\ppppppppppppppppppppppppppp=0000000000=ppppppppp\ppppppppppppppppppp\\pppppppppppppppppppppppppppS0000000000Sppppppppp\ppppppppppppppppppp\\pppppppppppppppppppppppppppp=00000000=pppppppppp\ppppppppppppppppppp\\ppppppppppppppppppppppppppppg=000000=gpppppppppp\ppppppppppppppppppp\\ppppppppppppppppppppppppppppppS=11=Spppppppppppp\ppppppppppppppppppp\\pppppppppppppppppppppppppppppppppppppppppppppppp\ppppppppppppppppppp\\pppppppppppppppppppppppppppppppppppppppppppppppp\ppppppppppppppppppp\\pppppppppppppppppppppppppppppppppppppppppppppppp\ppppppppppppppppppp\\pppppppppppppppppppppppppppppppppppppppppppppppp\ppppppppppppppppppp\\pppppppppppppppppppppppppppppppppppppppppppppppp\ppppppppppppppppppp\\pppppppppppppppppppppppppppppppppppppppppppppppp\ppppppppppppppppppp\\pppppppppppppppppppppppppppppppppppppppppppppppp\ppppppppppppppppppp\\pppppppppppppppppppppppppppppppppppppppppppppppp\ppppppppppppppppppp\\pppppppppppppppppppppppppppppppppppppppppppppppp\ppppppppppppppppppp\\pppppppppppppppppppppppppppppppppppppppppppppppp\ppppppppppppppppppp\\pppppppppppppppppppppppppppppppppppppppppppppppp\\\\\\\\\\\\\\\\\\\\\\\\\\\\\\\\\\\\\\\\\\\\\\\\\\\\\\\\\\\\\\\\\\\\\\\