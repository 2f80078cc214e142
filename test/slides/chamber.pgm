P5 190 155 127
ppppppppppppppppppp\\pppppppppppppppppppppppppppppppppppppppppppppppp\\pppppppppppppppppppppppppppppppppppppppppppppppp\\pppppppppppppppppppppppppppppppppppppppppppppppp\\pppppppppppppppppppppppppppppppppppppp\\pppppppppppppppppppppppppppppppppppppppppppppppp\\pppppppppppppppppppppppppppppppppppppppppppppppp\\pppppppppppppppppppppppppppppppppppppppppppppppp\\pppppppppppppppppppppppppppppppppppppp\\pppppppppppppppppppppppppppppppppppppppppppppppp\\pppppppppppppppppppppppppppppppppppppppppppppppp\\pppppppppppppppppppppppppppppppppppppppppppppppp\\pppppppppppppppppppppppppppppppppppppp\\pppppppppppppppppppppS=11=Sppppppppppppppppppppp\\pppppppppppppppppppppppppppppppppppppppppppppppp\\pppppppppppppppppppppppppppppppppppppppppppppppp\\pppppppppppppppppppppppppppppppppppppp\\pppppppppppppppppppg=000000=gppppppppppppppppppp\\pppppppppppppppppppppppppppppppppppppppppppppppp\\pppppppppppppppppppppppppppppppppppppppppppppppp\\pppppppppppppppppppppppppppppppppppppp\\ppppppppppppppppppp=00000000=ppppppppppppppppppp\\pppppppppppppppppppppppppppppppppppppppppppppppp\\pppppppppppppppppppppppppppppppppppppppppppppppp\\pppppppppppppppppppppppppppppppppppppp\\ppppppppppppppppppS0000000000Spppppppppppppppppp\\pppppppppppppppppppppppppppppppppppppppppppppppp\\pppppppppppppppppppppppppppppppppppppppppppppppp\\pppppppppppppppppppppppppppppppppppppp\\pppppppppppppppppp=0000000000=pppppppppppppppppp\\pppppppppppppppppppppppppppppppppppppppppppppppp\\pppppppppppppppppppppppppppppppppppppppppppppppp\\pppppppppppppppppppppppppppppppppppppp\\pppppppppppppppppp100000000001pppppppppppppppppp\\pppppppppppppppppppppppppppppppppppppppppppppppp\\pppppppppppppppppppppppppppppppppppppppppppppppp\\pppppppppppppppppppppppppppppppppppppp\\pppppppppppppppppp100000000001pppppppppppppppppp\\pppppppppppppppppppppppppppppppppppppppppppppppp\\pppppppppppppppppppppppppppppppppppppppppppppppp\\pppppppppppppppppppppppppppppppppppppp\\pppppppppppppppppp=0000000000=pppppppppppppppppp\\pppppppppppppppppppppppppppppppppppppppppppppppp\\pppppppppppppppppppppppppppppppppppppppppppppppp\\pppppppppppppppppppppppppppppppppppppp\\ppppppppppppppppppS0000000000Spppppppppppppppppp\\pppppppppppppppppppppppppppppppppppppppppppppppp\\pppppppppppppppppppppppppppppppppppppppppppppppp\\pppppppppppppppppppppppppppppppppppppp\\ppppppppppppppppppp=00000000=ppppppppppppppppppp\\pppppppppppppppppppppppppppppppppppppppppppppppp\\pppppppppppppppppppppppppppppppppppppppppppppppp\\pppppppppppppppppppppppppppppppppppppp\\pppppppppppppppppppg=000000=gppppppppppppppppppp\\pppppppppppppppppppppppppppppppppppppppppppppppp\\pppppppppppppppppppppppppppppppppppppppppppppppp\\pppppppppppppppppppppppppppppppppppppp\\pppppppppppppppppppppS=11=Sppppppppppppppppppppp\\pppppppppppppppppppppppppppppppppppppppppppppppp\\pppppppppppppppppppppppppppppppppppppppppppppppp\\pppppppppppppppppppppppppppppppppppppp\\pppppppppppppppppppppppppppppppppppppppppppppppp\\pppppppppppppppppppppppppppppppppppppppppppppppp\\pppppppppppppppppppppppppppppppppppppppppppppppp\\pppppppppppppppppppppppppppppppppppppp\\pppppppppppppppppppppppppppppppppppppppppppppppp\\pppppppppppppppppppppppppppppppppppppppppppppppp\\pppppppppppppppppppppppppppppppppppppppppppppppp\\pppppppppppppppppppppppppppppppppppppp\\pppppppppppppppppppppppppppppppppppppppppppppppp\\pppppppppppppppppppppppppppppppppppppppppppppppp\\pppppppppppppppppppppppppppppppppppppppppppppppp\\pppppppppppppppppppppppppppppppppppppp\\pppppppppppppppppppppppppppppppppppppppppppppppp\\pppppppppppppppppppppppppppppppppppppppppppppppp\\pppppppppppppppppppppppppppppppppppppppppppppppp\\ppppppppppppppppppp\\\\\\\\\\\\\\\\\\\\\\\\\\\\\\\\\\\\\\\\\\\\\\\\\\\\\\\\\\\\\\\\\\\\\\\\\\\\\\\\\\\\\\\\\\\\\\\\\\\\\\\\\\\\\\\\\\\\\\\\\\\\\\\\\\\\\\\\\\\\\\\\\\\\\\\\\\\\\\\\\\\\\\\\\\\\\\\\\\\\\\\\\\\\\\\\\\\\\\\\\\\\\\\\\\\\\\\\\\\\\\\\\\\\\\\\\\\\\\\\\\\\\\\\\\\\\\\\\\\\\\\\\\\\\\\\\\\\\\\\\\\\\\\\\\\\\\\\\\\\\\\\\\\\\\\\\\\\\\\\\\\\\\\\\\\\\\\\\\\\\\\\\\\\\\\\\\\\\\\\\\\\\\\\\\\\\\\\\\\\ppppppppppppppppppp\\pppppppppppppppppppppppppppppppppppppppppppppppp\\pppppppppppppppppppppppppppppppppppppppppppppppp\\pppppppppppppppppppppppppppppppppppppppppppppppp\\pppppppppppppppppppppppppppppppppppppp\\pppppppppppppppppppppppppppppppppppppppppppppppp\\pppppppppppppppppppppppppppppppppppppppppppppppp\\pppppppppppppppppppppppppppppppppppppppppppppppp\\pppppppppppppppppppppppppppppppppppppp\\pppppppppppppppppppppppppppppppppppppppppppppppp\\pppppppppppppppppppppppppppppppppppppppppppppppp\\pppppppppppppppppppppppppppppppppppppppppppppppp\\pppppppppppppppppppppppppppppppppppppp\\pppppppppppppppppppppppppppppppppppppppppppppppp\\pppppppppppppppppppppppppppppppppppppppppppppppp\\pppppppppppppppppppppppppppppppppppppppppppppppp\\pppppppppppppppppppppppppppppppppppppp\\pppppppppppppppppppppppppppppppppppppppppppppppp\\pppppppppppppppppppppppppppppppppppppppppppppppp\\pppppppppppppppppppppppppppppppppppppppppppppppp\\pppppppppppppppppppppppppppppppppppppp\\pppppppppppppppppppppppppppppppppppppppppppppppp\\pppppppppppppppppppppS=11=Sppppppppppppppppppppp\\pppppppppppppppppppppppppppppppppppppppppppppppp\\pppppppppppppppppppppppppppppppppppppp\\pppppppppppppppppppppppppppppppppppppppppppppppp\\pppppppppppppppppppg=000000=gppppppppppppppppppp\\pppppppppppppppppppppppppppppppppppppppppppppppp\\pppppppppppppppppppppppppppppppppppppp\\pppppppppppppppppppppppppppppppppppppppppppppppp\\ppppppppppppppppppp=00000000=ppppppppppppppppppp\\pppppppppppppppppppppppppppppppppppppppppppppppp\\pppppppppppppppppppppppppppppppppppppp\\pppppppppppppppppppppppppppppppppppppppppppppppp\\ppppppppppppppppppS0000000000Spppppppppppppppppp\\pppppppppppppppppppppppppppppppppppppppppppppppp\\pppppppppppppppppppppppppppppppppppppp\\pppppppppppppppppppppppppppppppppppppppppppppppp\\pppppppppppppppppp=0000000000=pppppppppppppppppp\\ppppppppppppppppppppppppppppS=11=Spppppppppppppp\\pppppppppppppppppppppppppppppppppppppp\\pppppppppppppppppppppppppppppppppppppppppppppppp\\pppppppppppppppppp100000000001pppppppppppppppppp\\ppppppppppppppppppppppppppg=000000=gpppppppppppp\\pppppppppppppppppppppppppppppppppppppp\\pppppppppppppppppppppppppppppppppppppppppppppppp\\pppppppppppppppppp100000000001pppppppppppppppppp\\pppppppppppppppppppppppppp=00000000=pppppppppppp\\pppppppppppppppppppppppppppppppppppppp\\pppppppppppppppppppppppppppppppppppppppppppppppp\\pppppppppppppppppp=0000000000=pppppppppppppppppp\\pppppppppppppppppppppppppS0000000000Sppppppppppp\\pppppppppppppppppppppppppppppppppppppp\\ppppppppppppppppS=11=Spppppppppppppppppppppppppp\\ppppppppppppppppppS0000000000Spppppppppppppppppp\\ppppppppppppppppppppppppp=0000000000=ppppppppppp\\pppppppppppppppppppppppppppppppppppppp\\ppppppppppppppg=000000=gpppppppppppppppppppppppp\\ppppppppppppppppppp=00000000=ppppppppppppppppppp\\ppppppppppppppppppppppppp100000000001ppppppppppp\\pppppppppppppppppppppppppppppppppppppp\\pppppppppppppp=00000000=pppppppppppppppppppppppp\\pppppppppppppppppppg=000000=gppppppppppppppppppp\\ppppppppppppppppppppppppp100000000001ppppppppppp\\pppppppppppppppppppppppppppppppppppppp\\pppppppppppppS0000000000Sppppppppppppppppppppppp\\pppppppppppppppppppppS=11=Sppppppppppppppppppppp\\ppppppppppppppppppppppppp=0000000000=ppppppppppp\\pppppppppppppppppppppppppppppppppppppp\\ppppppppppppp=0000000000=ppppppppppppppppppppppp\\pppppppppppppppppppppppppppppppppppppppppppppppp\\pppppppppppppppppppppppppS0000000000Sppppppppppp\\pppppppppppppppppppppppppS=11=Sppppppp\\ppppppppppppp100000000001ppppppppppppppppppppppp\\pppppppppppppppppppppppppppppppppppppppppppppppp\\pppppppppppppppppppppppppp=00000000=pppppppppppp\\pppppppppppppppppppppppg=000000=gppppp\\ppppppppppppp100000000001ppppppppppppppppppppppp\\pppppppppppppppppppppppppppppppppppppppppppppppp\\ppppppppppppppppppppppppppg=000000=gpppppppppppp\\ppppppppppppppppppppppp=00000000=ppppp\\ppppppppppppp=0000000000=ppppppppppppppppppppppp\\pppppppppppppppppppppppppppppppppppppppppppppppp\\ppppppppppppppppppppppppppppS=11=Spppppppppppppp\\ppppppppppppppppppppppS0000000000Spppp\\pppppppppppppS0000000000Sppppppppppppppppppppppp\\pppppppppppppppppppppppppppppppppppppppppppppppp\\pppppppppppppppppppppppppppppppppppppppppppppppp\\pppppppppppppppppppppp=0000000000=pppp\\pppppppppppppp=00000000=pppppppppppppppppppppppp\\pppppppppppppppppppppppppppppppppppppppppppppppp\\pppppppppppppppppppppppppppppppppppppppppppppppp\\pppppppppppppppppppppp100000000001pppp\\ppppppppppppppg=000000=gpppppppppppppppppppppppp\\pppppppppppppppppppppppppppppppppppppppppppppppp\\pppppppppppppppppppppppppppppppppppppppppppppppp\\pppppppppppppppppppppp100000000001pppp\\ppppppppppppppppS=11=Spppppppppppppppppppppppppp\\pppppppppppppppppppppppppppppppppppppppppppppppp\\pppppppppppppppppppppppppppppppppppppppppppppppp\\pppppppppppppppppppppp=0000000000=pppp\\ppppppppppppppppppppppppppppppppppppppppppppS=119HppppppppppppppppppppppppppppppppppppS=11=Spppppp\\pppppppppppppppppppppppppppppppppppppppppppppppp\\ppppppppppppppppppppppS0000000000Spppp\\ppppppppppppppppppppppppppppppppppppppppppg=000000=gppppppppppppppppppppppppppppppppg=000000=gpppp\\pppppppppppppppppppppppppppppppppppppppppppppppp\\ppppppppppppppppppppppp=00000000=ppppp\\pppppppppppppppppppppppppppppppppppppppppp=00000000=pppppppppppppppppppppppppppppppp=00000000=pS=119Sppppppppppppppppppppppppppppppppppppppppppppppp\\pppppppppppppppppppppppg=000000=gppppp\\pppppppppppppppppppppppppppppppppppppppppS0000000000SppppppppppppppppppppppppppppppS00000000007000000=gppppppppppppppppppppppppppppppppppppppppppppp\\pppppppppppppppppppppppppS=11=Sppppppp\\ppppppppppppppppppppppppppppppppppppppppp=0000000000=pppppppppppppppppppppppppppppp=000000000000000000=ppppppppppppppppppppppppppppppppppppppppppppp\\pppppppppppppppppppppppppppppppppppppp\\ppppppppppppppppppppppppppppppppppppppppp100000000001pppppppppppppppppppppppppppppp10000000000000000000Spppppppppppppppppppppppppppppppppppppppppppp\\pppppppppppppppppppppppppppppppppppppp\\ppppppppppppppppppppppppppppppppppppppppp100000000001pppppppppppppppppppppppppppppp10000000000000000000=pppppppppppppppppppppppppppppppppppppppppppp\\pppppppppppppppppppppppppppppppppppppp\\ppppppppppppppppppppppppppppppppppppppppp=0000000000=pppppppppppppppppppppppppppppp=00000000000000000001pppppppppppppppppppppppppppppppppppppppppppp\\pppppppppppppppppppppppppppppppppppppp\\pppppppppppppppppppppppppppppppppppppppppS0000000000SppppppppppppppppppppppppppppppS00000000000000000001pppppppppppppppppppppppppppppppppppppppppppp\\pppppppppppppppppppppppppppppppppppppp\\pppppppppppppppppppppppppppppppppppppppppp=00000000=pppppppppppppppppppppppppppppppp=000000000000000000=pppppppppppppppppppppppppppppppppppppppppppp\\pppppppppppppppppppppppppppppppppppppp\\ppppppppppppppppppppppppppppppppppppppppppg=000000=gppppppppppppppppppppppppppppppppg=00000070000000000Spppppppppppppppppppppppppppppppppppppppppppp\\pppppppppppppppppppppppppppppppppppppp\\ppppppppppppppppppppppppppppppppppppppppppppS=119HppppppppppppppppppppppppppppppppppppS=11=Sp=00000000=ppppppppppppppppppppppppppppppppppppppppppppp\\pppppppppppppppppppppppppppppppppppppp\\pppppppppppppppppppppppppppppppppppppppppppppppp\\pppppppppppppppppppppppppppppppppppppppppppg=000000=gppppppppppppppppppppppppppppppppppppppppppppp\\pppppppppppppppppppppppppppppppppppppp\\pppppppppppppppppppppppppppppppppppppppppppppppp\\pppppppppppppppppppppppppppppppppppppppppppppS=119Sppppppppppppppppppppppppppppppppppppppppppppppp\\pppppppppppppppppppppppppppppppppppppp\\pppppppppppppppppppppppppppppppppppppppppppppppp\\pppppppppppppppppppppppppppppppppppppppppppppppp\\pppppppppppppppppppppppppppppppppppppppppppppppp\\pppppppppppppppppppppppppppppppppppppp\\pppppppppppppppppppppppppppppppppppppppppppppppp\\pppppppppppppppppppppppppppppppppppppppppppppppp\\pppppppppppppppppppppppppppppppppppppppppppppppp\\pppppppppppppppppppppppppppppppppppppp\\pppppppppppppppppppppppppppppppppppppppppppppppp\\pppppppppppppppppppppppppppppppppppppppppppppppp\\pppppppppppppppppppppppppppppppppppppppppppppppp\\pppppppppppppppppppppppppppppppppppppp\\pppppppppppppppppppppppppppppppppppppppppppppppp\\pppppppppppppppppppppppppppppppppppppppppppppppp\\pppppppppppppppppppppppppppppppppppppppppppppppp\\pppppppppppppppppppppppppppppppppppppp\\pppppppppppppppppppppppppppppppppppppppppppppppp\\pppppppppppppppppppppppppppppppppppppppppppppppp\\pppppppppppppppppppppppppppppppppppppppppppppppp\\pppppppppppppppppppppppppppppppppppppp\\pppppppppppppppppppppppppppppppppppppppppppppppp\\pppppppppppppppppppppppppppppppppppppppppppppppp\\pppppppppppppppppppppppppppppppppppppppppppppppp\\pppppppppppppppppppppppppppppppppppppp\\pppppppppppppppppppppppppppppppppppppppppppppppp\\pppppppppppppppppppppppppppppppppppppppppppppppp\\pppppppppppppppppppppppppppppppppppppppppppppppp\\pppppppppppppppppppppppppppppppppppppp\\pppppppppppppppppppppppppppppppppppppppppppppppp\\pppppppppppppppppppppppppppppppppppppppppppppppp\\pppppppppppppppppppppppppppppppppppppppppppppppp\\pppppppppppppppppppppppppppppppppppppp\\pppppppppppppppppppppppppppppppppppppppppppppppp\\pppppppppppppppppppppppppppppppppppppppppppppppp\\pppppppppppppppppppppppppppppppppppppppppppppppp\\ppppppppppppppppppp\\\\\\\\\\\\\\\\\\\\\\\\\\\\\\\\\\\\\\\\\\\\\\\\\\\\\\\\\\\\\\\\\\\\\\\\\\\\\\\\\\\\\\\\\\\\\\\\\\\\\\\\\\\\\\\\\\\\\\\\\\\\\\\\\\\\\\\\\\\\\\\\\\\\\\\\\\\\\\\\\\\\\\\\\\\\\\\\\\\\\\\\\\\\\\\\\\\\\\\\\\\\\\\\\\\\\\\\\\\\\\\\\\\\\\\\\\\\\\\\\\\\\\\\\\\\\\\\\\\\\\\\\\\\\\\\\\\\\\\\\\\\\\\\\\\\\\\\\\\\\\\\\\\\\\\\\\\\\\\\\\\\\\\\\\\\\\\\\\\\\\\\\\\\\\\\\\\\\\\\\\\\\\\\\\\\\\\\\\\\ppppppppppppppppppp\\pppppppppppppppppppppppppppppppppppppppppppppppp\\pppppppppppppppppppppppppppppppppppppppppppppppp\\pppppppppppppppppppppppppppppppppppppppppppppppp\\pppppppppppppppppppppppppppppppppppppp\\pppppppppppppppppppppppppppppppppppppppppppppppp\\pppppppppppppppppppppppppppppppppppppppppppppppp\\pppppppppppppppppppppppppppppppppppppppppppppppp\\pppppppppppppppppppppppppppppppppppppp\\pppppppppppppppppppppppppppppppppppppppppppppppp\\pppppppppppppppppppppppppppppppppppppppppppppppp\\pppppppppppppppppppppppppppppppppppppppppppppppp\\pppppppppppppppppppppppppppppppppppppp\\pppppppppppppppppppppppppppppppppppppppppppppppp\\pppppppppppppppppppppppppppppppppppppppppppppppp\\pppppppppppppppppppppppppppppppppppppppppppppppp\\pppppppppppppppppppppppppppppppppppppp\\pppppppppppppppppppppppppppppppppppppppppppppppp\\pppppppppppppppppppppppppppppppppppppppppppppppp\\pppppppppppppppppppppppppppppppppppppppppppppppp\\pppppppppppppppppppppppppppppppppppppp\\pppppppppppppppppppppppppppppppppppppppppppppppp\\pppppppppppppppppppppppppppppppppppppppppppppppp\\pppppppppppppppppppppppppppppppppppppppppppppppp\\pppppppppppppppppppppppppppppppppppppp\\pppppppppppppppppppppppppppppppppppppppppppppppp\\pppppppppppppppppppppppppppppppppppppppppppppppp\\pppppppppppppppppppppppppppppppppppppppppppppppp\\pppppppppppppppppppppppppppppppppppppp\\pppppppppppppppppppppppppppppppppppppppppppppppp\\pppppppppppppppppppppppppppppppppppppppppppppppp\\pppppppppppppppppppppppppppppppppppppppppppppppp\\pppppppppppppppppppppppppppppppppppppp\\pppppppppppppppppppppppppppppppppppppppppppppppp\\pppppppppppppppppppppppppppppppppppppppppppppppp\\pppppppppppppppppppppppppppppppppppppppppppppppp\\pppppppppppppppppppppppppppppppppppppp\\pppppppppppppppppppppppppppppppppppppppppppppppp\\pppppppppppppppppppppppppppppppppppppppppppppppp\\pppppppppppppppppppppppppppppppppppppppppppppppp\\pppppppppppppppppppppppppppppppppppppp\\pppppppppppppppppppppppppppppppppppppppppppppppp\\pppppppppppppppppppppppppppppppppppppppppppppppp\\pppppppppppppppppppppppppppppppppppppppppppppppp\\pppppppppppppppppppppppppppppppppppppp\\pppppppppppppppppppppppppppppppppppppppppppppppp\\pppppppppppppppppppppppppppppppppppppppppppppppp\\pppppppppppppppS=11=Sppppppppppppppppppppppppppp\\pppppppppppppppppppppppppppppppppppppp\\pppppppppppppppppppppppppppppppppppppppppppppppp\\pppppppppppppppppppppppppppppppppppppppppppppppp\\pppppppppppppg=000000=gppppppppppppppppppppppppp\\pppppppppppppppppppppppppppppppppppppp\\pppppppppppppppppppppppppppppppppppppppppppppppp\\pppppppppppppppppppppppppppppppppppppppppppppppp\\ppppppppppppp=00000000=ppppppppppppppppppppppppp\\pppppppppppppppppppppppppppppppppppppp\\pppppppppppppppppppppppppppppppppppppppppppppppp\\pppppppppppppppppppppppppppppppppppppppppppppppp\\ppppppppppppS0000000000Spppppppppppppppppppppppp\\pppppppppppppppppppppppppppppppppppppp\\pppppppppppppppppppppppppppppppppppppppppppppppp\\pppppppppppppppppppppppppppppppppppppppppppppppp\\pppppppppppp=0000000000=pppppppppppppppppppppppp\\pppppppppppppppppppppppppppppppppppppp\\pppppppppppppppppppppppppppppppppppppppppppppppp\\pppppppppppppppppppppppppppppppppppppppppppppppp\\pppppppppppp100000000001=11=Sppppppppppppppppppp\\pppppppppppppppppppppppppppppppppppppp\\pppppppppppppppppppppppppppppppppppppppppppppppp\\pppppppppppppppppppppppppppppppppppppppppppppppp\\pppppppppppp10000000000000000=gppppppppppppppppp\\ppppppppppppppppppppppppppppppppppppS=11=Spppppppppppppppppppppppppppppppppppppppppppppp\\ppppppppppppppppS=11=Spppppppppppppppppppppppppp\\pppppppppppp=00000000000000000=ppppppppppppppppp\\ppppppppppppppppppppppppppppppppppg=000000=gpppppppppppppppppppppppppppppppppppppppppppp\\ppppppppppppppg=000000=gpppppppppppppppppppppppp\\ppppppppppppS000000000000000000Spppppppppppppppp\\pppppppppppppppppppppppppppppppppp=00000000=pppppppppppppppppppppppppppppppppppppppppppp\\pppppppppppppp=00000000=pppppppppppppppppppppppp\\ppppppppppppp=00000000000000000=pppppppppppppppp\\pppppppppppppppppppppppppppppppppS0000000000Sppppppppppppppppppppppppppppppppppppppppppp\\pppppppppppppS0000000000Sppppppppppppppppppppppp\\pppppppppppppg=00000000000000001pppppppppppppppp\\ppppppppppppppppppppppppppppppppp=0000000000=ppppppppppppppppppppppppppppppppppppppppppp\\ppppppppppppp=0000000000=ppppppppppppppppppppppp\\pppppppppppppppS=11=100000000001pppppppppppppppp\\ppppppppppppppppppppppppppppppppp100000000001ppppppppppppppppppppppppppppppppppppppppppp\\ppppppppppppp100000000001ppppppppppppppppppppppp\\pppppppppppppppppppp=0000000000=pppppppppppppppp\\ppppppppppppppppppppppppppppppppp100000000001ppppppppppppppppppppppppppppppppppppppppppp\\ppppppppppppp100000000001ppppppppppppppppppppppp\\ppppppppppppppppppppS0000000000Spppppppppppppppp\\ppppppppppppppppppppppppppppppppp=0000000000=ppppppppppppppppppppppppppppppppppppppppppp\\ppppppppppppp=0000000000=ppppppppppppppppppppppp\\ppppppppppppppppppppp=00000000=ppppppppppppppppp\\pppppppppppppppppppppppppppppppppS0000000000Sppppppppppppppppppppppppppppppppppppppppppp\\pppppppppppppS0000000000Sppppppppppppppppppppppp\\pppppppppppppppppppppg=000000=gppppppppppppppppp\\pppppppppppppppppppppppppppppppppp=00000000=pppppppppppppppppppppppppppppppppppppppppppp\\pppppppppppppp=00000000=pppppppppppppppppppppppp\\pppppppppppppppppppppppS=11=Sppppppppppppppppppp\\ppppppppppppppppppppppppppppppppppg=000000=gpppppppppppppppppppppppppppppppppppppppppppp\\ppppppppppppppg=000000=gpppppppppppppppppppppppp\\ppppppppppppppppppppppppppppppppppppppppppppS=119HppppppppppppppppppppppppppppppppppppS=11=Spppppppppppppppppppppppppppppppppppppppppppppp\\ppppppppppppppppS=11=Spppppppppppppppppppppppppp\\ppppppppppppppppppppppppppppppppppppppppppg=000000=gpppppppppppppppppppppppppppppppppppp\\pppppppppppppppppppppppppppppppppppppppppppppppp\\pppppppppppppppppppppppppppppppppppppppppppppppp\\pppppppppppppppppppppppppppppppppppppppppp=00000000=pppppppppppppppppppppppppppppppppppp\\pppppppppppppppppppppppppppppppppppppppppppppppp\\pppppppppppppppppppppppppppppppppppppppppppppppp\\pppppppppppppppppppppppppppppppppppppppppS0000000000Sppppppppppppppppppppppppppppppppppp\\pppppppppppppppppppppppppppppppppppppppppppppppp\\pppppppppppppppppppppppppppppppppppppppppppppppp\\ppppppppppppppppppppppppppppppppppppppppp=0000000000=ppppppppppppppppppppppppppppppppppp\\pppppppppppppppppppppppppppppppppppppppppppppppp\\pppppppppppppppppppppppppppppppppppppppppppppppp\\ppppppppppppppppppppppppppppppppppppppppp100000000001ppppppppppppppppppppppppppppppppppp\\pppppppppppppppppppppppppppppppppppppppppppppppp\\pppppppppppppppppppppppppppppppppppppppppppppppp\\ppppppppppppppppppppppppppppppppppppppppp100000000001ppppppppppppppppppppppppppppppppppp\\pppppppppppppppppppppppppppppppppppppppppppppppp\\pppppppppppppppppppppppppppppppppppppppppppppppp\\ppppppppppppppppppppppppppppppppppppppppp=0000000000=ppppppppppppppppppppppppppppppppppp\\pppppppppppppppppppppppppppppppppppppppppppppppp\\pppppppppppppppppppppppppppppppppppppppppppppppp\\pppppppppppppppppppppppppppppppppppppppppS0000000000Sppppppppppppppppppppppppppppppppppp\\pppppppppppppppppppppppppppppppppppppppppppppppp\\pppppppppppppppppppppppppppppppppppppppppppppppp\\pppppppppppppppppppppppppppppppppppppppppp=00000000=pppppppppppppppppppppppppppppppppppp\\pppppppppppppppppppppppppppppppppppppppppppppppp\\pppppppppppppppppppppppppppppppppppppppppppppppp\\ppppppppppppppppppppppppppppppppppppppppppg=000000=gpppppppppppppppppppppppppppppppppppp\\pppppppppppppppppppppppppppppppppppppppppppppppp\\pppppppppppppppppppppppppppppppppppppppppppppppp\\ppppppppppppppppppppppppppppppppppppppppppppS=119Hpppppppppppppppppppppppppppppppppppppp\\pppppppppppppppppppppppppppppppppppppppppppppppp\\pppppppppppppppppppppppppppppppppppppppppppppppp\\pppppppppppppppppppppppppppppppppppppppppppppppp\\pppppppppppppppppppppppppppppppppppppp\\pppppppppppppppppppppppppppppppppppppppppppppppp\\pppppppppppppppppppppppppppppppppppppppppppppppp\\pppppppppppppppppppppppppppppppppppppppppppppppp\\pppppppppppppppppppppppppppppppppppppp\\ppppppppppppppppppppppppppS=11=Spppppppppppppppp\\pppppppppppppppppppppppppppppppppppppppppppppppp\\pppppppppppppppppppppppppppppppppppppppppppppppp\\pppppppppppppppppppppppppppppppppppppp\\ppppppppppppppppppppppppg=000000=gpppppppppppppp\\pppppppppppppppppppppppppppppppppppppppppppppppp\\pppppppppppppppppppppppppppppppppppppppppppppppp\\pppppppppppppppppppppppppppppppppppppp\\pppppppppppppppppppppppp=00000000=pppppppppppppp\\pppppppppppppppppppppppppppppppppppppppppppppppp\\pppppppppppppppppppppppppppppppppppppppppppppppp\\pppppppppppppppppppppppppppppppppppppp\\pppppppppppppppppppppppS0000000000Sppppppppppppp\\pppppppppppppppppppppppppppppppppppppppppppppppp\\pppppppppppppppppppppppppppppppppppppppppppppppp\\pppppppppppppppppppppppppppppppppppppp\\ppppppppppppppppppppppp=0000000000=ppppppppppppp\\pppppppppppppppppppppppppppppppppppppppppppppppp\\pppppppppppppppppppppppppppppppppppppppppppppppp\\pppppppppppppppppppppppppppppppppppppp\\ppppppppppppppppppppppp100000000001ppppppppppppp\\pppppppppppppppppppppppppppppppppppppppppppppppp\\pppppppppppppppppppppppppppppppppppppppppppppppp\\ppppppppppppppppppp\\\\\\\\\\\\\\\\\\\\\\\\\\\\\\\\\\\\\\\\\\\\100000000001\\\\\\\\\\\\\\\\\\\\\\\\\\\\\\\\\\\\\\\\\\\\\\\\\\\\\\\\\\\\\\\\\\\\\\\\\\\\\\\\\\\\\\\\\\\\\\\\\\\\\\\\\\\\\\\\\\\\\\\\\\\\\\\\\\\\\\\\\\\\\\\\\\\\\\\\\\\\\\\\\\\\\\\\\\\\\\\\\\900000000009\\\\\\\\\\\\\\\\\\\\\\\\\\\\\\\\\\\\\\\\\\\\\\\\\\\\\\\\\\\\\\\\\\\\\\\\\\\\\\\\\\\\\\\\\\\\\\\\\\\\\\\\\\\\\\\\\\\\\\\\\\\\\\\\\\\\\\ppppppppppppppppppp\\pppppppppppppppppppppppS0000000000Sppppppppppppp\\pppppppppppppppppppppppppppppppppppppppppppppppp\\pppppppppppppppppppppppppppppppppppppppppppppppp\\pppppppppppppppppppppppppppppppppppppp\\pppppppppppppppppppppppp=00000000=pppppppppppppp\\pppppppppppppppppppppppppppppppppppppppppppppppp\\pppppppppppppppppppppppppppppppppppppppppppppppp\\pppppppppppppppppppppppppppppppppppppp\\ppppppppppppppppppppppppg=000000=gpppppppppppppp\\pppppppppppppppppppppppppppppppppppppppppppppppp\\pppppppppppppppppppppppppppppppppppppppppppppppp\\pppppppppppppppppppppppppppppppppppppp\\ppppppppppppppppppppppppppS=11=Spppppppppppppppp\\pppppppppppppppppppppppppppppppppppppppppppppppp\\pppppppppppppppppppppppppppppppppppppppppppppppp\\pppppppppppppppppppppppppppppppppppppp\\pppppppppppppppppppppppppppppppppppppppppppppppp\\pppppppppppppppppppppppppppppppppppppppppppppppp\\pppppppppppppppppppppppppppppppppppppppppppppppp\\pppppppppppppppppppppppppppppppppppppp\\pppppppppppppppppppppppppppppppppppppppppppppppp\\pppppppppppppppppppppppppppppppppppppppppppppppp\\pppppppppppppppppppppppppppppppppppppppppppppppp\\pppppppppppppppppppppppppppppppppppppp\\pppppppppppppppppppppppppppppppppppppppppppppppp\\pppppppppppppppppppppppppppppppppppppppppppppppp\\pppppppppppppppppppppppppppppppppppppppppppppppp\\pppppppppppppppppppppppppppppppppppppp\\pppppppppppppppppppppppppppppppppppppppppppppppp\\pppppppppppppppppppppppppppppppppppppppppppppppp\\pppppppppppppppppppppppppppppppppppppppppppppppp\\pppppppppppppppppppppppppppppppppppppp\\pppppppppppppppppppppppppppppppppppppppppppppppp\\pppppppppppppppppppppppppppppppppppppppppppppppp\\pppppppppppppppppppppppppppppppppppppppppppppppp\\pppppppppppppppppppppppppppppppppppppp\\pppppppppppppppppppppppppppppppppppppppppppppppp\\pppppppppppppppppppppppppppppppppppppppppppppppp\\pppppppppppppppppppppppppppppppppppppppppppppppp\\pppppppppppppppppppppppppppppppppppppp\\pppppppppppppppppppppppppppppppppppppppppppppppp\\pppppppppppppppppppppppppppppppppppppppppppppppp\\pppppppppppppppppppppppppppppppppppppppppppppppp\\pppppppppppppppppppppppppppppppppppppp\\pppppppppppppppppppppppppppppppppppppppppppppppp\\pppppppppppppppppppppppppppppppppppppppppppppppp\\pppppppppppppppppppppppppppppppppppppppppppppppp\\pppppppppppppppppppppppppppppppppppppp\\pppppppppppppppppppppppppppppppppppppppppppppppp\\pppppppppppppppppppppppppppppppppppppppppppppppp\\pppppppppppppppppppppppppppppppppppppppppppppppp\\pppppppppppppppppppppppppppppppppppppp\\pppppppppppppppppppppppppppppppppppppppppppppppp\\pppppppppppppppppppppppppppppppppppppppppppppppp\\pppppppppppppppppppppppppppppppppppppppppppppppp\\pppppppppppppppppppppppppppppppppppppp\\pppppppppppppppppppppppppppppppppppppppppppppppp\\ppppppppppppppppppS=11=SpppS=11=Sppppppppppppppp\\pppppppppppppppppppppppppppppppppppppppppppppppp\\pppppppppppppppppppppppppppppppppppppp\\pppppppppppppppppppppppppppppppppppppppppppppppp\\ppppppppppppppppg=000000=`=000000=gppppppppppppp\\pppppppppppppppppppppppppppppppppppppppppppppppp\\pppppppppppppppppppppppppppppppppppppp\\pppppppppppppppppppppppppppppppppppppppppppppppp\\pppppppppppppppp=00000000300000000=ppppppppppppp\\pppppppppppppppppppppppppppppppppppppppppppppppp\\pppppppppppppppppppppppppppppppppppppp\\pppppppppppppppppppppppppppppppppppppppppppppppp\\pppppppppppppppS0000000000000000000Spppppppppppp\\pppppppppppppppppppppppppppppppppppppppppppppppp\\pppppppppppppppppppppppppppppppppppppp\\pppppppppppppppppppppppppppppppppppppppppppppppp\\ppppppppppppppp=0000000000000000000=pppppppppppp\\pppppppppppppppppppppppppppppppppppppppppppppppp\\pppppppppppppppppppppppppppppppppppppp\\pppppppppppppppppppppppppppppppppppppppppppppppp\\ppppppppppppppp100000000000000000001pppppppppppp\\pppppppppppppppppppppppppppppppppppppppppppppppp\\pppppppppppppppppppppppppppppppppppppp\\pppppppppppppppppppppppppppppppppppppppppppppppp\\ppppppppppppppp100000000000000000001pppppppppppp\\pppppppppppppppppppppppppppppppppppppppppppppppp\\pppppppppppppppppppppppppppppppppppppp\\pppppppppppppppppppppppppppppppppppppppppppppppp\\ppppppppppppppp=0000000000000000000=pppppppppppp\\pppppppppppppppppppppppppppppppppppppppppppppppp\\pppppppppppppppppppppppppppppppppppppp\\pppppppppppppppppppppppppppppppppppppppppppppppp\\pppppppppppppppS0000000000000000000Spppppppppppp\\pppppppppppppppppppppppppppppppppppppppppppppppp\\pppppppppppppppppppppppppppppppppppppp\\pppppppppppppppppppppppppppppppppppppppppppppppp\\pppppppppppppppp=00000000300000000=ppppppppppppp\\pppppppppppppppppppppppppppppppppppppppppppppppp\\pppppppppppppppppppppppppppppppppppppp\\pppppppppppppppppppppppppppppppppppppppppppppppp\\ppppppppppppppppg=000000=`=000000=gppppppppppppp\\pppppppppppppppppppppppppppppppppppppppppppppppp\\pppppppppppppppppppppppppppppppppppppp\\pppppppppppppppppppppppppppppppppppppppppppppppp\\ppppppppppppppppppS=11=SpppS=11=Sppppppppppppppp\\pppppppppppppppppppppppppppppppppppppppppppppppp\\pppppppppppppppppppppppppppppppppppppp\\pppppppppppppppppppppppppppppppppppppppppppppppp\\pppppppppppppppppppppppppppppppppppppppppppppppp\\pppppppppppppppppppppppppppppppppppppppppppppppp\\pppppppppppppppppppppppppppppppppppppp\\pppppppppppppppppppppppppppppppppppppppppppppppp\\pppppppppppppppppppppppppppppppppppppppppppppppp\\pppppppppppppppppppppppppppppppppppppppppppppppp\\pppppppppppppppppppppppppppppppppppppp\\pppppppppppppppppppppppppppppppppppppppppppppppp\\pppppppppppppppppppppppppppppppppppppppppppppppp\\pppppppppppppppppppppppppppppppppppppppppppppppp\\pppppppppppppppppppppppppppppppppppppp\\pppppppppppppppppppppppppppppppppppppppppppppppp\\pppppppppppppppppppppppppppppppppppppppppppppppp\\pppppppppppppppppppppppppppppppppppppppppppppppp\\pppppppppppppppppppppppppppppppppppppp\\pppppppppppppppppppppppppppppppppppppppppppppppp\\pppppppppppppppppppppppppppppppppppppppppppppppp\\pppppppppppppppppppppppppppppppppppppppppppppppp\\pppppppppppppppppppppppppppppppppppppp\\pppppppppppppppppppppppppppppppppppppppppppppppp\\pppppppppppppppppppppppppppppppppppppppppppppppp\\pppppppppppppppppppppppppppppppppppppppppppppppp\\pppppppppppppppppppppppppppppppppppppp\\pppppppppppppppppppppppppppppppppppppppppppppppp\\pppppppppppppppppppppppppppppppppppppppppppppppp\\pppppppppppppppppppppppppppppppppppppppppppppppp\\pppppppppppppppppppppppppppppppppppppp\\pppppppppppppppppppppppppppppppppppppppppppppppp\\pppppppppppppppppppppppppppppppppppppppppppppppp\\pppppppppppppppppppppppppppppppppppppppppppppppp\\ppppppppppppppppppp