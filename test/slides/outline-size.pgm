P5 80 80 127
pppppppppppppppppppppppppppppppppppppppppppppppppppppppppppppppppppppppppppppppppppppppppppppppppppppppppppppppppppppppppppppppppppppppppppppppppppppppppppppppppppppppppppppppppppppppppppppppppppppppppppppppppppppppppppppppppppppppppppppppppppppppppppppppppppppppppppppppppppppppppppppppppppppppppppppppppppppppppppppppppppppppppppppppppppppppppppppppppppppppppppppppppppppppppppppppppppppppppppppppppppppppppppppppppppppppppppppppppppppppppppppppppppppppppppppppppppppppppppppppppppppppppppppppppppppppppppppppppppppppppppppppppppppppppppppppppppppppppppppppppppppppppppppppppppppppppppppppppppppppppppppppppppppppppppppppppppppppppppppppppppppppppppppppppppppppppppppppppppppppppppppppppppppppppppppppppppppppppppppppppppppppppppppppppppppppppppppppppppppppppppppppppppppppppppppppppppppppppppppppppppppppppppppppppppppppppppppppppppppppppppppppppppppppppppppppppppppppppppppppppppppppppppppppppppppppppppppppppppppppppppppppppppppppppppppppppppppppppppppppppppppppppppppppppppppppppppppppppppppppppppppppppppppppppppppppppppppppppppppppppppppppppppppppppppppppppppppppppppppppppppppppppppppppppppppppppppppppppppppppppppppppppppppppppppppppppppppppppppppppppppppppppppppppppppppppppppppppppppppppppppppppppppppppppppppppppppppppppppppppppppppppppppppppppppppppppppppppppppppppppppppppppppppppppppppppppppppppppppppppppppppppppppppppppppppppppppppppppppppppppppppppppppppppppppppppppppppppppppppppppppppppppppppppppppppppppppppppppppppppppppppppppppppppppppppppppppppppppppppppppppppppppppppppppppppppppppppppppppppppppppppppppppppppppppppppppppppppppppppppppppppppppppppppppppppppppppppppppppppppppppppppppppppppppppppppppppppppppp`OB81--18BO`pppppppppppppppppppppppppppppppppppppppppppppppppppppppppppppppppgL4------------4LgppppppppppppppppppppppppppppppppppppppppppppppppppppppppppppjI------------------IjpppppppppppppppppppppppppppppppppppppppppppppppppppppppppV1----4HWckppkcWH4----1VpppppppppppppppppppppppppppppppppppppppppppppppppppppppI----@[pppppppppppp[@----IpppppppppppppppppppppppppppppppppppppppppppppppppppppB---8[pppppppppppppppp[8---BpppppppppppppppppppppppppppppppppppppppppppppppppppB---HppppppppppppppppppppH---BpppppppppppppppppppppppppppppppppppppppppppppppppI---OppppppppppppppppppppppO---IpppppppppppppppppppppppppppppppppppppppppppppppV---OppppppppppppppppppppppppO---Vpppppppppppppppppppppppppppppppppppppppppppppj1--HppppppppppppppppppppppppppH--1jppppppppppppppppppppppppppppppppppppppppppppI--8pppppppppppppppppppppppppppp8--Ipppppppppppppppppppppppppppppppppppppppppppg---[pppppppppppppppppppppppppppp[---gppppppppppppppppppppppppppppppppppppppppppL--@pppppppppppppppppppppppppppppp@--Lpppppppppppppppppppppppppppppppppppppppppp4--[pppppppppppppppppppppppppppppp[--4ppppppppppppppppppppppppppppppppppppppppp`--4pppppppppppppppppppppppppppppppp4--`ppppppppppppppppppppppppppppppppppppppppO--HppppppppppppppppppppppppppppppppH--OppppppppppppppppppppppppppppppppppppppppB--WppppppppppppppppppppppppppppppppW--Bpppppppppppppppppppppppppppppppppppppppp8--cppppppppppppppppppppppppppppppppc--8pppppppppppppppppppppppppppppppppppppppp1--kppppppppppppppppppppppppppppppppk--1pppppppppppppppppppppppppppppppppppppppp---pppppppppppppppppppppppppppppppppp---pppppppppppppppppppppppppppppppppppppppp---pppppppppppppppppppppppppppppppppp---pppppppppppppppppppppppppppppppppppppppp1--kppppppppppppppppppppppppppppppppk--1pppppppppppppppppppppppppppppppppppppppp8--cppppppppppppppppppppppppppppppppc--8ppppppppppppppppppppppppppppppppppppppppB--WppppppppppppppppppppppppppppppppW--BppppppppppppppppppppppppppppppppppppppppO--HppppppppppppppppppppppppppppppppH--Opppppppppppppppppppppppppppppppppppppppp`--4pppppppppppppppppppppppppppppppp4--`ppppppppppppppppppppppppppppppppppppppppp4--[pppppppppppppppppppppppppppppp[--4ppppppppppppppppppppppppppppppppppppppppppL--@pppppppppppppppppppppppppppppp@--Lppppppppppppppppppppppppppppppppppppppppppg---[pppppppppppppppppppppppppppp[---gpppppppppppppppppppppppppppppppppppppppppppI--8pppppppppppppppppppppppppppp8--Ippppppppppppppppppppppppppppppppppppppppppppj1--HppppppppppppppppppppppppppH--1jpppppppppppppppppppppppppppppppppppppppppppppV---OppppppppppppppppppppppppO---VpppppppppppppppppppppppppppppppppppppppppppppppI---OppppppppppppppppppppppO---IpppppppppppppppppppppppppppppppppppppppppppppppppB---HppppppppppppppppppppH---BpppppppppppppppppppppppppppppppppppppppppppppppppppB---8[pppppppppppppppp[8---BpppppppppppppppppppppppppppppppppppppppppppppppppppppI----@[pppppppppppp[@----IpppppppppppppppppppppppppppppppppppppppppppppppppppppppV1----4HWckppkcWH4----1VpppppppppppppppppppppppppppppppppppppppppppppppppppppppppjI------------------IjppppppppppppppppppppppppppppppppppppppppppppppppppppppppppppgL4------------4Lgppppppppppppppppppppppppppppppppppppppppppppppppppppppppppppppppp`OB81--18BO`pppppppppppppppppppppppppppppppppppppppppppppppppppppppppppppppppppppppppppppppppppppppppppppppppppppppppppppppppppppppppppppppppppppppppppppppppppppppppppppppppppppppppppppppppppppppppppppppppppppppppppppppppppppppppppppppppppppppppppppppppppppppppppppppppppppppppppppppppppppppppppppppppppppppppppppppppppppppppppppppppppppppppppppppppppppppppppppppppppppppppppppppppppppppppppppppppppppppppppppppppppppppppppppppppppppppppppppppppppppppppppppppppppppppppppppppppppppppppppppppppppppppppppppppppppppppppppppppppppppppppppppppppppppppppppppppppppppppppppppppppppppppppppppppppppppppppppppppppppppppppppppppppppppppppppppppppppppppppppppppppppppppppppppppppppppppppppppppppppppppppppppppppppppppppppppppppppppppppppppppppppppppppppppppppppppppppppppppppppppppppppppppppppppppppppppppppppppppppppppppppppppppppppppppppppppppppppppppppppppppppppppppppppppppppppppppppppppppppppppppppppppppppppppppppppppppppppppppppppppppppppppppppppppppppppppppppppppppppppppppppppppppppppppppppppppppppppppppppppppppppppppppppppppppppppppppppppppppppppppppppppppppppppppppppppppppppppppppppppppppppppppppppppppppppppppppppppppppppppppppppppppppppppppppppppppppppppppppppppppppppppppppppppppppppppppppppppppppppppppppppppppppppppppppppppppppppppppppppppppppppppppppppppppppppppppppppppppppppppppppppppppppppppppppppppppppppppppppppppppppppppppppppppppppppppppppppppppppppppppppppppppppppppppppppppppppppppppppppppppppppppppppppppppppppppppppppppppppppppppppppppppppppppppppppppppppppppppppppppppppppppppppppppppppppppppppppppppppppppppppppppppppppppppppppppppppppppppppppppppppppppppppppppppppppppppppppppppppppppppppppppppppppppppppppppppppppppppppppp