P5 70 70 127
pppppppppppppppppppppppppppppppppppppppppppppppppppppppppppppppppppppppppppppppppppppppppppppppppppppppppppppppppppppppppppppppppppppppppppppppppppppppppppppppppppppppppppppppppppppppppppppppppppppppppppppppppppppppppppppppppppppppppppppppppppppppppppppppppppppppppppppppppppppppppppppppppppppppppppppppppppppppppppppppppppppppppppppppppppppppppppppppppppppppppppppppppppppppppppppppppppppppppppppppppppppppppppppppppppppppppppppppppppppppppppppppppppppppppppppppppppppppppppppppppppppppppppppppppppppppppppppppppppppppppppppppppppppppppppppppppppppppppppppppppppppppppppppppppppppppppppppppppppppppppppppppppppppppppppppppppppppppppppppppppppppppppppppppppppppppppppppppppppppppppppppppppppppppppppppppppppppppppppppppppppppppppppppppppppppppppppppppppppppppppppppppppppppppppppppppppppppppppppppppppppppppppppppppppppppppppppppppppppppppppppppppppppppppppppppppppppppppppppppppppppppppppppppppppppppppppppppppppppppppppppppppppppppppppppppppppppppppppppppppppppppppppppppppppppppppppppppppppppppppppppppppppppppppppppppppppppppppppppppppppppppppppppppppppppppppppppppppppppppppppppppppppppppppppppppppppppppppppppppppppppppppppppppppppppppppppppppppppppppppppppppppppppppppppppppppppppppppppppppppppppppppppppppppppppppppppppppppppppppppppppppppppppppppppppppppppppppppppppppppppppppppppppppppppppppppppppppppppppppppppppppppppppppppppppppppppppppppppppppppppppppppppppppppppppppppppppppppppppppppppppppppppppppppppppppppppppppp[I;2--2;I[ppppppppppppppppppppppppppppppppppppppppppppppppppppppppplM2----------2MlpppppppppppppppppppppppppppppppppppppppppppppppppppppV2--;P_jooj_P;--2VpppppppppppppppppppppppppppppppppppppppppppppppppppI--@_pppppppppp_@--IpppppppppppppppppppppppppppppppppppppppppppppppppD--UppppppppppppppU--DpppppppppppppppppppppppppppppppppppppppppppppppI-1_pppppppppppppppp_1-IpppppppppppppppppppppppppppppppppppppppppppppV--_pppppppppppppppppp_--Vpppppppppppppppppppppppppppppppppppppppppppl2-UppppppppppppppppppppU-2lppppppppppppppppppppppppppppppppppppppppppM-@pppppppppppppppppppppp@-Mpppppppppppppppppppppppppppppppppppppppppp2-_pppppppppppppppppppppp_-2ppppppppppppppppppppppppppppppppppppppppp[-;pppppppppppppppppppppppp;-[ppppppppppppppppppppppppppppppppppppppppI-PppppppppppppppppppppppppP-Ipppppppppppppppppppppppppppppppppppppppp;-_pppppppppppppppppppppppp_-;pppppppppppppppppppppppppppppppppppppppp2-jppppppppppppppppppppppppj-2pppppppppppppppppppppppppppppppppppppppp--oppppppppppppppppppppppppo--pppppppppppppppppppppppppppppppppppppppp--oppppppppppppppppppppppppo--pppppppppppppppppppppppppppppppppppppppp2-jppppppppppppppppppppppppj-2pppppppppppppppppppppppppppppppppppppppp;-_pppppppppppppppppppppppp_-;ppppppppppppppppppppppppppppppppppppppppI-PppppppppppppppppppppppppP-Ipppppppppppppppppppppppppppppppppppppppp[-;pppppppppppppppppppppppp;-[ppppppppppppppppppppppppppppppppppppppppp2-_pppppppppppppppppppppp_-2ppppppppppppppppppppppppppppppppppppppppppM-@pppppppppppppppppppppp@-Mppppppppppppppppppppppppppppppppppppppppppl2-UppppppppppppppppppppU-2lpppppppppppppppppppppppppppppppppppppppppppV--_pppppppppppppppppp_--VpppppppppppppppppppppppppppppppppppppppppppppI-1_pppppppppppppppp_1-IpppppppppppppppppppppppppppppppppppppppppppppppD--UppppppppppppppU--DpppppppppppppppppppppppppppppppppppppppppppppppppI--@_pppppppppp_@--IpppppppppppppppppppppppppppppppppppppppppppppppppppV2--;P_jooj_P;--2VppppppppppppppppppppppppppppppppppppppppppppppppppppplM2----------2Mlppppppppppppppppppppppppppppppppppppppppppppppppppppppppp[I;2--2;I[pppppppppppppppppppppppppppppppppppppppppppppppppppppppppppppppppppppppppppppppppppppppppppppppppppppppppppppppppppppppppppppppppppppppppppppppppppppppppppppppppppppppppppppppppppppppppppppppppppppppppppppppppppppppppppppppppppppppppppppppppppppppppppppppppppppppppppppppppppppppppppppppppppppppppppppppppppppppppppppppppppppppppppppppppppppppppppppppppppppppppppppppppppppppppppppppppppppppppppppppppppppppppppppppppppppppppppppppppppppppppppppppppppppppppppppppppppppppppppppppppppppppppppppppppppppppppppppppppppppppppppppppppppppppppppppppppppppppppppppppppppppppppppppppppppppppppppppppppppppppppppppppppppppppppppppppppppppppppppppppppppppppppppppppppppppppppppppppppppppppppppppppppppppppppppppppppppppppppppppppppppppppppppppppppppppppppppppppppppppppppppppppppppppppppppppppppppppppppppppppppppppppppppppppppppppppppppppppppppppppppppppppppppppppppppppppppppppppppppppppppppppppppppppppppppppppppppppppppppppppppppppppppppppppppppppppppppppppppppppppppppppppppppppppppppppppppppppppppppppppppppppppppppppppppppppppppppppppppppppppppppppppppppppppppppppppppppppppppppppppppppppppppppppppppppppppppppppppppppppppppppppppppppppppppppppppppppppppppppppppppppppppppppppppppppppppppppppppppppppppppppppppppppppppppppppppppppppppppppppppppppppppppppppppppppppppppppppppppppppppppppppppppppppppppppppppppppppppppppppppppppppppppppppppppppppppppppppppppppppppppppppppppppppppppppppppppppppppppppppppppppppppppppppppppppppppppppppp