P5 90 70 127
ppppppppppppppppppppppppppppppppppppppppppppppppppppppppppppppppppppppppppppppppppppppppppppppppppppppppppppppppppppppppppppppppppppppppppppppppppppppppppppppppppppppppppppppppppppppppppppppppppppppppppppppppppppppppppppppppppppppppppppppppppppppppppppppppppppppppppppppppppppppppppppppppppppppppppppppppppppppppppppppppppppppppppppppppppppppppppppppppppppppppppppppppppppppppppppppppppppppppppppppppppppppppppppppppppppppppppppppppppppppppppppppppppppppppppppppppppppppppppppppppppppppppppppppppppppppppppppppppppppppppppppppppppppppppppppppppppppppppppppppppppppppppppppppppppppppppppppppppppppppppppppppppppppppppppppppppppppppppppppppppppppppppppppppppppppppppppppppppppppppppppppppppppppppppppppppppppppppppppppppppppppppppppppppppppppppppppppppppppppppppppppppppppppppppppppppppppppppppppppppppppppppppppppppppppppppppppppppppppppppppppppppppppppppppppppppppppppppppppppppppppppppppppppppppppppppppppppppppppppppppppppppppppppppppppppppppppppppppppppppppppppppppppppppppppppppppppppppppppppppppppppppppppppppppppppppppppppppppppppppppppppppppppppppppppppppppppppppppppppppppppppppppppppppppppppppppppppppppppppppppppppppppppppppppppppppppppppppppppppppppppppppppppppppppppppppppppppppppppppppppppppppppppppppppppppppppppppppppppppppppppppppppppppppppppppppppppppppppppppppppppppppppppppppppppppppppppppppppppppppppppppppppppppppppppppppppppppppppppppppppppppppppppppppppppppppppppppppppppppppppppppppppppppppppppppppppppppppppppppppppppppppppppppppppppppppppppppppppppppppppppppppppppppppppppppppppppppppppppppppppppppppppppppppppppppppppppppppppppppppppppppppppppppppppppppppppppppppppppppppppppppppppppppppppppppppppppppppppppppppppppppppppppppppppppppppppppppppppppppppppppppppppppppppppppppppppppppppppppppppppppppppppppppppppppppppppppppppppppppppppppppppppppppppppppppppppppppppppppppppppppppppppppppppppppppppppppppp[I;2--2;I[pppppppppppp[I;2--2;I[ppppppppppppppppppppppppppppppppppppppppppppppppppppppplM2----------2MlpppppplM2----------2MlpppppppppppppppppppppppppppppppppppppppppppppppppppV2--;P_jooj_P;--2VppppV2--;P_jooj_P;--2VpppppppppppppppppppppppppppppppppppppppppppppppppI--@_pppppppppp_@--IppI--@_pppppppppp_@--IpppppppppppppppppppppppppppppppppppppppppppppppD--UppppppppppppppU--DD--UppppppppppppppU--DpppppppppppppppppppppppppppppppppppppppppppppI-1_pppppppppppppppp_1--1_pppppppppppppppp_1-IpppppppppppppppppppppppppppppppppppppppppppV--_ppppppppppppppppppV--Vpppppppppppppppppp_--Vpppppppppppppppppppppppppppppppppppppppppl2-Uppppppppppppppppppl2--2lppppppppppppppppppU-2lppppppppppppppppppppppppppppppppppppppppM-@pppppppppppppppppppM-@@-Mppppppppppppppppppp@-Mpppppppppppppppppppppppppppppppppppppppp2-_ppppppppppppppppppp2-__-2ppppppppppppppppppp_-2ppppppppppppppppppppppppppppppppppppppp[-;ppppppppppppppppppp[-;pp;-[ppppppppppppppppppp;-[ppppppppppppppppppppppppppppppppppppppI-PpppppppppppppppppppI-PppP-IpppppppppppppppppppP-Ipppppppppppppppppppppppppppppppppppppp;-_ppppppppppppppppppp;-_pp_-;ppppppppppppppppppp_-;pppppppppppppppppppppppppppppppppppppp2-jppppppppppppppppppp2-jppj-2pppppppppppppppppppj-2pppppppppppppppppppppppppppppppppppppp--oppppppppppppppppppp--oppo--pppppppppppppppppppo--pppppppppppppppppppppppppppppppppppppp--oppppppppppppppppppp--oppo--pppppppppppppppppppo--pppppppppppppppppppppppppppppppppppppp2-jppppppppppppppppppp2-jppj-2pppppppppppppppppppj-2pppppppppppppppppppppppppppppppppppppp;-_ppppppppppppppppppp;-_pp_-;ppppppppppppppppppp_-;ppppppppppppppppppppppppppppppppppppppI-PpppppppppppppppppppI-PppP-IpppppppppppppppppppP-Ipppppppppppppppppppppppppppppppppppppp[-;ppppppppppppppppppp[-;pp;-[ppppppppppppppppppp;-[ppppppppppppppppppppppppppppppppppppppp2-_ppppppppppppppppppp2-__-2ppppppppppppppppppp_-2ppppppppppppppppppppppppppppppppppppppppM-@pppppppppppppppppppM-@@-Mppppppppppppppppppp@-Mppppppppppppppppppppppppppppppppppppppppl2-Uppppppppppppppppppl2--2lppppppppppppppppppU-2lpppppppppppppppppppppppppppppppppppppppppV--_ppppppppppppppppppV--Vpppppppppppppppppp_--VpppppppppppppppppppppppppppppppppppppppppppI-1_pppppppppppppppp_1--1_pppppppppppppppp_1-IpppppppppppppppppppppppppppppppppppppppppppppD--UppppppppppppppU--DD--UppppppppppppppU--DpppppppppppppppppppppppppppppppppppppppppppppppI--@_pppppppppp_@--IppI--@_pppppppppp_@--IpppppppppppppppppppppppppppppppppppppppppppppppppV2--;P_jooj_P;--2VppppV2--;P_jooj_P;--2VppppppppppppppppppppppppppppppppppppppppppppppppppplM2----------2MlpppppplM2----------2Mlppppppppppppppppppppppppppppppppppppppppppppppppppppppp[I;2--2;I[pppppppppppp[I;2--2;I[ppppppppppppppppppppppppppppppppppppppppppppppppppppppppppppppppppppppppppppppppppppppppppppppppppppppppppppppppppppppppppppppppppppppppppppppppppppppppppppppppppppppppppppppppppppppppppppppppppppppppppppppppppppppppppppppppppppppppppppppppppppppppppppppppppppppppppppppppppppppppppppppppppppppppppppppppppppppppppppppppppppppppppppppppppppppppppppppppppppppppppppppppppppppppppppppppppppppppppppppppppppppppppppppppppppppppppppppppppppppppppppppppppppppppppppppppppppppppppppppppppppppppppppppppppppppppppppppppppppppppppppppppppppppppppppppppppppppppppppppppppppppppppppppppppppppppppppppppppppppppppppppppppppppppppppppppppppppppppppppppppppppppppppppppppppppppppppppppppppppppppppppppppppppppppppppppppppppppppppppppppppppppppppppppppppppppppppppppppppppppppppppppppppppppppppppppppppppppppppppppppppppppppppppppppppppppppppppppppppppppppppppppppppppppppppppppppppppppppppppppppppppppppppppppppppppppppppppppppppppppppppppppppppppppppppppppppppppppppppppppppppppppppppppppppppppppppppppppppppppppppppppppppppppppppppppppppppppppppppppppppppppppppppppppppppppppppppppppppppppppppppppppppppppppppppppppppppppppppppppppppppppppppppppppppppppppppppppppppppppppppppppppppppppppppppppppppppppppppppppppppppppppppppppppppppppppppppppppppppppppppppppppppppppppppppppppppppppppppppppppppppppppppppppppppppppppppppppppppppppppppppppppppppppppppppppppppppppppppppppppppppppppppppppppppppppppppppppppppppppppppppppppppppppppppppppppppppppppppppppppppppppppppppppppppppppppppppppppppppppppppppppppppppppppppppppppppppppppppppppppppppppppppppppppppppppppppppppppppppppppppppppppppppppppppppppppppppppppppppppppppppppppppppppppppppppppppppppppppppppppppppppppppppppppppppppppppppppppppppppppppppppppppppppppppppppppppppppppppppppppppppppppppppppppppppppppppppppppppppppppppppppppppppppppppppppppppppppppppppppppppppppppppppppppppppppppppppp