P5 60 60 127
pppppppppppppppppppppppppppppppppppppppppppppppppppppppppppppppppppppppppppppppppppppppppppppppppppppppppppppppppppppppppppppppppppppppppppppppppppppppppppppppppppppppppppppppppppppppppppppppppppppppppppppppppppppppppppppppppppppppppppppppppppppppppppppppppppppppppppppppppppppppppppppppppppppppppppppppppppppppppppppppppppppppppppppppppppppppppppppppppppppppppppppppppppppppppppppppppppppppppppppppppppppppppppppppppppppppppppppppppppppppppppppppppppppppppppppppppppppppppppppppppppppppppppppppppppppppppppppppppppppppppppppppppppppppppppppppppppppppppppppppppppppppppppppppppppppppppppppppppppppppppppppppppppppppppppppppppppppppppppppppppppppppppppppppppppppppppppppppppppppppppppppppppppppppppppppppppppppppppppppppppppppppppppppppppppppppppppppppppppppppppppppppppppppppppppppppppppppppppppppppppppppppppppppppppppppppppppppppppppppppppppppppppppppppppppppppppppppppppppppppppppppppppppppppppppppppppppppppppppppppppppppppppppppppppppppppppppppppppppppppppppppppppppppppppppppppppppppppppppppppppppppppppppppppppppppppppppppppppppppppppppppppppppppppppppppppppppppppppppppppppppppppppppppppppppppppppppppppppppppppppppppppppppppppppppppppppppppppppppppppppppppppppppppppppppppppppppppppppppppppppppppppppppppppppppppppppppppppppnknpppppppppppppppppppppppppppppppppppppppppppppppppppppppZG<<<GZpppppppppppppppppppppppppppppppppppppppppppppppppppjH<<<<<<<HjppppppppppppppppppppppppppppppppppppppppppppppppoF<<<<<<<<<FopppppppppppppppppppppppppppppppppppppppppppppppS<<<<<<<<<<<SpppppppppppppppppppppppppppppppppppppppppmWJFJV=<<<<<<<<<<<=npppppppppppppppppppppppppppppppppppppppV64444448<<<<<<<<<<<appppppppppppppppppppppppppppppppppppppP4444444447<<<<<<<<<<[ppppppppppppppppppppppppppppppppppppp[444444444449<<<<<<<<<]ppppppppppppppppppppppppppppppppppppp?444444444445<<<<<<<<<fppppppppppppppppppppppppppppppppppppd4444444444444:<<<<<<<EpppppppppppppppppppppppppppppppppppppZ44444444444449<<<<<<<^pppppppppppppppppppppppppppppppppppppX44444444444449<<<<<<Tpppppppppppppppppppppppppppppppppppppp_4444444444444:<<<<>Ypppppppppppppppppppppppppppppppppppppppn5444444444445YOKO[mpppppppppppppppppppppppppppppppppppppppppO44444444444Opppppppppppppppppppppppppppppppppppppppppppppppo@444444444@oppppppppppppppppppppppppppppppppppppppppppppppppiB4444444BipppppppppppppppppppppppppppppppppppppppppppppppppppW@444@Wpppppppppppppppppppppppppppppppppppppppppppppppppppppppnjnppppppppppppppppppppppppppppppppppppppppppppppppppppppppppppppppppppppppppppppppppppppppppppppppppppppppppppppppppppppppppppppppppppppppppppppppppppppppppppppppppppppppppppppppppppppppppppppppppppppppppppppppppppppppppppppppppppppppppppppppppppppppppppppppppppppppppppppppppppppppppppppppppppppppppppppppppppppppppppppppppppppppppppppppppppppppppppppppppppppppppppppppppppppppppppppppppppppppppppppppppppppppppppppppppppppppppppppppppppppppppppppppppppppppppppppppppppppppppppppppppppppppppppppppppppppppppppppppppppppppppppppppppppppppppppppppppppppppppppppppppppppppppppppppppppppppppppppppppppppppppppppppppppppppppppppppppppppppppppppppppppppppppppppppppppppppppppppppppppppppppppppppppppppppppppppppppppppppppppppppppppppppppppppppppppppppppppppppppppppppppppppppppppppppppppppppppppppppppppppppppppppppppppppppppppppppppppppppppppppppppppppppppppppppppppppppppppppppppppppppppppppppppppppppppppppppppppppppppppppppppppppppppppppppppppppppppppppppppppppppppppppppppppppppppppppppppppppppppppppppppppppppppppppppppppppppppppppppppppppppppppppppppppppppppppppppppppppppppppppppppppppppppppppppppppppppppppppppppppppppppppppppppppppppppppppppppppppppppppppppppppppppppppppppppppppppppppppppppppppppppppppppppppppppppppppppppppppppp