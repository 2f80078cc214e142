P5 110 50 127
ppppppppppppppppppppppppppppppppppppppppppppppppppppppppppppppppppppppppppppppppppppppppppppppppppppppppppppppppppppppppppppppppppppppppppppppppppppppppppppppppppppppppppppppppppppppppppppppppppppppppppppppppppppppppppppppppppppppppppppppppppppppppppppppppppppppppppppppppppppppppppppppppppppppppppppppppppppppppppppppppppppppppppppppppppppppppppppppppppppppppppppppppppppppppppppppppppppppppppppppppppppppppppppppppppppppppppppppppppppppppppppppppppppppppppppppppppppppppppppppppppppppppppppppppppppppppppppppppppppppppppppppppppppppppppppppppppppppppppppppppppppppppppppppppppppppppppppppppppppppppppppppppppppppppppppppppppppppppppppppppppppppppppppppppppppppppppppppppppppppppppppppppppppppppppppppppppppppppppppppppppppppppppppppppppppppppppppppppppppppppppppppppppppppppppppppppppppppppppppppppppppppppppppppppppppppppppppppppppppppppppppppppppppppppppppppppppppppppppppppppppppppppppppppppppppppppppppppppppppppppppppppppppppppppppppppppppppppppppppppppppppppppppppppppppppppppppppppppppppppppppppppppppppppppppppppppppppppppppppppppppppppppppppppppppppppppppppppppppppppppppppppppppppppppppppppppppppppppppppppppppppppppppppppppppppppppppppppppppppppppppppppppppppppppppppppppppppppppppppppppppppppppppppppppppppppppppppppppppppppppppppppppppppppppppppppppppppppppppppppppppppppppppppppppppppppppppppppppppppppppppppppppppppppppppppppppppppppppppppppppppppppppppppppppppppppppppppppppppppppppppppppppppppppppppppppppppppppppppppppppppppppppppppppppppppppppppppppppppppppppppppppppppppppppppppppppppppppppppppppppppppppppppppppppppppppppppppppppppppppppppppppppppppppppppppppppppppppppppppppppppppppppppppppppppppppppppppppppppppppppppppppppppppppppppppppppppppppppppppYF9339FYppYF9339FYppYF9339FYppYF9339FYppYF9339FYppYF9339FYppppppppppppppppppppppppppppppppppppppppppppppppppY922222222662222222266222222226622222222662222222266222222229YpppppppppppppppppppppppppppppppppppppppppppppppL22222222222222222222222222222222222222222222222222222222222222LpppppppppppppppppppppppppppppppppppppppppppppL2222222222222222222222222222222222222222222222222222222222222222LpppppppppppppppppppppppppppppppppppppppppppY222222222222222222222222222222222222222222222222222222222222222222Ypppppppppppppppppppppppppppppppppppppppppp92222222222222222222222222222222222222222222222222222222222222222229pppppppppppppppppppppppppppppppppppppppppY22222222222222222222222222222222222222222222222222222222222222222222YppppppppppppppppppppppppppppppppppppppppF22222222222222222222222222222222222222222222222222222222222222222222Fpppppppppppppppppppppppppppppppppppppppp9222222222222222222222222222222222222222222222222222222222222222222229pppppppppppppppppppppppppppppppppppppppp3222222222222222222222222222222222222222222222222222222222222222222223pppppppppppppppppppppppppppppppppppppppp3222222222222222222222222222222222222222222222222222222222222222222223pppppppppppppppppppppppppppppppppppppppp9222222222222222222222222222222222222222222222222222222222222222222229ppppppppppppppppppppppppppppppppppppppppF22222222222222222222222222222222222222222222222222222222222222222222FppppppppppppppppppppppppppppppppppppppppY22222222222222222222222222222222222222222222222222222222222222222222Yppppppppppppppppppppppppppppppppppppppppp92222222222222222222222222222222222222222222222222222222222222222229ppppppppppppppppppppppppppppppppppppppppppY222222222222222222222222222222222222222222222222222222222222222222YpppppppppppppppppppppppppppppppppppppppppppL2222222222222222222222222222222222222222222222222222222222222222LpppppppppppppppppppppppppppppppppppppppppppppL22222222222222222222222222222222222222222222222222222222222222LpppppppppppppppppppppppppppppppppppppppppppppppY922222222662222222266222222226622222222662222222266222222229YppppppppppppppppppppppppppppppppppppppppppppppppppYF9339FYppYF9339FYppYF9339FYppYF9339FYppYF9339FYppYF9339FYpppppppppppppppppppppppppppppppppppppppppppppppppppppppppppppppppppppppppppppppppppppppppppppppppppppppppppppppppppppppppppppppppppppppppppppppppppppppppppppppppppppppppppppppppppppppppppppppppppppppppppppppppppppppppppppppppppppppppppppppppppppppppppppppppppppppppppppppppppppppppppppppppppppppppppppppppppppppppppppppppppppppppppppppppppppppppppppppppppppppppppppppppppppppppppppppppppppppppppppppppppppppppppppppppppppppppppppppppppppppppppppppppppppppppppppppppppppppppppppppppppppppppppppppppppppppppppppppppppppppppppppppppppppppppppppppppppppppppppppppppppppppppppppppppppppppppppppppppppppppppppppppppppppppppppppppppppppppppppppppppppppppppppppppppppppppppppppppppppppppppppppppppppppppppppppppppppppppppppppppppppppppppppppppppppppppppppppppppppppppppppppppppppppppppppppppppppppppppppppppppppppppppppppppppppppppppppppppppppppppppppppppppppppppppppppppppppppppppppppppppppppppppppppppppppppppppppppppppppppppppppppppppppppppppppppppppppppppppppppppppppppppppppppppppppppppppppppppppppppppppppppppppppppppppppppppppppppppppppppppppppppppppppppppppppppppppppppppppppppppppppppppppppppppppppppppppppppppppppppppppppppppppppppppppppppppppppppppppppppppppppppppppppppppppppppppppppppppppppppppppppppppppppppppppppppppppppppppppppppppppppppppppppppppppppppppppppppppppppppppppppppppppppppppppppppppppppppppppppppppppppppppppppppppppppppppppppppppppppppppppppppppppppppppppppppppppppppppppppppppppppppppppppppppppppppppppppppppppppppppppppppppppppppppppppppppppppppppppppppppppppppppppppppppppppppppppppppppppppppppppppppppppppppppppppppppppppppppppppppppppppppppppppppppppppppppppppppppppppppppppppppppppppppppppppppppppppppppppppppppppppppppppppppppppppppppppppppppppppp