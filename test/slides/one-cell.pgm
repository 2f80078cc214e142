P5 40 40 127
iiiiiiiiiiiiiiiiiiiiiiiiiiiiiiiiiiiiiiiiiiiiiiiiiiiiiiiiiiiiiiiiiiiiiiiiiiiiiiiiiiiiiiiiiiiiiiiiiiiiiiiiiiiiiiiiiiiiiiiiiiiiiiiiiiiiiiiiiiiiiiiiiiiiiiiiiiiiiiiiiiiiiiiiiiiiiiiiiiiiiiiiiiiiiiiiiiiiiiiiiiiiiiiiiiiiiiiiiiiiiiiiiiiiiiiiiiiiiiiiiiiiiiiiiiiiiiiiiiiiiiiiiiiiiiiiiiiiiiiiiiiiiiiiiiiiiiiiiiiiiiiiiiiiiiiiiiiiiiiiiiiiiiiiiiiiiiiiiiiiiiiiiiiiiiiiiiiiiiiiiiiiiiiiiiiiiiiiiiiiiiiiiiiiiiiiiiiiiiiiiiiiiiiiiiiiiiiiiiiiiiiiiiiiiiiiiiiiiiiiiiiiiiiiiiiiiiiiiiiiiiiiiiiiiiiiiiiiiiiiiiiiiiiiiiiiiiii\H:33:H\iiiiiiiiiiiiiiiiiiiiiiiiiiiiiiiH22222222HiiiiiiiiiiiiiiiiiiiiiiiiiiiiiA2222222222AiiiiiiiiiiiiiiiiiiiiiiiiiiiH222222222222Hiiiiiiiiiiiiiiiiiiiiiiiii\22222222222222\iiiiiiiiiiiiiiiiiiiiiiiiH22222222222222Hiiiiiiiiiiiiiiiiiiiiiiii:22222222222222:iiiiiiiiiiiiiiiiiiiiiiii3222222222222223iiiiiiiiiiiiiiiiiiiiiiii3222222222222223iiiiiiiiiiiiiiiiiiiiiiii:22222222222222:iiiiiiiiiiiiiiiiiiiiiiiiH22222222222222Hiiiiiiiiiiiiiiiiiiiiiiii\22222222222222\iiiiiiiiiiiiiiiiiiiiiiiiiH222222222222HiiiiiiiiiiiiiiiiiiiiiiiiiiiA2222222222AiiiiiiiiiiiiiiiiiiiiiiiiiiiiiH22222222Hiiiiiiiiiiiiiiiiiiiiiiiiiiiiiii\H:33:H\iiiiiiiiiiiiiiiiiiiiiiiiiiiiiiiiiiiiiiiiiiiiiiiiiiiiiiiiiiiiiiiiiiiiiiiiiiiiiiiiiiiiiiiiiiiiiiiiiiiiiiiiiiiiiiiiiiiiiiiiiiiiiiiiiiiiiiiiiiiiiiiiiiiiiiiiiiiiiiiiiiiiiiiiiiiiiiiiiiiiiiiiiiiiiiiiiiiiiiiiiiiiiiiiiiiiiiiiiiiiiiiiiiiiiiiiiiiiiiiiiiiiiiiiiiiiiiiiiiiiiiiiiiiiiiiiiiiiiiiiiiiiiiiiiiiiiiiiiiiiiiiiiiiiiiiiiiiiiiiiiiiiiiiiiiiiiiiiiiiiiiiiiiiiiiiiiiiiiiiiiiiiiiiiiiiiiiiiiiiiiiiiiiiiiiiiiiiiiiiiiiiiiiiiiiiiiiiiiiiiiiiiiiiiiiiiiiiiiiiiiiiiiiiiiiiiiiiiiiiiiiiiiiiiiiiiiiiiiiiiiiiiiiiiiiiiiiii