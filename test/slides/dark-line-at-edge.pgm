P5 160 160 127
O..OppppppppppppppppppppppppppppppppppppppppO..OppppppppppppppppppppppppppppppppppppppppO..OppppppppppppppppppppppppppppppppppppppppO..OppppppppppppppppppppppppO..OppppppppppppppppppppppppppppppppppppppppO..OppppppppppppppppppppppppppppppppppppppppO..OppppppppppppppppppppppppppppppppppppppppO..OppppppppppppppppppppppppO..OppppppppppppppppppppppppppppppppppppppppO..OppppppppppppppppppppppppppppppppppppppppO..OppppppppppppppppppppppppppppppppppppppppO..OppppppppppppppppppppppppO..OppppppppppppppppppppppppppppppppppppppppO..OppppppppppppppppppppppppppppppppppppppppO..OppppppppppppppppppppppppppppppppppppppppO..OppppppppppppppppppppppppO..OppppppppppppppppppppppppppppppppppppppppO..OppppppppppppppppppppppppppppppppppppppppO..OppppppppppppppppppppppppppppppppppppppppO..OppppppppppppppppppppppppO..OppppppppppppppppppppppppppppppppppppppppO..OppppppppppppppppppppppppppppppppppppppppO..OppppppppppppppppppppppppppppppppppppppppO..OppppppppppppppppppppppppO..OppppppppppppppppppppppppppppppppppppppppO..OppppppppppppppppppppppppppppppppppppppppO..OppppppppppppppppppppppppppppppppppppppppO..OppppppppppppppppppppppppO..OppppppppppppppppppppppppppppppppppppppppO..OppppppppppppppppppppppppppppppppppppppppO..OppppppppppppppppppppppppppppppppppppppppO..OppppppppppppppppppppppppO..OppppppppppppppppppppppppppppppppppppppppO..OppppppppppppppppppppppppppppppppppppppppO..OppppppppppppppppppppppppppppppppppppppppO..Opppppppppppppppppppppppp>..>OOOOOOOOOOOOOOOOOOOOOOOOOOOOOOOOOOOOOOOO>..>OOOOOOOOOOOOOOOOOOOOOOOOOOOOOOOOOOOOOOOO>..>OOOOOOOOOOOOOOOOOOOOOOOOOOOOOOOOOOOOOOOO>..>OOOOOOOOOOOOOOOOOOOOOOOO................................................................................................................................................................................................................................................................................................................................>..>OOOOOOOOOOOOOOOOOOOOOOOOOOOOOOOOOOOOOOOO>..>OOOOOOOOOOOOOOOOOOOOOOOOOOOOOOOOOOOOOOOO>..>OOOOOOOOOOOOOOOOOOOOOOOOOOOOOOOOOOOOOOOO>..>OOOOOOOOOOOOOOOOOOOOOOOOO..OppppppppppppppppppppppppppppppppppppppppO..OppppppppppppppppppppppppppppppppppppppppO..OppppppppppppppppppppppppppppppppppppppppO..OppppppppppppppppppppppppO..OppppppppppppppppppppppppppppppppppppppppO..OppppppppppppppppppppppppppppppppppppppppO..OppppppppppppppppppppppppppppppppppppppppO..OppppppppppppppppppppppppO..OppppppppppppppppppppppppppppppppppppppppO..OppppppppppppppppppppppppppppppppppppppppO..OppppppppppppppppppppppppppppppppppppppppO..OppppppppppppppppppppppppO..OppppppppppppppppppppppppppppppppppppppppO..OppppppppppppppppppppppppppppppppppppppppO..OppppppppppppppppppppppppppppppppppppppppO..OppppppppppppppppppppppppO..OppppppppppppppppppppppppppppppppppppppppO..OppppppppppppppppppppppppppppppppppppppppO..OppppppppppppppppppppppppppppppppppppppppO..OppppppppppppppppppppppppO..OppppppppppppppppppppppppppppppppppppppppO..OppppppppppppppppppppppppppppppppppppppppO..OppppppppppppppppppppppppppppppppppppppppO..OppppppppppppppppppppppppO..OppppppppppppppppppppppppppppppppppppppppO..OppppppppppppppppppppppppppppppppppppppppO..OppppppppppppppppppppppppppppppppppppppppO..OppppppppppppppppppppppppO..OppppppppppppppppppppppppppppppppppppppppO..OppppppppppppppppppppppppppppppppppppppppO..OppppppppppppppppppppppppppppppppppppppppO..OppppppppppppppppppppppppO..OppppppppppppppppppppppppppppppppppppppppO..OppppppppppppppppppppppppppppppppppppppppO..OppppppppppppppppppppppppppppppppppppppppO..OppppppppppppppppppppppppO..OppppppppppppppppppppppppppppppppppppppppO..OppppppppppppppppppppppppppppppppppppppppO..OppppppppppppppppppppppppppppppppppppppppO..OppppppppppppppppppppppppO..OppppppppppppppppppppppppppppppppppppppppO..OppppppppppppppppppppppppppppppppppppppppO..OppppppppppppppppppppppppppppppppppppppppO..OppppppppppppppppppppppppO..OppppppppppppppppppppppppppppppppppppppppO..OppppppppppppppppppppppppppppppppppppppppO..OppppppppppppppppppppppppppppppppppppppppO..OppppppppppppppppppppppppO..OppppppppppppppppppppppppppppppppppppppppO..OppppppppppppppppppppppppppppppppppppppppO..OppppppppppppppppppppppppppppppppppppppppO..OppppppppppppppppppppppppO..OppppppppppppppppppppppppppppppppppppppppO..OppppppppppppppppppppppppppppppppppppppppO..OppppppppppppppppppppppppppppppppppppppppO..OppppppppppppppppppppppppO..OppppppppppppppppppppppppppppppppppppppppO..OppppppppppppppppppppppppppppppppppppppppO..OppppppppppppppppppppppppppppppppppppppppO..OppppppppppppppppppppppppO..OppppppppppppppppppppppppppppppppppppppppO..OppppppppppppppppppppppppppppppppppppppppO..OppppppppppppppppppppppppppppppppppppppppO..OppppppppppppppppppppppppO..OppppppppppppppppppppppppppppppppppppppppO..OppppppppppppppppppppppppppppppppppppppppO..OppppppppppppppppppppppppppppppppppppppppO..OppppppppppppppppppppppppO..OppppppppppppppppppppppppppppppppppppppppO..OppppppppppppppppppppppppppppppppppppppppO..OppppppppppppppppppppppppppppppppppppppppO..OppppppppppppppppppppppppO..OppppppppppppppppppppppppppppppppppppppppO..OppppppppppppppppppppppppppppppppppppppppO..OppppppppppppppppppppppppppppppppppppppppO..OppppppppppppppppppppppppO..OppppppppppppppppppppppppppppppppppppppppO..OppppppppppppppppppppppppppppppppppppppppO..OppppppppppppppppppppppppppppppppppppppppO..OppppppppppppppppppppppppO..OppppppppppppppppppppppppppppppppppppppppO..OppppppppppppppppppppppppppppppppppppppppO..OppppppppppppppppppppppppppppppppppppppppO..OppppppppppppppppppppppppO..OppppppppppppppppppppppppppppppppppppppppO..OppppppppppppppppppppppppppppppppppppppppO..OppppppppppppppppppppppppppppppppppppppppO..OppppppppppppppppppppppppO..OppppppppppppppppppppppppppppppppppppppppO..OppppppppppppppppppppppppppppppppppppppppO..OppppppppppppppppppppppppppppppppppppppppO..OppppppppppppppppppppppppO..OppppppppppppppppppppppppppppppppppppppppO..OppppppppppppppppppppppppppppppppppppppppO..OppppppppppppppppppppppppppppppppppppppppO..OppppppppppppppppppppppppO..OppppppppppppppppppppppppppppppppppppppppO..OppppppppppppppppppppppppppppppppppppppppO..OppppppppppppppppppppppppppppppppppppppppO..OppppppppppppppppppppppppO..OppppppppppppppppppppppppppppppppppppppppO..OppppppppppppppppppppppppppppppppppppppppO..OppppppppppppppppppppppppppppppppppppppppO..OppppppppppppppppppppppppO..OppppppppppppppppppppppppppppppppppppppppO..OppppppppppppppppppppppppppppppppppppppppO..OppppppppppppppppppppppppppppppppppppppppO..OppppppppppppppppppppppppO..OppppppppppppppppppppppppppppppppppppppppO..OppppppppppppppppppppppppppppppppppppppppO..OppppppppppppppppppppppppppppppppppppppppO..OppppppppppppppppppppppppO..OppppppppppppppppppppppppppppppppppppppppO..OppppppppppppppppppppppppppppppppppppppppO..OppppppppppppppppppppppppppppppppppppppppO..OppppppppppppppppppppppppO..OppppppppppppppppppppppppppppppppppppppppO..OppppppppppppppppppppppppppppppppppppppppO..OppppppppppppppppppppppppppppppppppppppppO..OppppppppppppppppppppppppO..OppppppppppppppppppppppppppppppppppppppppO..OppppppppppppppppppppppppppppppppppppppppO..OppppppppppppppppppppppppppppppppppppppppO..OppppppppppppppppppppppppO..OppppppppppppppppppppppppppppppppppppppppO..OppppppppppppppppppppppppppppppppppppppppO..OppppppppppppppppppppppppppppppppppppppppO..OppppppppppppppppppppppppO..OppppppppppppppppppppppppppppppppppppppppO..OppppppppppppppppppppppppppppppppppppppppO..OppppppppppppppppppppppppppppppppppppppppO..OppppppppppppppppppppppppO..OppppppppppppppppppppppppppppppppppppppppO..OppppppppppppppppppppppppppppppppppppppppO..OppppppppppppppppppppppppppppppppppppppppO..OppppppppppppppppppppppppO..OppppppppppppppppppppppppppppppppppppppppO..OppppppppppppppppppppppppppppppppppppppppO..OppppppppppppppppppppppppppppppppppppppppO..OppppppppppppppppppppppppO..OppppppppppppppppppppppppppppppppppppppppO..OppppppppppppppppppppppppppppppppppppppppO..OppppppppppppppppppppppppppppppppppppppppO..OppppppppppppppppppppppppO..OppppppppppppppppppppppppppppppppppppppppO..OppppppppppppppppppppppppppppppppppppppppO..OppppppppppppppppppppppppppppppppppppppppO..OppppppppppppppppppppppppO..OppppppppppppppppppppppppppppppppppppppppO..OppppppppppppppppppppppppppppppppppppppppO..OppppppppppppppppppppppppppppppppppppppppO..OppppppppppppppppppppppppO..OppppppppppppppppppppppppppppppppppppppppO..OppppppppppppppppppppppppppppppppppppppppO..OppppppppppppppppppppppppppppppppppppppppO..OppppppppppppppppppppppppO..OppppppppppppppppppppppppppppppppppppppppO..OppppppppppppppppppppppppppppppppppppppppO..OppppppppppppppppppppppppppppppppppppppppO..Opppppppppppppppppppppppp>..>OOOOOOOOOOOOOOOOOOOOOOOOOOOOOOOOOOOOOOOO>..>OOOOOOOOOOOOOOOOOOOOOOOOOOOOOOOOOOOOOOOO>..>OOOOOOOOOOOOOOOOOOOOOOOOOOOOOOOOOOOOOOOO>..>OOOOOOOOOOOOOOOOOOOOOOOO................................................................................................................................................................................................................................................................................................................................>..>OOOOOOOOOOOOOOOOOOOOOOOOOOOOOOOOOOOOOOOO>..>OOOOOOOOOOOOOOOOOOOOOOOOOOOOOOOOOOOOOOOO>..>OOOOOOOOOOOOOOOOOOOOOOOOOOOOOOOOOOOOOOOO>..>OOOOOOOOOOOOOOOOOOOOOOOOO..OppppppppppppppppppppppppppppppppppppppppO..OppppppppppppppppppppppppppppppppppppppppO..OppppppppppppppppppppppppppppppppppppppppO..OppppppppppppppppppppppppO..OppppppppppppppppppppppppppppppppppppppppO..OppppppppppppppppppppppppppppppppppppppppO..OppppppppppppppppppppppppppppppppppppppppO..OppppppppppppppppppppppppO..OppppppppppppppppppppppppppppppppppppppppO..OppppppppppppppppppppppppppppppppppppppppO..OppppppppppppppppppppppppppppppppppppppppO..OppppppppppppppppppppppppO..OppppppppppppppppppppppppppppppppppppppppO..OppppppppppppppppppppppppppppppppppppppppO..OppppppppppppppppppppppppppppppppppppppppO..OppppppppppppppppppppppppO..OppppppppppppppppppppppppppppppppppppppppO..OppppppppppppppppppppppppppppppppppppppppO..OppppppppppppppppppppppppppppppppppppppppO..OppppppppppppppppppppppppO..OppppppppppppppppppppppppppppppppppppppppO..OppppppppppppppppppppppppppppppppppppppppO..OppppppppppppppppppppppppppppppppppppppppO..OppppppppppppppppppppppppO..OppppppppppppppppppppppppppppppppppppppppO..OppppppppppppppppppppppppppppppppppppppppO..OppppppppppppppppppppppppppppppppppppppppO..OppppppppppppppppppppppppO..OppppppppppppppppppppppppppppppppppppppppO..OppppppppppppppppppppppppppppppppppppppppO..OppppppppppppppppppppppppppppppppppppppppO..OppppppppppppppppppppppppO..OppppppppppppppppppppppppppppppppppppppppO..OppppppppppppppppppppppppppppppppppppppppO..OppppppppppppppppppppppppppppppppppppppppO..OppppppppppppppppppppppppO..OppppppppppppppppppppppppppppppppppppppppO..OppppppppppppppppppppppppppppppppppppppppO..OppppppppppppppppppppppppppppppppppppppppO..OppppppppppppppppppppppppO..OppppppppppppppppppppppppppppppppppppppppO..OppppppppppppppppppppppppppppppppppppppppO..OppppppppppppppppppppppppppppppppppppppppO..OppppppppppppppppppppppppO..OppppppppppppppppppppppppppppppppppppppppO..OppppppppppppppppppppppppppppppppppppppppO..OppppppppppppppppppppppppppppppppppppppppO..OppppppppppppppppppppppppO..OppppppppppppppppppppppppppppppppppppppppO..OppppppppppppppppppppppppppppppppppppppppO..OppppppppppppppppppppppppppppppppppppppppO..OppppppppppppppppppppppppO..OppppppppppppppppppppppppppppppppppppppppO..OppppppppppppppppppppppppppppppppppppppppO..OppppppppppppppppppppppppppppppppppppppppO..OppppppppppppppppppppppppO..OppppppppppppppppppppppppppppppppppppppppO..OppppppppppppppppppppppppppppppppppppppppO..OppppppppppppppppppppppppppppppppppppppppO..OppppppppppppppppppppppppO..OppppppppppppppppppppppppppppppppppppppppO..OppppppppppppppppppppppppppppppppppppppppO..OppppppppppppppppppppppppppppppppppppppppO..OppppppppppppppppppppppppO..OppppppppppppppppppppppppppppppppppppppppO..OppppppppppppppppppppppppppppppppppppppppO..OppppppppppppppppppppppppppppppppppppppppO..OppppppppppppppppppppppppO..OppppppppppppppppppppppppppppppppppppppppO..OppppppppppppppppppppppppppppppppppppppppO..OppppppppppppppppppppppppppppppppppppppppO..OppppppppppppppppppppppppO..OppppppppppppppppppppppppppppppppppppppppO..OppppppppppppppppppppppppppppppppppppppppO..OppppppppppppppppppppppppppppppppppppppppO..OppppppppppppppppppppppppO..OppppppppppppppppppppppppppppppppppppppppO..OppppppppppppppppppppppppppppppppppppppppO..OppppppppppppppppppppppppppppppppppppppppO..OppppppppppppppppppppppppO..OppppppppppppppppppppppppppppppppppppppppO..OppppppppppppppppppppppppppppppppppppppppO..OppppppppppppppppppppppppppppppppppppppppO..OppppppppppppppppppppppppO..OppppppppppppppppppppppppppppppppppppppppO..OppppppppppppppppppppppppppppppppppppppppO..OppppppppppppppppppppppppppppppppppppppppO..OppppppppppppppppppppppppO..OppppppppppppppppppppppppppppppppppppppppO..OppppppppppppppppppppppppppppppppppppppppO..OppppppppppppppppppppppppppppppppppppppppO..OppppppppppppppppppppppppO..OppppppppppppppppppppppppppppppppppppppppO..OppppppppppppppppppppppppppppppppppppppppO..OppppppppppppppppppppppppppppppppppppppppO..OppppppppppppppppppppppppO..OppppppppppppppppppppppppppppppppppppppppO..OppppppppppppppppppppppppppppppppppppppppO..OppppppppppppppppppppppppppppppppppppppppO..OppppppppppppppppppppppppO..OppppppppppppppppppppppppppppppppppppppppO..OppppppppppppppppppppppppppppppppppppppppO..OppppppppppppppppppppppppppppppppppppppppO..OppppppppppppppppppppppppO..OppppppppppppppppppppppppppppppppppppppppO..OppppppppppppppppppppppppppppppppppppppppO..OppppppppppppppppppppppppppppppppppppppppO..OppppppppppppppppppppppppO..OppppppppppppppppppppppppppppppppppppppppO..OppppppppppppppppppppppppppppppppppppppppO..OppppppppppppppppppppppppppppppppppppppppO..OppppppppppppppppppppppppO..OppppppppppppppppppppppppppppppppppppppppO..OppppppppppppppppppppppppppppppppppppppppO..OppppppppppppppppppppppppppppppppppppppppO..OppppppppppppppppppppppppO..OppppppppppppppppppppppppppppppppppppppppO..OppppppppppppppppppppppppppppppppppppppppO..OppppppppppppppppppppppppppppppppppppppppO..OppppppppppppppppppppppppO..OppppppppppppppppppppppppppppppppppppppppO..OppppppppppppppppppppppppppppppppppppppppO..OppppppppppppppppppppppppppppppppppppppppO..OppppppppppppppppppppppppO..OppppppppppppppppppppppppppppppppppppppppO..OppppppppppppppppppppppppppppppppppppppppO..OppppppppppppppppppppppppppppppppppppppppO..OppppppppppppppppppppppppO..OppppppppppppppppppppppppppppppppppppppppO..OppppppppppppppppppppppppppppppppppppppppO..OppppppppppppppppppppppppppppppppppppppppO..OppppppppppppppppppppppppO..OppppppppppppppppppppppppppppppppppppppppO..OppppppppppppppppppppppppppppppppppppppppO..OppppppppppppppppppppppppppppppppppppppppO..OppppppppppppppppppppppppO..OppppppppppppppppppppppppppppppppppppppppO..OppppppppppppppppppppppppppppppppppppppppO..OppppppppppppppppppppppppppppppppppppppppO..OppppppppppppppppppppppppO..OppppppppppppppppppppppppppppppppppppppppO..OppppppppppppppppppppppppppppppppppppppppO..OppppppppppppppppppppppppppppppppppppppppO..OppppppppppppppppppppppppO..OppppppppppppppppppppppppppppppppppppppppO..OppppppppppppppppppppppppppppppppppppppppO..OppppppppppppppppppppppppppppppppppppppppO..OppppppppppppppppppppppppO..OppppppppppppppppppppppppppppppppppppppppO..OppppppppppppppppppppppppppppppppppppppppO..OppppppppppppppppppppppppppppppppppppppppO..OppppppppppppppppppppppppO..OppppppppppppppppppppppppppppppppppppppppO..OppppppppppppppppppppppppppppppppppppppppO..OppppppppppppppppppppppppppppppppppppppppO..OppppppppppppppppppppppppO..OppppppppppppppppppppppppppppppppppppppppO..OppppppppppppppppppppppppppppppppppppppppO..OppppppppppppppppppppppppppppppppppppppppO..Opppppppppppppppppppppppp>..>OOOOOOOOOOOOOOOOOOOOOOOOOOOOOOOOOOOOOOOO>..>OOOOOOOOOOOOOOOOOOOOOOOOOOOOOOOOOOOOOOOO>..>OOOOOOOOOOOOOOOOOOOOOOOOOOOOOOOOOOOOOOOO>..>OOOOOOOOOOOOOOOOOOOOOOOO................................................................................................................................................................................................................................................................................................................................>..>OOOOOOOOOOOOOOOOOOOOOOOOOOOOOOOOOOOOOOOO>..>OOOOOOOOOOOOOOOOOOOOOOOOOOOOOOOOOOOOOOOO>..>OOOOOOOOOOOOOOOOOOOOOOOOOOOOOOOOOOOOOOOO>..>OOOOOOOOOOOOOOOOOOOOOOOOO..OppppppppppppppppppppppppppppppppppppppppO..OppppppppppppppppppppppppppppppppppppppppO..OppppppppppppppppppppppppppppppppppppppppO..OppppppppppppppppppppppppO..OppppppppppppppppppppppppppppppppppppppppO..OppppppppppppppppppppppppppppppppppppppppO..OppppppppppppppppppppppppppppppppppppppppO..OppppppppppppppppppppppppO..OppppppppppppppppppppppppppppppppppppppppO..OppppppppppppppppppppppppppppppppppppppppO..OppppppppppppppppppppppppppppppppppppppppO..OppppppppppppppppppppppppO..OppppppppppppppppppppppppppppppppppppppppO..OppppppppppppppppppppppppppppppppppppppppO..OppppppppppppppppppppppppppppppppppppppppO..OppppppppppppppppppppppppO..OppppppppppppppppppppppppppppppppppppppppO..OppppppppppppppppppppppppppppppppppppppppO..OppppppppppppppppppppppppppppppppppppppppO..OppppppppppppppppppppppppO..OppppppppppppppppppppppppppppppppppppppppO..OppppppppppppppppppppppppppppppppppppppppO..OppppppppppppppppppppppppppppppppppppppppO..OppppppppppppppppppppppppO..OppppppppppppppppppppppppppppppppppppppppO..OppppppppppppppppppppppppppppppppppppppppO..OppppppppppppppppppppppppppppppppppppppppO..OppppppppppppppppppppppppO..OppppppppppppppppppppppppppppppppppppppppO..OppppppppppppppppppppppppppppppppppppppppO..OppppppppppppppppppppppppppppppppppppppppO..OppppppppppppppppppppppppO..OppppppppppppppppppppppppppppppppppppppppO..OppppppppppppppppppppppppppppppppppppppppO..OppppppppppppppppppppppppppppppppppppppppO..OppppppppppppppppppppppppO..OppppppppppppppppppppppppppppppppppppppppO..OppppppppppppppppppppppppppppppppppppppppO..OppppppppppppppppppppppppppppppppppppppppO..OppppppppppppppppppppppppO..OppppppppppppppppppppppppppppppppppppppppO..OppppppppppppppppppppppppppppppppppppppppO..OppppppppppppppppppppppppppppppppppppppppO..OppppppppppppppppppppppppO..OppppppppppppppppppppppppppppppppppppppppO..OppppppppppppppppppppppppppppppppppppppppO..OppppppppppppppppppppppppppppppppppppppppO..OppppppppppppppppppppppppO..OppppppppppppppppppppppppppppppppppppppppO..OppppppppppppppppppppppppppppppppppppppppO..OppppppppppppppppppppppppppppppppppppppppO..OppppppppppppppppppppppppO..OppppppppppppppppppppppppppppppppppppppppO..OppppppppppppppppppppppppppppppppppppppppO..OppppppppppppppppppppppppppppppppppppppppO..OppppppppppppppppppppppppO..OppppppppppppppppppppppppppppppppppppppppO..OppppppppppppppppppppppppppppppppppppppppO..OppppppppppppppppppppppppppppppppppppppppO..OppppppppppppppppppppppppO..OppppppppppppppppppppppppppppppppppppppppO..OppppppppppppppppppppppppppppppppppppppppO..OppppppppppppppppppppppppppppppppppppppppO..OppppppppppppppppppppppppO..OppppppppppppppppppppppppppppppppppppppppO..OppppppppppppppppppppppppppppppppppppppppO..OppppppppppppppppppppppppppppppppppppppppO..OppppppppppppppppppppppppO..OppppppppppppppppppppppppppppppppppppppppO..OppppppppppppppppppppppppppppppppppppppppO..OppppppppppppppppppppppppppppppppppppppppO..OppppppppppppppppppppppppO..OppppppppppppppppppppppppppppppppppppppppO..OppppppppppppppppppppppppppppppppppppppppO..OppppppppppppppppppppppppppppppppppppppppO..OppppppppppppppppppppppppO..OppppppppppppppppppppppppppppppppppppppppO..OppppppppppppppppppppppppppppppppppppppppO..OppppppppppppppppppppppppppppppppppppppppO..OppppppppppppppppppppppppO..OppppppppppppppppppppppppppppppppppppppppO..OppppppppppppppppppppppppppppppppppppppppO..OppppppppppppppppppppppppppppppppppppppppO..OppppppppppppppppppppppppO..OppppppppppppppppppppppppppppppppppppppppO..OppppppppppppppppppppppppppppppppppppppppO..OppppppppppppppppppppppppppppppppppppppppO..OppppppppppppppppppppppppO..OppppppppppppppppppppppppppppppppppppppppO..OppppppppppppppppppppppppppppppppppppppppO..OppppppppppppppppppppppppppppppppppppppppO..OppppppppppppppppppppppppO..OppppppppppppppppppppppppppppppppppppppppO..OppppppppppppppppppppppppppppppppppppppppO..OppppppppppppppppppppppppppppppppppppppppO..OppppppppppppppppppppppppO..OppppppppppppppppppppppppppppppppppppppppO..OppppppppppppppppppppppppppppppppppppppppO..OppppppppppppppppppppppppppppppppppppppppO..OppppppppppppppppppppppppO..OppppppppppppppppppppppppppppppppppppppppO..OppppppppppppppppppppppppppppppppppppppppO..OppppppppppppppppppppppppppppppppppppppppO..OppppppppppppppppppppppppO..OppppppppppppppppppppppppppppppppppppppppO..OppppppppppppppppppppppppppppppppppppppppO..OppppppppppppppppppppppppppppppppppppppppO..OppppppppppppppppppppppppO..OppppppppppppppppppppppppppppppppppppppppO..OppppppppppppppppppppppppppppppppppppppppO..OppppppppppppppppppppppppppppppppppppppppO..OppppppppppppppppppppppppO..OppppppppppppppppppppppppppppppppppppppppO..OppppppppppppppppppppppppppppppppppppppppO..OppppppppppppppppppppppppppppppppppppppppO..OppppppppppppppppppppppppO..OppppppppppppppppppppppppppppppppppppppppO..OppppppppppppppppppppppppppppppppppppppppO..OppppppppppppppppppppppppppppppppppppppppO..OppppppppppppppppppppppppO..OppppppppppppppppppppppppppppppppppppppppO..OppppppppppppppppppppppppppppppppppppppppO..OppppppppppppppppppppppppppppppppppppppppO..OppppppppppppppppppppppppO..OppppppppppppppppppppppppppppppppppppppppO..OppppppppppppppppppppppppppppppppppppppppO..OppppppppppppppppppppppppppppppppppppppppO..OppppppppppppppppppppppppO..OppppppppppppppppppppppppppppppppppppppppO..OppppppppppppppppppppppppppppppppppppppppO..OppppppppppppppppppppppppppppppppppppppppO..OppppppppppppppppppppppppO..OppppppppppppppppppppppppppppppppppppppppO..OppppppppppppppppppppppppppppppppppppppppO..OppppppppppppppppppppppppppppppppppppppppO..OppppppppppppppppppppppppO..OppppppppppppppppppppppppppppppppppppppppO..OppppppppppppppppppppppppppppppppppppppppO..OppppppppppppppppppppppppppppppppppppppppO..OppppppppppppppppppppppppO..OppppppppppppppppppppppppppppppppppppppppO..OppppppppppppppppppppppppppppppppppppppppO..OppppppppppppppppppppppppppppppppppppppppO..OppppppppppppppppppppppppO..OppppppppppppppppppppppppppppppppppppppppO..OppppppppppppppppppppppppppppppppppppppppO..OppppppppppppppppppppppppppppppppppppppppO..OppppppppppppppppppppppppO..OppppppppppppppppppppppppppppppppppppppppO..OppppppppppppppppppppppppppppppppppppppppO..OppppppppppppppppppppppppppppppppppppppppO..OppppppppppppppppppppppppO..OppppppppppppppppppppppppppppppppppppppppO..OppppppppppppppppppppppppppppppppppppppppO..OppppppppppppppppppppppppppppppppppppppppO..OppppppppppppppppppppppppO..OppppppppppppppppppppppppppppppppppppppppO..OppppppppppppppppppppppppppppppppppppppppO..OppppppppppppppppppppppppppppppppppppppppO..Opppppppppppppppppppppppp>..>OOOOOOOOOOOOOOOOOOOOOOOOOOOOOOOOOOOOOOOO>..>OOOOOOOOOOOOOOOOOOOOOOOOOOOOOOOOOOOOOOOO>..>OOOOOOOOOOOOOOOOOOOOOOOOOOOOOOOOOOOOOOOO>..>OOOOOOOOOOOOOOOOOOOOOOOO................................................................................................................................................................................................................................................................................................................................>..>OOOOOOOOOOOOOOOOOOOOOOOOOOOOOOOOOOOOOOOO>..>OOOOOOOOOOOOOOOOOOOOOOOOOOOOOOOOOOOOOOOO>..>OOOOOOOOOOOOOOOOOOOOOOOOOOOOOOOOOOOOOOOO>..>OOOOOOOOOOOOOOOOOOOOOOOOO..OppppppppppppppppppppppppppppppppppppppppO..OppppppppppppppppppppppppppppppppppppppppO..OppppppppppppppppppppppppppppppppppppppppO..OppppppppppppppppppppppppO..OppppppppppppppppppppppppppppppppppppppppO..OppppppppppppppppppppppppppppppppppppppppO..OppppppppppppppppppppppppppppppppppppppppO..OppppppppppppppppppppppppO..OppppppppppppppppppppppppppppppppppppppppO..OppppppppppppppppppppppppppppppppppppppppO..OppppppppppppppppppppppppppppppppppppppppO..OppppppppppppppppppppppppO..OppppppppppppppppppppppppppppppppppppppppO..OppppppppppppppppppppppppppppppppppppppppO..OppppppppppppppppppppppppppppppppppppppppO..OppppppppppppppppppppppppO..OppppppppppppppppppppppppppppppppppppppppO..OppppppppppppppppppppppppppppppppppppppppO..OppppppppppppppppppppppppppppppppppppppppO..OppppppppppppppppppppppppO..OppppppppppppppppppppppppppppppppppppppppO..OppppppppppppppppppppppppppppppppppppppppO..OppppppppppppppppppppppppppppppppppppppppO..OppppppppppppppppppppppppO..OppppppppppppppppppppppppppppppppppppppppO..OppppppppppppppppppppppppppppppppppppppppO..OppppppppppppppppppppppppppppppppppppppppO..OppppppppppppppppppppppppO..OppppppppppppppppppppppppppppppppppppppppO..OppppppppppppppppppppppppppppppppppppppppO..OppppppppppppppppppppppppppppppppppppppppO..OppppppppppppppppppppppppO..OppppppppppppppppppppppppppppppppppppppppO..OppppppppppppppppppppppppppppppppppppppppO..OppppppppppppppppppppppppppppppppppppppppO..OppppppppppppppppppppppppO..OppppppppppppppppppppppppppppppppppppppppO..OppppppppppppppppppppppppppppppppppppppppO..OppppppppppppppppppppppppppppppppppppppppO..OppppppppppppppppppppppppO..OppppppppppppppppppppppppppppppppppppppppO..OppppppppppppppppppppppppppppppppppppppppO..OppppppppppppppppppppppppppppppppppppppppO..OppppppppppppppppppppppppO..OppppppppppppppppppppppppppppppppppppppppO..OppppppppppppppppppppppppppppppppppppppppO..OppppppppppppppppppppppppppppppppppppppppO..OppppppppppppppppppppppppO..OppppppppppppppppppppppppppppppppppppppppO..OppppppppppppppppppppppppppppppppppppppppO..OppppppppppppppppppppppppppppppppppppppppO..OppppppppppppppppppppppppO..OppppppppppppppppppppppppppppppppppppppppO..OppppppppppppppppppppppppppppppppppppppppO..OppppppppppppppppppppppppppppppppppppppppO..OppppppppppppppppppppppppO..OppppppppppppppppppppppppppppppppppppppppO..OppppppppppppppppppppppppppppppppppppppppO..OppppppppppppppppppppppppppppppppppppppppO..Opppppppppppppppppppppppp