P5 130 50 127
iiiiiiiiiiiiiiiiiiiiiiiiiiiiiiiiiiiiiiiiiiiiiiiiiiiiiiiiiiiiiiiiiiiiiiiiiiiiiiiiiiiiiiiiiiiiiiiiiiiiiiiiiiiiiiiiiiiiiiiiiiiiiiiiiiiiiiiiiiiiiiiiiiiiiiiiiiiiiiiiiiiiiiiiiiiiiiiiiiiiiiiiiiiiiiiiiiiiiiiiiiiiiiiiiiiiiiiiiiiiiiiiiiiiiiiiiiiiiiiiiiiiiiiiiiiiiiiiiiiiiiiiiiiiiiiiiiiiiiiiiiiiiiiiiiiiiiiiiiiiiiiiiiiiiiiiiiiiiiiiiiiiiiiiiiiiiiiiiiiiiiiiiiiiiiiiiiiiiiiiiiiiiiiiiiiiiiiiiiiiiiiiiiiiiiiiiiiiiiiiiiiiiiiiiiiiiiiiiiiiiiiiiiiiiiiiiiiiiiiiiiiiiiiiiiiiiiiiiiiiiiiiiiiiiiiiiiiiiiiiiiiiiiiiiiiiiiiiiiiiiiiiiiiiiiiiiiiiiiiiiiiiiiiiiiiiiiiiiiiiiiiiiiiiiiiiiiiiiiiiiiiiiiiiiiiiiiiiiiiiiiiiiiiiiiiiiiiiiiiiiiiiiiiiiiiiiiiiiiiiiiiiiiiiiiiiiiiiiiiiiiiiiiiiiiiiiiiiiiiiiiiiiiiiiiiiiiiiiiiiiiiiiiiiiiiiiiiiiiiiiiiiiiiiiiiiiiiiiiiiiiiiiiiiiiiiiiiiiiiiiiiiiiiiiiiiiiiiiiiiiiiiiiiiiiiiiiiiiiiiiiiiiiiiiiiiiiiiiiiiiiiiiiiiiiiiiiiiiiiiiiiiiiiiiiiiiiiiiiiiiiiiiiiiiiiiiiiiiiiiiiiiiiiiiiiiiiiiiiiiiiiiiiiiiiiiiiiiiiiiiiiiiiiiiiiiiiiiiiiiiiiiiiiiiiiiiiiiiiiiiiiiiiiiiiiiiiiiiiiiiiiiiiiiiiiiiiiiiiiiiiiiiiiiiiiiiiiiiiiiiiiiiiiiiiiiiiiiiiiiiiiiiiiiiiiiiiiiiiiiiiiiiiiiiiiiiiiiiiiiiiiiiiiiiiiiiiiiiiiiiiiiiiiiiiiiiiiiiiiiiiiiiiiiiiiiiiiiiiiiiiiiiiiiiiiiiiiiiiiiiiiiiiiiiiiiiiiiiiiiiiiiiiiiiiiiiiiiiiiiiiiiiiiiiiiiiiiiiiiiiiiiiiiiiiiiiiiiiiiiiiiiiiiiiiiiiiiiiiiiiiiiiiiiiiiiiiiiiiiiiiiiiiiiiiiiiiiiiiiiiiiiiiiiiiiiiiiiiiiiiiiiiiiiiiiiiiiiiiiiiiiiiiiiiiiiiiiiiiiiiiiiiiiiiiiiiiiiiiiiiiiiiiiiiiiiiiiiiiiiiiiiiiiiiiiiiiiiiiiiiiiiiiiiiiiiiiiiiiiiiiiiiiiiiiiiiiiiiiiiiiiiiiiiiiiiiiiiiiiiiiiiiiiiiiiiiiiiiiiiiiiiiiiiiiiiiiiiiiiiiiiiiiiiiiiiiiiiiiiiiiiiiiiiiiiiiiiiiiiiiiiiiiiiiiiiiiiiiiiiiiiiiiiiiiiiiiiiiiiiiiiiiiiiiiiiiiiiiiiiiiiiiiiiiiiiiiiiiiiiiiiiiiiiiiiiiiiiiiiiiiiiiiiiiiiiiiiiiiiiiiiiiiiiiiiiiiiiiiiiiiiiiiiiiiiiiiiiiiiiiiiiiiiiiiiiiiiiiiiiiiiiiiiiiiiiiiiiiiiiiiiiiiiiiiiiiiiiiiiiiiiiiiiiiiiiiiiiiiiiiiiiiiiiiiiiiiiiiiiiiiiiiiiiiiiiiiiiiiiiiiiiiiiiiiiiiiiiiiiiiiiiiiiiiiiiiiiiiiiiiiiiiiiiiiiiiiiiiiiiiiiiiiiiiiiiiiiiiiiiiiiiiiiiiiiiiiiiiiiiiiiiiiiiiiiiiiiiiiiiiiiiiiiiiiiiiiiiiiiiiiiiiiiiiiic_\ZZ\_ciiiiiiiiiiiiiiiiiiiiiiiiiiiiiiii`ZUSSUZ`iiiiiiiiiiiiiiiiiiiiiiiiiiiiiiiiVG=77=GViiiiiiiiiiiiiiiiiiiiiiiiiiiiiiiiiiiiiiiic\ZZZZZZZZ\ciiiiiiiiiiiiiiiiiiiiiiiiiiii`USSSSSSSSU`iiiiiiiiiiiiiiiiiiiiiiiiiiiiV=77777777=Viiiiiiiiiiiiiiiiiiiiiiiiiiiiiiiiiiiii`ZZZZZZZZZZZZ`iiiiiiiiiiiiiiiiiiiiiiiiii\SSSSSSSSSSSS\iiiiiiiiiiiiiiiiiiiiiiiiiiL777777777777Liiiiiiiiiiiiiiiiiiiiiiiiiiiiiiiiiii`ZZZZZZZZZZZZZZ`iiiiiiiiiiiiiiiiiiiiiiii\SSSSSSSSSSSSSS\iiiiiiiiiiiiiiiiiiiiiiiiL77777777777777LiiiiiiiiiiiiiiiiiiiiiiiiiiiiiiiiicZZZZZZZZZZZZZZZZciiiiiiiiiiiiiiiiiiiiii`SSSSSSSSSSSSSSSS`iiiiiiiiiiiiiiiiiiiiiiV7777777777777777Viiiiiiiiiiiiiiiiiiiiiiiiiiiiiiii\ZZZZZZZZZZZZZZZZ\iiiiiiiiiiiiiiiiiiiiiiUSSSSSSSSSSSSSSSSUiiiiiiiiiiiiiiiiiiiiii=7777777777777777=iiiiiiiiiiiiiiiiiiiiiiiiiiiiiiicZZZZZZZZZZZZZZZZZZciiiiiiiiiiiiiiiiiiii`SSSSSSSSSSSSSSSSSS`iiiiiiiiiiiiiiiiiiiiV777777777777777777Viiiiiiiiiiiiiiiiiiiiiiiiiiiiii_ZZZZZZZZZZZZZZZZZZ_iiiiiiiiiiiiiiiiiiiiZSSSSSSSSSSSSSSSSSSZiiiiiiiiiiiiiiiiiiiiG777777777777777777Giiiiiiiiiiiiiiiiiiiiiiiiiiiiii\ZZZZZZZZZZZZZZZZZZ\iiiiiiiiiiiiiiiiiiiiUSSSSSSSSSSSSSSSSSSUiiiiiiiiiiiiiiiiiiii=777777777777777777=iiiiiiiiiiiiiiiiiiiiiiiiiiiiiiZZZZZZZZZZZZZZZZZZZZiiiiiiiiiiiiiiiiiiiiSSSSSSSSSSSSSSSSSSSSiiiiiiiiiiiiiiiiiiii77777777777777777777iiiiiiiiiiiiiiiiiiiiiiiiiiiiiiZZZZZZZZZZZZZZZZZZZZiiiiiiiiiiiiiiiiiiiiSSSSSSSSSSSSSSSSSSSSiiiiiiiiiiiiiiiiiiii77777777777777777777iiiiiiiiiiiiiiiiiiiiiiiiiiiiii\ZZZZZZZZZZZZZZZZZZ\iiiiiiiiiiiiiiiiiiiiUSSSSSSSSSSSSSSSSSSUiiiiiiiiiiiiiiiiiiii=777777777777777777=iiiiiiiiiiiiiiiiiiiiiiiiiiiiii_ZZZZZZZZZZZZZZZZZZ_iiiiiiiiiiiiiiiiiiiiZSSSSSSSSSSSSSSSSSSZiiiiiiiiiiiiiiiiiiiiG777777777777777777GiiiiiiiiiiiiiiiiiiiiiiiiiiiiiicZZZZZZZZZZZZZZZZZZciiiiiiiiiiiiiiiiiiii`SSSSSSSSSSSSSSSSSS`iiiiiiiiiiiiiiiiiiiiV777777777777777777Viiiiiiiiiiiiiiiiiiiiiiiiiiiiiii\ZZZZZZZZZZZZZZZZ\iiiiiiiiiiiiiiiiiiiiiiUSSSSSSSSSSSSSSSSUiiiiiiiiiiiiiiiiiiiiii=7777777777777777=iiiiiiiiiiiiiiiiiiiiiiiiiiiiiiiicZZZZZZZZZZZZZZZZciiiiiiiiiiiiiiiiiiiiii`SSSSSSSSSSSSSSSS`iiiiiiiiiiiiiiiiiiiiiiV7777777777777777Viiiiiiiiiiiiiiiiiiiiiiiiiiiiiiiii`ZZZZZZZZZZZZZZ`iiiiiiiiiiiiiiiiiiiiiiii\SSSSSSSSSSSSSS\iiiiiiiiiiiiiiiiiiiiiiiiL77777777777777Liiiiiiiiiiiiiiiiiiiiiiiiiiiiiiiiiii`ZZZZZZZZZZZZ`iiiiiiiiiiiiiiiiiiiiiiiiii\SSSSSSSSSSSS\iiiiiiiiiiiiiiiiiiiiiiiiiiL777777777777Liiiiiiiiiiiiiiiiiiiiiiiiiiiiiiiiiiiiic\ZZZZZZZZ\ciiiiiiiiiiiiiiiiiiiiiiiiiiii`USSSSSSSSU`iiiiiiiiiiiiiiiiiiiiiiiiiiiiV=77777777=Viiiiiiiiiiiiiiiiiiiiiiiiiiiiiiiiiiiiiiiic_\ZZ\_ciiiiiiiiiiiiiiiiiiiiiiiiiiiiiiii`ZUSSUZ`iiiiiiiiiiiiiiiiiiiiiiiiiiiiiiiiVG=77=GViiiiiiiiiiiiiiiiiiiiiiiiiiiiiiiiiiiiiiiiiiiiiiiiiiiiiiiiiiiiiiiiiiiiiiiiiiiiiiiiiiiiiiiiiiiiiiiiiiiiiiiiiiiiiiiiiiiiiiiiiiiiiiiiiiiiiiiiiiiiiiiiiiiiiiiiiiiiiiiiiiiiiiiiiiiiiiiiiiiiiiiiiiiiiiiiiiiiiiiiiiiiiiiiiiiiiiiiiiiiiiiiiiiiiiiiiiiiiiiiiiiiiiiiiiiiiiiiiiiiiiiiiiiiiiiiiiiiiiiiiiiiiiiiiiiiiiiiiiiiiiiiiiiiiiiiiiiiiiiiiiiiiiiiiiiiiiiiiiiiiiiiiiiiiiiiiiiiiiiiiiiiiiiiiiiiiiiiiiiiiiiiiiiiiiiiiiiiiiiiiiiiiiiiiiiiiiiiiiiiiiiiiiiiiiiiiiiiiiiiiiiiiiiiiiiiiiiiiiiiiiiiiiiiiiiiiiiiiiiiiiiiiiiiiiiiiiiiiiiiiiiiiiiiiiiiiiiiiiiiiiiiiiiiiiiiiiiiiiiiiiiiiiiiiiiiiiiiiiiiiiiiiiiiiiiiiiiiiiiiiiiiiiiiiiiiiiiiiiiiiiiiiiiiiiiiiiiiiiiiiiiiiiiiiiiiiiiiiiiiiiiiiiiiiiiiiiiiiiiiiiiiiiiiiiiiiiiiiiiiiiiiiiiiiiiiiiiiiiiiiiiiiiiiiiiiiiiiiiiiiiiiiiiiiiiiiiiiiiiiiiiiiiiiiiiiiiiiiiiiiiiiiiiiiiiiiiiiiiiiiiiiiiiiiiiiiiiiiiiiiiiiiiiiiiiiiiiiiiiiiiiiiiiiiiiiiiiiiiiiiiiiiiiiiiiiiiiiiiiiiiiiiiiiiiiiiiiiiiiiiiiiiiiiiiiiiiiiiiiiiiiiiiiiiiiiiiiiiiiiiiiiiiiiiiiiiiiiiiiiiiiiiiiiiiiiiiiiiiiiiiiiiiiiiiiiiiiiiiiiiiiiiiiiiiiiiiiiiiiiiiiiiiiiiiiiiiiiiiiiiiiiiiiiiiiiiiiiiiiiiiiiiiiiiiiiiiiiiiiiiiiiiiiiiiiiiiiiiiiiiiiiiiiiiiiiiiiiiiiiiiiiiiiiiiiiiiiiiiiiiiiiiiiiiiiiiiiiiiiiiiiiiiiiiiiiiiiiiiiiiiiiiiiiiiiiiiiiiiiiiiiiiiiiiiiiiiiiiiiiiiiiiiiiiiiiiiiiiiiiiiiiiiiiiiiiiiiiiiiiiiiiiiiiiiiiiiiiiiiiiiiiiiiiiiiiiiiiiiiiiiiiiiiiiiiiiiiiiiiiiiiiiiiiiiiiiiiiiiiiiiiiiiiiiiiiiiiiiiiiiiiiiiiiiiiiiiiiiiiiiiiiiiiiiiiiiiiiiiiiiiiiiiiiiiiiiiiiiiiiiiiiiiiiiiiiiiiiiiiiiiiiiiiiiiiiiiiiiiiiiiiiiiiiiiiiiiiiiiiiiiiiiiiiiiiiiiiiiiiiiiiiiiiiiiiiiiiiiiiiiiiiiiiiiiiiiiiiiiiiiiiiiiiiiiiiiiiiiiiiiiiiiiiiiiiiiiiiiiiiiiiiiiiiiiiiiiiiiiiiiiiiiiiiiiiiiiiiiiiiiiiiiiiiiiiiiiiiiiiiiiiiiiiiiiiiiiiiiiiiiiiiiiiiiiiiiiiiiiiiiiiiiiiiiiiiiiiiiiiiiiiiiiiiiiiiiiiiiiiiiiiiiiiiiiiiiiiiiiiiiiiiiiiiiiiiiiiiiiiiiiiiiiiiiiiiiiiiiiiiiiiiiiiiiiiiiiiiiiiiiiiiiiiiiiiiiiiiiiiiiiiiiiiiiiiiiiiiiiiiiiiiiiiiiiiiiiiiiiiiiiiiiiiiiiiiiiiiiiiiiiiiiiiiiiiiiiiiiiiiiiiiiiiiiiiiiiiiiiiiiiiiiiiiiiiiiiiiiiiiiiiiiiiiiiiiiiiiiiiiiiiiiiiiiiiiiiiiiiiiiiiiiiiiiii