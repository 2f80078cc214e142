P5 200 200 127
iiii((iiiiiiiiiiiiiiiiii((iiiiiiiiiiiiiiiiii((iiiiiiiiiiiiiiiiii((iiiiiiiiiiiiiiiiii((iiiiiiiiiiiiiiiiii((iiiiiiiiiiiiiiiiii((iiiiiiiiiiiiiiiiii((iiiiiiiiiiiiiiiiii((iiiiiiiiiiiiiiiiii((iiiiiiiiiiiiiiiiii((iiiiiiiiiiiiiiiiii((iiiiiiiiiiiiiiiiii((iiiiiiiiiiiiiiiiii((iiiiiiiiiiiiiiiiii((iiiiiiiiiiiiiiiiii((iiiiiiiiiiiiiiiiii((iiiiiiiiiiiiiiiiii((iiiiiiiiiiiiiiiiii((iiiiiiiiiiiiiiiiii((iiiiiiiiiiiiiiiiii((iiiiiiiiiiiiiiiiii((iiiiiiiiiiiiiiiiii((iiiiiiiiiiiiiiiiii((iiiiiiiiiiiiiiiiii((iiiiiiiiiiiiiiiiii((iiiiiiiiiiiiiiiiii((iiiiiiiiiiiiiiiiii((iiiiiiiiiiiiiiiiii((iiiiiiiiiiiiiiiiii((iiiiiiiiiiiiiiiiii((iiiiiiiiiiiiiiiiii((iiiiiiiiiiiiiiiiii((iiiiiiiiiiiiiiiiii((iiiiiiiiiiiiiiiiii((iiiiiiiiiiiiiiiiii((iiiiiiiiiiiiiiiiii((iiiiiiiiiiiiiiiiii((iiiiiiiiiiiiiiiiii((iiiiiiiiiiiiiiiiii((iiiiiiiiiiiiiiiiii((iiiiiiiiiiiiiiiiii((iiiiiiiiiiiiiiiiii((iiiiiiiiiiiiiiiiii((iiiiiiiiiiiiiiiiii((iiiiiiiiiiiiiiiiii((iiiiiiiiiiiiiiiiii((iiiiiiiiiiiiiiiiii((iiiiiiiiiiiiiiiiii((iiiiiiiiiiiiiiiiii((iiiiiiiiiiiiiiiiii((iiiiiiiiiiiiiiiiii((iiiiiiiiiiiiiiiiii((iiiiiiiiiiiiiiiiii((iiiiiiiiiiiiiiiiii((iiiiiiiiiiiiiiiiii((iiiiiiiiiiiiiiiiii((iiiiiiiiiiiiiiiiii((iiiiiiiiiiiiiiiiii((iiiiiiiiiiiiiiiiii((iiiiiiiiiiiiiiiiii((iiiiiiiiiiiiiiiiii((iiiiiiiiiiiiiiiiii((iiiiiiiiiiiiiiiiii((iiiiiiiiiiiiiiiiii((iiiiiiiiiiiiiiiiii((iiiiiiiiiiiiiiiiii((iiiiiiiiiiiiiiiiii((iiiiiiiiiiiiiiiiii((iiiiiiiiiiiiiiiiii((iiiiiiiiiiiiiiiiii((iiiiiiiiiiiiiiiiii((iiiiiiiiiiiiiiiiii((iiiiiiiiiiiiiiiiii((iiiiiiiiiiiiiiiiii((iiiiiiiiiiiiiiiiii((iiiiiiiiiiiiiiiiii((iiiiiiiiiiiiiiiiii((iiiiiiiiiiiiiiiiii((iiiiiiiiiiiiiiiiii((iiiiiiiiiiiiii((((((((((((((((((((((((((((((((((((((((((((((((((((((((((((((((((((((((((((((((((((((((((((((((((((((((((((((((((((((((((((((((((((((((((((((((((((((((((((((((((((((((((((((((((((((((((((((((((((((((((((((((((((((((((((((((((((((((((((((((((((((((((((((((((((((((((((((((((((((((((((((((((((((((((((((((((((((((((((((((((((((((((((((((((((((((((((((((((((((((((((((((((((((((((((((((((((((((((((((((iiii((iiiiiiiiiiiiiiiiii((iiiiiiiiiiiiiiiiii((iiiiiiiiiiiiiiiiii((iiiiiiiiiiiiiiiiii((iiiiiiiiiiiiiiiiii((iiiiiiiiiiiiiiiiii((iiiiiiiiiiiiiiiiii((iiiiiiiiiiiiiiiiii((iiiiiiiiiiiiiiiiii((iiiiiiiiiiiiiiiiii((iiiiiiiiiiiiiiiiii((iiiiiiiiiiiiiiiiii((iiiiiiiiiiiiiiiiii((iiiiiiiiiiiiiiiiii((iiiiiiiiiiiiiiiiii((iiiiiiiiiiiiiiiiii((iiiiiiiiiiiiiiiiii((iiiiiiiiiiiiiiiiii((iiiiiiiiiiiiiiiiii((iiiiiiiiiiiiiiiiii((iiiiiiiiiiiiiiiiii((iiiiiiiiiiiiiiiiii((iiiiiiiiiiiiiiiiii((iiiiiiiiiiiiiiiiii((iiiiiiiiiiiiiiiiii((iiiiiiiiiiiiiiiiii((iiiiiiiiiiiiiiiiii((iiiiiiiiiiiiiiiiii((iiiiiiiiiiiiiiiiii((iiiiiiiiiiiiiiiiii((iiiiiiiiiiiiiiiiii((iiiiiiiiiiiiiiiiii((iiiiiiiiiiiiiiiiii((iiiiiiiiiiiiiiiiii((iiiiiiiiiiiiiiiiii((iiiiiiiiiiiiiiiiii((iiiiiiiiiiiiiiiiii((iiiiiiiiiiiiiiiiii((iiiiiiiiiiiiiiiiii((iiiiiiiiiiiiiiiiii((iiiiiiiiiiiiiiiiii((iiiiiiiiiiiiiiiiii((iiiiiiiiiiiiiiiiii((iiiiiiiiiiiiiiiiii((iiiiiiiiiiiiiiiiii((iiiiiiiiiiiiiiiiii((iiiiiiiiiiiiiiiiii((iiiiiiiiiiiiiiiiii((iiiiiiiiiiiiiiiiii((iiiiiiiiiiiiiiiiii((iiiiiiiiiiiiiiiiii((iiiiiiiiiiiiiiiiii((iiiiiiiiiiiiiiiiii((iiiiiiiiiiiiiiiiii((iiiiiiiiiiiiiiiiii((iiiiiiiiiiiiiiiiii((iiiiiiiiiiiiiiiiii((iiiiiiiiiiiiiiiiii((iiiiiiiiiiiiiiiiii((iiiiiiiiiiiiiiiiii((iiiiiiiiiiiiiiiiii((iiiiiiiiiiiiiiiiii((iiiiiiiiiiiiiiiiii((iiiiiiiiiiiiiiiiii((iiiiiiiiiiiiiiiiii((iiiiiiiiiiiiiiiiii((iiiiiiiiiiiiiiiiii((iiiiiiiiiiiiiiiiii((iiiiiiiiiiiiiiiiii((iiiiiiiiiiiiiiiiii((iiiiiiiiiiiiiiiiii((iiiiiiiiiiiiiiiiii((iiiiiiiiiiiiiiiiii((iiiiiiiiiiiiiiiiii((iiiiiiiiiiiiiiiiii((iiiiiiiiiiiiiiiiii((iiiiiiiiiiiiiiiiii((iiiiiiiiiiiiiiiiii((iiiiiiiiiiiiiiiiii((iiiiiiiiiiiiiiiiii((iiiiiiiiiiiiiiiiii((iiiiiiiiiiiiiiiiii((iiiiiiiiiiiiiiiiii((iiiiiiiiiiiiiiiiii((iiiiiiiiiiiiiiiiii((iiiiiiiiiiiiiiiiii((iiiiiiiiiiiiiiiiii((iiiiiiiiiiiiiiiiii((iiiiiiiiiiiiiiiiii((iiiiiiiiiiiiiiiiii((iiiiiiiiiiiiiiiiii((iiiiiiiiiiiiiiiiii((iiiiiiiiiiiiiiiiii((iiiiiiiiiiiiiiiiii((iiiiiiiiiiiiiiiiii((iiiiiiiiiiiiiiiiii((iiiiiiiiiiiiiiiiii((iiiiiiiiiiiiiiiiii((iiiiiiiiiiiiiiiiii((iiiiiiiiiiiiiiiiii((iiiiiiiiiiiiiiiiii((iiiiiiiiiiiiiiiiii((iiiiiiiiiiiiiiiiii((iiiiiiiiiiiiiiiiii((iiiiiiiiiiiiiiiiii((iiiiiiiiiiiiiiiiii((iiiiiiiiiiiiiiiiii((iiiiiiiiiiiiiiiiii((iiiiiiiiiiiiiiiiii((iiiiiiiiiiiiiiiiii((iiiiiiiiiiiiiiiiii((iiiiiiiiiiiiiiiiii((iiiiiiiiiiiiiiiiii((iiiiiiiiiiiiiiiiii((iiiiiiiiiiiiiiiiii((iiiiiiiiiiiiiiiiii((iiiiiiiiiiiiiiiiii((iiiiiiiiiiiiiiiiii((iiiiiiiiiiiiiiiiii((iiiiiiiiiiiiiiiiii((iiiiiiiiiiiiiiiiii((iiiiiiiiiiiiiiiiii((iiiiiiiiiiiiiiiiii((iiiiiiiiiiiiiiiiii((iiiiiiiiiiiiiiiiii((iiiiiiiiiiiiiiiiii((iiiiiiiiiiiiiiiiii((iiiiiiiiiiiiiiiiii((iiiiiiiiiiiiiiiiii((iiiiiiiiiiiiiiiiii((iiiiiiiiiiiiiiiiii((iiiiiiiiiiiiiiiiii((iiiiiiiiiiiiiiiiii((iiiiiiiiiiiiiiiiii((iiiiiiiiiiiiiiiiii((iiiiiiiiiiiiiiiiii((iiiiiiiiiiiiiiiiii((iiiiiiiiiiiiiiiiii((iiiiiiiiiiiiiiiiii((iiiiiiiiiiiiiiiiii((iiiiiiiiiiiiiiiiii((iiiiiiiiiiiiiia[VQGIKKLNQV[aiiiiiiiiii((iiiiiiiiiiiiiiiiii((iiiiiiiiiiiiiiiiii((iiiiiiiiiiiiiiiiii((iiiiiiiiiiiiiia[VQGIKKLNQV[aiiiiiiiiii((iiiiiiiiiiiiiiiiii((iiiiiiiiiiiiiiiiii((iiiiiiiiiiiiiiiiii((iiiiiiiiiii^ULKKKKKKKKKKKKKKLU^iiiiiii((iiiiiiiiiiiiiiiiii((iiiiiiiiiiiiiiiiii((iiiiiiiiiiiiiiiiii((iiiiiiiiiii^ULKKKKKKKKKKKKKKLU^iiiiiii((iiiiiiiiiiiiiiiiii((iiiiiiiiiiiiiiiiii((iiiiiiiiiiiiiiiiii((iiiiiiiifYMKKKPW]b,)iigeb]WPKKKMYfiiii((iiiiiiiiiiiiiiiiii((iiiiiiiiiiiiiiiiii((iiiiiiiiiiiiiiiiii((iiiiiiiifYMKKKPW]b,)iigeb]WPKKKMYfiiii((iiiiiiiiiiiiiiiiii((iiiiiiiiiiiiiiiiii((iiiiiiiiiiiiiiiiii((iiiiiihYKKKQ\eiiii((iiiiiiiie\QKKKYhii((iiiiiiiiiiiiiiiiii((iiiiiiiiiiiiiiiiii((iiiiiiiiiiiiiiiiii((iiiiiihYKKKQ\eiiii((iiiiiiiie\QKKKYhii((iiiiiiiiiiiiiiiiii((iiiiiiiiiiiiii(((((((((((((((((((((((((((((((4GKK?0((((((((((((((((((((0?KKG4((((((((((((((((((((((((((((((((((((((((((((((((((((((((((((((((((((4GKK?0((((((((((((((((((((0?KKG4(((((((((((((((((((((((((((((((((((((((((((((((((((((((((((((((((((=KKB0((((((((((((((((((((((((0BKK=((((((((((((((((((((((((((((((((((((((((((((((((((((((((((((((((((=KKB0((((((((((((((((((((((((0BKK=((((((((((((((((((((((((((((((((((((iiii((iiiiiiiiiiiiiiiiii((iieQKK\iiiiiiiiiii((iiiiiiiiiiiiiii\KKC-iiiiiiiiiiiiiiiiii((iiiiiiiiiiiiiiiiii((iiiiiiiiiiiiiiiiii((iieQKK\iiiiiiiiiii((iiiiiiiiiiiiiii\KKC-iiiiiiiiiiiiiiiiii((iiiiiiiiiiiiiiiiii((iiiiiiiiiiiiiiiiii((icNKPciiiiiiiiiiii((iiiiiiiiiiiiiiiicPKGciiiiiiiiiiiiiiiii((iiiiiiiiiiiiiiiiii((iiiiiiiiiiiiiiiiii((icNKPciiiiiiiiiiii((iiiiiiiiiiiiiiiicPKGciiiiiiiiiiiiiiiii((iiiiiiiiiiiiiiiiii((iiiiiiiiiiiiiiiiii((cMKTgiiiiiiiiiiiii((iiiiiiiiiiiiiiiiig@KMciiiiiiiiiiiiiiii((iiiiiiiiiiiiiiiiii((iiiiiiiiiiiiiiiiii((cMKTgiiiiiiiiiiiii((iiiiiiiiiiiiiiiiig@KMciiiiiiiiiiiiiiii((iiiiiiiiiiiiiiiiii((iiiiiiiiiiiiiiiiii(-NKUiiiiiiiiiiiiiii((iiiiiiiiiiiiiiiiii(?KNeiiiiiiiiiiiiiii((iiiiiiiiiiiiiiiiii((iiiiiiiiiiiiiiiiii(-NKUiiiiiiiiiiiiiii((iiiiiiiiiiiiiiiiii(?KNeiiiiiiiiiiiiiii((iiiiiiiiiiiiiiiiii((iiiiiiiiiiiiiiiiii(CKTiiiiiiiiiiiiiiii((iiiiiiiiiiiiiiiiii((TKQiiiiiiiiiiiiiii((iiiiiiiiiiiiiiiiii((iiiiiiiiiiiiiiiiii(CKTiiiiiiiiiiiiiiii((iiiiiiiiiiiiiiiiii((TKQiiiiiiiiiiiiiii((iiiiiiiiiiiiiiiiii((iiiiiiiiiiiiiiiiii=KPgiiiiiiiiiiiiiiii((iiiiiiiiiiiiiiiiii((gPKWiiiiiiiiiiiiii((iiiiiiiiiiiiiiiiii((iiiiiiiiiiiiiiiiii=KPgiiiiiiiiiiiiiiii((iiiiiiiiiiiiiiiiii((gPKWiiiiiiiiiiiiii((iiiiiiiiiiiiiiiiii((iiiiiiiiiiiiiiiii^KKciiiiiiiiiiiiiiiii((iiiiiiiiiiiiiiiiii((icKK^iiiiiiiiiiiii((iiiiiiiiiiiiiiiiii((iiiiiiiiiiiiiiiii^KKciiiiiiiiiiiiiiiii((iiiiiiiiiiiiiiiiii((icKK^iiiiiiiiiiiii((iiiiiiiiiiiiiiiiii((iiiiiiiiiiiiiiiihNK7iiiiiiiiiiiiiiiiii((iiiiiiiiiiiiiiiiii((ii\KNhiiiiiiiiiiii((iiiiiiiiiiiiiiiiii((iiiiiiiiiiiiiiiihNK7iiiiiiiiiiiiiiiiii((iiiiiiiiiiiiiiiiii((ii\KNhiiiiiiiiiiii((iiiiiiiiiiiiiiiiii((iiiiiiiiiiiiiiiiYKB(iiiiiiiiiiiiiiiiii((iiiiiiiiiiiiiiiiii((iiiSKYiiiiiiiiiiii((iiiiiiiiiiiiiiiiii((iiiiiiiiiiiiiiiiYKB(iiiiiiiiiiiiiiiiii((iiiiiiiiiiiiiiiiii((iiiSKYiiiiiiiiiiii((iiiiiiiiiiiiiiiiii((iiiiiiiiiiiiiiifKK0(iiiiiiiiiiiiiiiiii((iiiiiiiiiiiiiiiiii((iiibKKfiiiiiiiiiii((iiiiiiiiiiiiiiiiii((iiiiiiiiiiiiiiifKK0(iiiiiiiiiiiiiiiiii((iiiiiiiiiiiiiiiiii((iiibKKfiiiiiiiiiii((iiiiiiiiiiiiiiiiii((iiiiiiiiiiiiiiiYKU((iiiiiiiiiiiiiiiiii((iiiiiiiiiiiiiiiiii((iiiiUKYiiiiiiiiiii((iiiiiiiiiiiiiiiiii((iiiiiiiiiiiiiiiYKU((iiiiiiiiiiiiiiiiii((iiiiiiiiiiiiiiiiii((iiiiUKYiiiiiiiiiii((iiiiiiiiiiiiiiiiii((iiiiiiiiiiiiiiiMKb((iiiiiiiiiiiiiiiiii((iiiiiiiiiiiiiiiiii((iiiibKMiiiiiiiiiii((iiiiiiiiiiiiiiiiii((iiiiiiiiiiiiiiiMKb((iiiiiiiiiiiiiiiiii((iiiiiiiiiiiiiiiiii((iiiibKMiiiiiiiiiii((iiiiiiiiiiiiiiiiii((iiiiiiiiiiiiii^KQi((iiiiiiiiiiiiiiiiii((iiiiiiiiiiiiiiiiii((iiiiiQK^iiiiiiiiii((iiiiiiiiiiiiiiiiii((iiiiiiiiiiiiii^KQi((iiiiiiiiiiiiiiiiii((iiiiiiiiiiiiiiiiii((iiiiiQK^iiiiiiiiii((iiiiiiiiiiiiiiiiii((iiiiiiiiiiiiiiUK\i((iiiiiiiiiiiiiiiiii((iiiiiiiiiiiiiiiiii((iiiii\KUiiiiiiiiii((iiiiiiiiiiiiiiiiii((iiiiiiiiiiiiiiUK\i((iiiiiiiiiiiiiiiiii((iiiiiiiiiiiiiiiiii((iiiii\KUiiiiiiiiii((iiiiiiiiiiiiiiiiii((iiiiiiiiiiiiiiLKei((iiiiiiiiiiiiiiiiii((iiiiiiiiiiiiiiiiii((iiiiieKLiiiiiiiiii((iiiiiiiiiiiiiiiiii((iiiiiiiiiiiiiiLKei((iiiiiiiiiiiiiiiiii((iiiiiiiiiiiiiiiiii((iiiiieKLiiiiiiiiii((iiiiiiiiiiiiiiiiii((iiiiiiiiiiiiiaKPii((iiiiiiiiiiiiiiiiii((iiiiiiiiiiiiiiiiii((iiiiiiPKaiiiiiiiii((iiiiiiiiiiiiiiiiii((iiiiiiiiiiiiiaKPii((iiiiiiiiiiiiiiiiii((iiiiiiiiiiiiiiiiii((iiiiiiPKaiiiiiiiii((iiiiiiiiiiiiiiiiii((iiiiiiiiiiiii[KWii((iiiiiiiiiiiiiiiiii((iiiiiiiiiiiiiiiiii((iiiiiiWK[iiiiiiiii((iiiiiiiiiiiiiiiiii((iiiiiiiiiiiii[KWii((iiiiiiiiiiiiiiiiii((iiiiiiiiiiiiiiiiii((iiiiiiWK[iiiiiiiii((iiiiiiiiiiiiiiiiii((iiiiiiiiiiiiiVK]ii((iiiiiiiiiiiiiiiiii((iiiiiiiiiiiiiiiiii((iiiiii]KViiiiiiiii((iiiiiiiiiiiiiiiiii((iiiiiiiiiiiiiVK]ii((iiiiiiiiiiiiiiiiii((iiiiiiiiiiiiiiiiii((iiiiii]KViiiiiiiii((iiiiiiiiiiiiii(((((((((((((((((((CK0((((((((((((((((((((((((((((((((((((((((((((((((((0KC((((((((((((((((((((((((((((((((((((((((((((CK0((((((((((((((((((((((((((((((((((((((((((((((((((0KC((((((((((((((((((((((((((((((((((((((((((((GK,((((((((((((((((((((((((((((((((((((((((((((((((((,KG((((((((((((((((((((((((((((((((((((((((((((GK,((((((((((((((((((((((((((((((((((((((((((((((((((,KG(((((((((((((((((((((((((iiii((iiiiiiiiiiiiiLKgii((iiiiiiiiiiiiiiiiii((iiiiiiiiiiiiiiiiii((iiiiiigKLiiiiiiiii((iiiiiiiiiiiiiiiiii((iiiiiiiiiiiiiLKgii((iiiiiiiiiiiiiiiiii((iiiiiiiiiiiiiiiiii((iiiiiigKLiiiiiiiii((iiiiiiiiiiiiiiiiii((iiiiiiiiiiiiiKKiii((iiiiiiiiiiiiiiiiii((iiiiiiiiiiiiiiiiii((iiiiiiiKKiiiiiiiii((iiiiiiiiiiiiiiiiii((iiiiiiiiiiiiiKKiii((iiiiiiiiiiiiiiiiii((iiiiiiiiiiiiiiiiii((iiiiiiiKKiiiiiiiii((iiiiiiiiiiiiiiiiii((iiiiiiiiiiiiiKKiii((iiiiiiiiiiiiiiiiii((iiiiiiiiiiiiiiiiii((iiiiiiiKKiiiiiiiii((iiiiiiiiiiiiiiiiii((iiiiiiiiiiiiiKKiii((iiiiiiiiiiiiiiiiii((iiiiiiiiiiiiiiiiii((iiiiiiiKKiiiiiiiii((iiiiiiiiiiiiiiiiii((iiiiiiiiiiiiiLKgii((iiiiiiiiiiiiiiiiii((iiiiiiiiiiiiiiiiii((iiiiiigKLiiiiiiiii((iiiiiiiiiiiiiiiiii((iiiiiiiiiiiiiLKgii((iiiiiiiiiiiiiiiiii((iiiiiiiiiiiiiiiiii((iiiiiigKLiiiiiiiii((iiiiiiiiiiiiiiiiii((iiiiiiiiiiiiiNKeii((iiiiiiiiiiiiiiiiii((iiiiiiiiiiiiiiiiii((iiiiiieKNiiiiiiiii((iiiiiiiiiiiiiiiiii((iiiiiiiiiiiiiNKeii((iiiiiiiiiiiiiiiiii((iiiiiiiiiiiiiiiiii((iiiiiieKNiiiiiiiii((iiiiiiiiiiiiiiiiii((iiiiiiiiiiiiiQKbii((iiiiiiiiiiiiiiiiii((iiiiiiiiiiiiiiiiii((iiiiiibKQiiiiiiiii((iiiiiiiiiiiiiiiiii((iiiiiiiiiiiiiQKbii((iiiiiiiiiiiiiiiiii((iiiiiiiiiiiiiiiiii((iiiiiibKQiiiiiiiii((iiiiiiiiiiiiiiiiii((iiiiiiiiiiiiiVK]ii((iiiiiiiiiiiiiiiiii((iiiiiiiiiiiiiiiiii((iiiiii]KViiiiiiiii((iiiiiiiiiiiiiiiiii((iiiiiiiiiiiiiVK]ii((iiiiiiiiiiiiiiiiii((iiiiiiiiiiiiiiiiii((iiiiii]KViiiiiiiii((iiiiiiiiiiiiiiiiii((iiiiiiiiiiiii[KWii((iiiiiiiiiiiiiiiiii((iiiiiiiiiiiiiiiiii((iiiiiiWK[iiiiiiiii((iiiiiiiiiiiiiiiiii((iiiiiiiiiiiii[KWii((iiiiiiiiiiiiiiiiii((iiiiiiiiiiiiiiiiii((iiiiiiWK[iiiiiiiii((iiiiiiiiiiiiiiiiii((iiiiiiiiiiiiiaKPii((iiiiiiiiiiiiiiiiii((iiiiiiiiiiiiiiiiii((iiiiiiPKaiiiiiiiii((iiiiiiiiiiiiiiiiii((iiiiiiiiiiiiiaKPii((iiiiiiiiiiiiiiiiii((iiiiiiiiiiiiiiiiii((iiiiiiPKaiiiiiiiii((iiiiiiiiiiiiiiiiii((iiiiiiiiiiiiiiLKei((iiiiiiiiiiiiiiiiii((iiiiiiiiiiiiiiiiii((iiiiieKLiiiiiiiiii((iiiiiiiiiiiiiiiiii((iiiiiiiiiiiiiiLKei((iiiiiiiiiiiiiiiiii((iiiiiiiiiiiiiiiiii((iiiiieKLiiiiiiiiii((iiiiiiiiiiiiiiiiii((iiiiiiiiiiiiiiUK\i((iiiiiiiiiiiiiiiiii((iiiiiiiiiiiiiiiiii((iiiii\KUiiiiiiiiii((iiiiiiiiiiiiiiiiii((iiiiiiiiiiiiiiUK\i((iiiiiiiiiiiiiiiiii((iiiiiiiiiiiiiiiiii((iiiii\KUiiiiiiiiii((iiiiiiiiiiiiiiiiii((iiiiiiiiiiiiii^KQi((iiiiiiiiiiiiiiiiii((iiiiiiiiiiiiiiiiii((iiiiiQK^iiiiiiiiii((iiiiiiiiiiiiiiiiii((iiiiiiiiiiiiii^KQi((iiiiiiiiiiiiiiiiii((iiiiiiiiiiiiiiiiii((iiiiiQK^iiiiiiiiii((iiiiiiiiiiiiiiiiii((iiiiiiiiiiiiiiiMKb((iiiiiiiiiiiiiiiiii((iiiiiiiiiiiiiiiiii((iiiibKMiiiiiiiiiii((iiiiiiiiiiiiiiiiii((iiiiiiiiiiiiiiiMKb((iiiiiiiiiiiiiiiiii((iiiiiiiiiiiiiiiiii((iiiibKMiiiiiiiiiii((iiiiiiiiiiiiiiiiii((iiiiiiiiiiiiiiiYKU((iiiiiiiiiiiiiiiiii((iiiiiiiiiiiiiiiiii((iiiiUKYiiiiiiiiiii((iiiiiiiiiiiiiiiiii((iiiiiiiiiiiiiiiYKU((iiiiiiiiiiiiiiiiii((iiiiiiiiiiiiiiiiii((iiiiUKYiiiiiiiiiii((iiiiiiiiiiiiiiiiii((iiiiiiiiiiiiiiifKK0(iiiiiiiiiiiiiiiiii((iiiiiiiiiiiiiiiiii((iiibKKfiiiiiiiiiii((iiiiiiiiiiiiiiiiii((iiiiiiiiiiiiiiifKK0(iiiiiiiiiiiiiiiiii((iiiiiiiiiiiiiiiiii((iiibKKfiiiiiiiiiii((iiiiiiiiiiiiiiiiii((iiiiiiiiiiiiiiiiYKB(iiiiiiiiiiiiiiiiii((iiiiiiiiiiiiiiiiii((iiiSKYiiiiiiiiiiii((iiiiiiiiiiiiiiiiii((iiiiiiiiiiiiiiiiYKB(iiiiiiiiiiiiiiiiii((iiiiiiiiiiiiiiiiii((iiiSKYiiiiiiiiiiii((iiiiiiiiiiiiiiiiii((iiiiiiiiiiiiiiiihNK7iiiiiiiiiiiiiiiiii((iiiiiiiiiiiiiiiiii((ii\KNhiiiiiiiiiiii((iiiiiiiiiiiiiiiiii((iiiiiiiiiiiiiiiihNK7iiiiiiiiiiiiiiiiii((iiiiiiiiiiiiiiiiii((ii\KNhiiiiiiiiiiii((iiiiiiiiiiiiiiiiii((iiiiiiiiiiiiiiiii^KKciiiiiiiiiiiiiiiii((iiiiiiiiiiiiiiiiii((icKK^iiiiiiiiiiiii((iiiiiiiiiiiiiiiiii((iiiiiiiiiiiiiiiii^KKciiiiiiiiiiiiiiiii((iiiiiiiiiiiiiiiiii((icKK^iiiiiiiiiiiii((iiiiiiiiiiiiii((((((((((((((((((((((((=KD)(((((((((((((((((((((((((((((((((((((()DK=((((((((((((((((((((((((((((((((((((((((((((((((((((((=KD)(((((((((((((((((((((((((((((((((((((()DK=(((((((((((((((((((((((((((((((((((((((((((((((((((((((CK@((((((((((((((((((((((((((((((((((((((@KC((((((((((((((((((((((((((((((((((((((((((((((((((((((((CK@((((((((((((((((((((((((((((((((((((((@KC(((((((((((((((((((((((((((((((iiii((iiiiiiiiiiiiiiiiii(-NKUiiiiiiiiiiiiiii((iiiiiiiiiiiiiiiiii(?KNeiiiiiiiiiiiiiii((iiiiiiiiiiiiiiiiii((iiiiiiiiiiiiiiiiii(-NKUiiiiiiiiiiiiiii((iiiiiiiiiiiiiiiiii(?KNeiiiiiiiiiiiiiii((iiiiiiiiiiiiiiiiii((iiiiiiiiiiiiiiiiii((cMKTgiiiiiiiiiiiii((iiiiiiiiiiiiiiiiig@KMciiiiiiiiiiiiiiii((iiiiiiiiiiiiiiiiii((iiiiiiiiiiiiiiiiii((cMKTgiiiiiiiiiiiii((iiiiiiiiiiiiiiiiig@KMciiiiiiiiiiiiiiii((iiiiiiiiiiiiiiiiii((iiiiiiiiiiiiiiiiii((icNKPciiiiiiiiiiii((iiiiiiiiiiiiiiiicPKGciiiiiiiiiiiiiiiii((iiiiiiiiiiiiiiiiii((iiiiiiiiiiiiiiiiii((icNKPciiiiiiiiiiii((iiiiiiiiiiiiiiiicPKGciiiiiiiiiiiiiiiii((iiiiiiiiiiiiiiiiii((iiiiiiiiiiiiiiiiii((iieQKK\iiiiiiiiiii((iiiiiiiiiiiiiii\KKC-iiiiiiiiiiiiiiiiii((iiiiiiiiiiiiiiiiii((iiiiiiiiiiiiiiiiii((iieQKK\iiiiiiiiiii((iiiiiiiiiiiiiii\KKC-iiiiiiiiiiiiiiiiii((iiiiiiiiiiiiiiiiii((iiiiiiiiiiiiiiiiii((iiiiWKKSbiiiiiiiii((iiiiiiiiiiiiibSKKW((iiiiiiiiiiiiiiiiii((iiiiiiiiiiiiiiiiii((iiiiiiiiiiiiiiiiii((iiiiWKKSbiiiiiiiii((iiiiiiiiiiiiibSKKW((iiiiiiiiiiiiiiiiii((iiiiiiiiiiiiiiiiii((iiiiiiiiiiiiiiiiii((iiiii^NKKUbiiiiiii((iiiiiiiiiiibUKKN^i((iiiiiiiiiiiiiiiiii((iiiiiiiiiiiiiiiiii((iiiiiiiiiiiiiiiiii((iiiii^NKKUbiiiiiii((iiiiiiiiiiibUKKN^i((iiiiiiiiiiiiiiiiii((iiiiiiiiiiiiiiiiii((iiiiiiiiiiiiiiiiii((iiiiiihYKKKQ\eiiii((iiiiiiiie\QKKKYhii((iiiiiiiiiiiiiiiiii((iiiiiiiiiiiiiiiiii((iiiiiiiiiiiiiiiiii((iiiiiihYKKKQ\eiiii((iiiiiiiie\QKKKYhii((iiiiiiiiiiiiiiiiii((iiiiiiiiiiiiiiiiii((iiiiiiiiiiiiiiiiii((iiiiiiiifYMKKKPW]b,)iigeb]WPKKKMYfiiii((iiiiiiiiiiiiiiiiii((iiiiiiiiiiiiiiiiii((iiiiiiiiiiiiiiiiii((iiiiiiiifYMKKKPW]b,)iigeb]WPKKKMYfiiii((iiiiiiiiiiiiiiiiii((iiiiiiiiiiiiiiiiii((iiiiiiiiiiiiiiiiii((iiiiiiiiiii^ULKKKKKKKKKKKKKKLU^iiiiiii((iiiiiiiiiiiiiiiiii((iiiiiiiiiiiiiiiiii((iiiiiiiiiiiiiiiiii((iiiiiiiiiii^ULKKKKKKKKKKKKKKLU^iiiiiii((iiiiiiiiiiiiiiiiii((iiiiiiiiiiiiiiiiii((iiiiiiiiiiiiiiiiii((iiiiiiiiiiiiiia[VQGIKKLNQV[aiiiiiiiiii((iiiiiiiiiiiiiiiiii((iiiiiiiiiiiiiiiiii((iiiiiiiiiiiiiiiiii((iiiiiiiiiiiiiia[VQGIKKLNQV[aiiiiiiiiii((iiiiiiiiiiiiiiiiii((iiiiiiiiiiiiiiiiii((iiiiiiiiiiiiiiiiii((iiiiiiiiiiiiiiiiii((iiiiiiiiiiiiiiiiii((iiiiiiiiiiiiiiiiii((iiiiiiiiiiiiiiiiii((iiiiiiiiiiiiiiiiii((iiiiiiiiiiiiiiiiii((iiiiiiiiiiiiiiiiii((iiiiiiiiiiiiiiiiii((iiiiiiiiiiiiiiiiii((iiiiiiiiiiiiiiiiii((iiiiiiiiiiiiiiiiii((iiiiiiiiiiiiiiiiii((iiiiiiiiiiiiiiiiii((iiiiiiiiiiiiiiiiii((iiiiiiiiiiiiiiiiii((iiiiiiiiiiiiiiiiii((iiiiiiiiiiiiiiiiii((iiiiiiiiiiiiiiiiii((iiiiiiiiiiiiiiiiii((iiiiiiiiiiiiiiiiii((iiiiiiiiiiiiiiiiii((iiiiiiiiiiiiiiiiii((iiiiiiiiiiiiiiiiii((iiiiiiiiiiiiiiiiii((iiiiiiiiiiiiiiiiii((iiiiiiiiiiiiiiiiii((iiiiiiiiiiiiiiiiii((iiiiiiiiiiiiiiiiii((iiiiiiiiiiiiiiiiii((iiiiiiiiiiiiiiiiii((iiiiiiiiiiiiiiiiii((iiiiiiiiiiiiiiiiii((iiiiiiiiiiiiiiiiii((iiiiiiiiiiiiiiiiii((iiiiiiiiiiiiiiiiii((iiiiiiiiiiiiiiiiii((iiiiiiiiiiiiiiiiii((iiiiiiiiiiiiiiiiii((iiiiiiiiiiiiiiiiii((iiiiiiiiiiiiiiiiii((iiiiiiiiiiiiiiiiii((iiiiiiiiiiiiiiiiii((iiiiiiiiiiiiiiiiii((iiiiiiiiiiiiiiiiii((iiiiiiiiiiiiiiiiii((iiiiiiiiiiiiiiiiii((iiiiiiiiiiiiiiiiii((iiiiiiiiiiiiiiiiii((iiiiiiiiiiiiiiiiii((iiiiiiiiiiiiiiiiii((iiiiiiiiiiiiiiiiii((iiiiiiiiiiiiiiiiii((iiiiiiiiiiiiiiiiii((iiiiiiiiiiiiiiiiii((iiiiiiiiiiiiiiiiii((iiiiiiiiiiiiiiiiii((iiiiiiiiiiiiiiiiii((iiiiiiiiiiiiiiiiii((iiiiiiiiiiiiiiiiii((iiiiiiiiiiiiiiiiii((iiiiiiiiiiiiiiiiii((iiiiiiiiiiiiiiiiii((iiiiiiiiiiiiiiiiii((iiiiiiiiiiiiiiiiii((iiiiiiiiiiiiiiiiii((iiiiiiiiiiiiiiiiii((iiiiiiiiiiiiiiiiii((iiiiiiiiiiiiiiiiii((iiiiiiiiiiiiiiiiii((iiiiiiiiiiiiiiiiii((iiiiiiiiiiiiiiiiii((iiiiiiiiiiiiiiiiii((iiiiiiiiiiiiiiiiii((iiiiiiiiiiiiiiiiii((iiiiiiiiiiiiiiiiii((iiiiiiiiiiiiiiiiii((iiiiiiiiiiiiiiiiii((iiiiiiiiiiiiiiiiii((iiiiiiiiiiiiii((((((((((((((((((((((((((((((((((((((((((((((((((((((((((((((((((((((((((((((((((((((((((((((((((((((((((((((((((((((((((((((((((((((((((((((((((((((((((((((((((((((((((((((((((((((((((((((((((((((((((((((((((((((((((((((((((((((((((((((((((((((((((((((((((((((((((((((((((((((((((((((((((((((((((((((((((((((((((((((((((((((((((((((((((((((((((((((((((((((((((((((((((((((((((((((((((((((((((((((((iiii((iiiiiiiiiiiiiiiiii((iiiiiiiiiiiiiiiiii((iiiiiiiiiiiiiiiiii((iiiiiiiiiiiiiiiiii((iiiiiiiiiiiiiiiiii((iiiiiiiiiiiiiiiiii((iiiiiiiiiiiiiiiiii((iiiiiiiiiiiiiiiiii((iiiiiiiiiiiiiiiiii((iiiiiiiiiiiiiiiiii((iiiiiiiiiiiiiiiiii((iiiiiiiiiiiiiiiiii((iiiiiiiiiiiiiiiiii((iiiiiiiiiiiiiiiiii((iiiiiiiiiiiiiiiiii((iiiiiiiiiiiiiiiiii((iiiiiiiiiiiiiiiiii((iiiiiiiiiiiiiiiiii((iiiiiiiiiiiiiiiiii((iiiiiiiiiiiiiiiiii((iiiiiiiiiiiiiiiiii((iiiiiiiiiiiiiiiiii((iiiiiiiiiiiiiiiiii((iiiiiiiiiiiiiiiiii((iiiiiiiiiiiiiiiiii((iiiiiiiiiiiiiiiiii((iiiiiiiiiiiiiiiiii((iiiiiiiiiiiiiiiiii((iiiiiiiiiiiiiiiiii((iiiiiiiiiiiiiiiiii((iiiiiiiiiiiiiiiiii((iiiiiiiiiiiiiiiiii((iiiiiiiiiiiiiiiiii((iiiiiiiiiiiiiiiiii((iiiiiiiiiiiiiiiiii((iiiiiiiiiiiiiiiiii((iiiiiiiiiiiiiiiiii((iiiiiiiiiiiiiiiiii((iiiiiiiiiiiiiiiiii((iiiiiiiiiiiiiiiiii((iiiiiiiiiiiiiiiiii((iiiiiiiiiiiiiiiiii((iiiiiiiiiiiiiiiiii((iiiiiiiiiiiiiiiiii((iiiiiiiiiiiiiiiiii((iiiiiiiiiiiiiiiiii((iiiiiiiiiiiiiiiiii((iiiiiiiiiiiiiiiiii((iiiiiiiiiiiiiiiiii((iiiiiiiiiiiiiiiiii((iiiiiiiiiiiiiiiiii((iiiiiiiiiiiiiiiiii((iiiiiiiiiiiiiiiiii((iiiiiiiiiiiiiiiiii((iiiiiiiiiiiiiiiiii((iiiiiiiiiiiiiiiiii((iiiiiiiiiiiiiiiiii((iiiiiiiiiiiiiiiiii((iiiiiiiiiiiiiiiiii((iiiiiiiiiiiiiiiiii((iiiiiiiiiiiiiiiiii((iiiiiiiiiiiiiiiiii((iiiiiiiiiiiiiiiiii((iiiiiiiiiiiiiiiiii((iiiiiiiiiiiiiiiiii((iiiiiiiiiiiiiiiiii((iiiiiiiiiiiiiiiiii((iiiiiiiiiiiiiiiiii((iiiiiiiiiiiiiiiiii((iiiiiiiiiiiiiiiiii((iiiiiiiiiiiiiiiiii((iiiiiiiiiiiiiiiiii((iiiiiiiiiiiiiiiiii((iiiiiiiiiiiiiiiiii((iiiiiiiiiiiiiiiiii((iiiiiiiiiiiiiiiiii((iiiiiiiiiiiiiiiiii((iiiiiiiiiiiiiiiiii((iiiiiiiiiiiiiiiiii((iiiiiiiiiiiiiiiiii((iiiiiiiiiiiiiiiiii((iiiiiiiiiiiiiiiiii((iiiiiiiiiiiiiiiiii((iiiiiiiiiiiiiiiiii((iiiiiiiiiiiiiiiiii((iiiiiiiiiiiiiiiiii((iiiiiiiiiiiiiiiiii((iiiiiiiiiiiiiiiiii((iiiiiiiiiiiiiiiiii((iiiiiiiiiiiiiiiiii((iiiiiiiiiiiiiiiiii((iiiiiiiiiiiiiiiiii((iiiiiiiiiiiiiiiiii((iiiiiiiiiiiiiiiiii((iiiiiiiiiiiiiiiiii((iiiiiiiiiiiiiiiiii((iiiiiiiiiiiiiiiiii((iiiiiiiiiiiiiiiiii((iiiiiiiiiiiiiiiiii((iiiiiiiiiiiiiiiiii((iiiiiiiiiiiiiiiiii((iiiiiiiiiiiiiiiiii((iiiiiiiiiiiiiiiiii((iiiiiiiiiiiiiiiiii((iiiiiiiiiiiiiiiiii((iiiiiiiiiiiiiiiiii((iiiiiiiiiiiiiiiiii((iiiiiiiiiiiiiiiiii((iiiiiiiiiiiiiiiiii((iiiiiiiiiiiiiiiiii((iiiiiiiiiiiiiiiiii((iiiiiiiiiiiiiiiiii((iiiiiiiiiiiiiiiiii((iiiiiiiiiiiiiiiiii((iiiiiiiiiiiiiiiiii((iiiiiiiiiiiiiiiiii((iiiiiiiiiiiiiiiiii((iiiiiiiiiiiiiiiiii((iiiiiiiiiiiiiiiiii((iiiiiiiiiiiiiiiiii((iiiiiiiiiiiiiiiiii((iiiiiiiiiiiiiiiiii((iiiiiiiiiiiiiiiiii((iiiiiiiiiiiiiiiiii((iiiiiiiiiiiiiiiiii((iiiiiiiiiiiiiiiiii((iiiiiiiiiiiiiiiiii((iiiiiiiiiiiiiiiiii((iiiiiiiiiiiiiiiiii((iiiiiiiiiiiiiiiiii((iiiiiiiiiiiiiiiiii((iiiiiiiiiiiiiiiiii((iiiiiiiiiiiiiiiiii((iiiiiiiiiiiiiiiiii((iiiiiiiiiiiiiiiiii((iiiiiiiiiiiiiiiiii((iiiiiiiiiiiiiiiiii((iiiiiiiiiiiiiiiiii((iiiiiiiiiiiiiiiiii((iiiiiiiiiiiiiiiiii((iiiiiiiiiiiiiiiiii((iiiiiiiiiiiiiiiiii((iiiiiiiiiiiiiiiiii((iiiiiiiiiiiiiiiiii((iiiiiiiiiiiiiiiiii((iiiiiiiiiiiiiiiiii((iiiiiiiiiiiiiiiiii((iiiiiiiiiiiiiiiiii((iiiiiiiiiiiiiiiiii((iiiiiiiiiiiiiiiiii((iiiiiiiiiiiiiiiiii((iiiiiiiiiiiiiiiiii((iiiiiiiiiiiiiiiiii((iiiiiiiiiiiiiiiiii((iiiiiiiiiiiiiiiiii((iiiiiiiiiiiiiiiiii((iiiiiiiiiiiiiiiiii((iiiiiiiiiiiiiiiiii((iiiiiiiiiiiiiiiiii((iiiiiiiiiiiiiiiiii((iiiiiiiiiiiiiiiiii((iiiiiiiiiiiiiiiiii((iiiiiiiiiiiiiiiiii((iiiiiiiiiiiiiiiiii((iiiiiiiiiiiiiiiiii((iiiiiiiiiiiiiiiiii((iiiiiiiiiiiiiiiiii((iiiiiiiiiiiiiiiiii((iiiiiiiiiiiiiiiiii((iiiiiiiiiiiiiiiiii((iiiiiiiiiiiiiiiiii((iiiiiiiiiiiiiiiiii((iiiiiiiiiiiiiiiiii((iiiiiiiiiiiiiiiiii((iiiiiiiiiiiiiiiiii((iiiiiiiiiiiiiiiiii((iiiiiiiiiiiiiiiiii((iiiiiiiiiiiiiiiiii((iiiiiiiiiiiiiiiiii((iiiiiiiiiiiiii((((((((((((((((((((((((((((((((((((((((((((((((((((((((((((((((((((((((((((((((((((((((((((((((((((((((((((((((((((((((((((((((((((((((((((((((((((((((((((((((((((((((((((((((((((((((((((((((((((((((((((((((((((((((((((((((((((((((((((((((((((((((((((((((((((((((((((((((((((((((((((((((((((((((((((((((((((((((((((((((((((((((((((((((((((((((((((((((((((((((((((((((((((((((((((((((((((((((((((((((iiii((iiiiiiiiiiiiiiiiii((iiiiiiiiiiiiiiiiii((iiiiiiiiiiiiiiiiii((iiiiiiiiiiiiiiiiii((iiiiiiiiiiiiiiiiii((iiiiiiiiiiiiiiiiii((iiiiiiiiiiiiiiiiii((iiiiiiiiiiiiiiiiii((iiiiiiiiiiiiiiiiii((iiiiiiiiiiiiiiiiii((iiiiiiiiiiiiiiiiii((iiiiiiiiiiiiiiiiii((iiiiiiiiiiiiiiiiii((iiiiiiiiiiiiiiiiii((iiiiiiiiiiiiiiiiii((iiiiiiiiiiiiiiiiii((iiiiiiiiiiiiiiiiii((iiiiiiiiiiiiiiiiii((iiiiiiiiiiiiiiiiii((iiiiiiiiiiiiiiiiii((iiiiiiiiiiiiiiiiii((iiiiiiiiiiiiiiiiii((iiiiiiiiiiiiiiiiii((iiiiiiiiiiiiiiiiii((iiiiiiiiiiiiiiiiii((iiiiiiiiiiiiiiiiii((iiiiiiiiiiiiiiiiii((iiiiiiiiiiiiiiiiii((iiiiiiiiiiiiiiiiii((iiiiiiiiiiiiiiiiii((iiiiiiiiiiiiiiiiii((iiiiiiiiiiiiiiiiii((iiiiiiiiiiiiiiiiii((iiiiiiiiiiiiiiiiii((iiiiiiiiiiiiiiiiii((iiiiiiiiiiiiiiiiii((iiiiiiiiiiiiiiiiii((iiiiiiiiiiiiiiiiii((iiiiiiiiiiiiiiiiii((iiiiiiiiiiiiiiiiii((iiiiiiiiiiiiiiiiii((iiiiiiiiiiiiiiiiii((iiiiiiiiiiiiiiiiii((iiiiiiiiiiiiiiiiii((iiiiiiiiiiiiiiiiii((iiiiiiiiiiiiiiiiii((iiiiiiiiiiiiiiiiii((iiiiiiiiiiiiiiiiii((iiiiiiiiiiiiiiiiii((iiiiiiiiiiiiiiiiii((iiiiiiiiiiiiiiiiii((iiiiiiiiiiiiiiiiii((iiiiiiiiiiiiiiiiii((iiiiiiiiiiiiiiiiii((iiiiiiiiiiiiiiiiii((iiiiiiiiiiiiiiiiii((iiiiiiiiiiiiiiiiii((iiiiiiiiiiiiiiiiii((iiiiiiiiiiiiiiiiii((iiiiiiiiiiiiiiiiii((iiiiiiiiiiiiiiiiii((iiiiiiiiiiiiiiiiii((iiiiiiiiiiiiiiiiii((iiiiiiiiiiiiiiiiii((iiiiiiiiiiiiiiiiii((iiiiiiiiiiiiiiiiii((iiiiiiiiiiiiiiiiii((iiiiiiiiiiiiiiiiii((iiiiiiiiiiiiiiiiii((iiiiiiiiiiiiiiiiii((iiiiiiiiiiiiiiiiii((iiiiiiiiiiiiiiiiii((iiiiiiiiiiiiiiiiii((iiiiiiiiiiiiiiiiii((iiiiiiiiiiiiiiiiii((iiiiiiiiiiiiiiiiii((iiiiiiiiiiiiiiiiii((iiiiiiiiiiiiiiiiii((iiiiiiiiiiiiiiiiii((iiiiiiiiiiiiiiiiii((iiiiiiiiiiiiiiiiii((iiiiiiiiiiiiiiiiii((iiiiiiiiiiiiiiiiii((iiiiiiiiiiiiiiiiii((iiiiiiiiiiiiiiiiii((iiiiiiiiiiiiiiiiii((iiiiiiiiiiiiiiiiii((iiiiiiiiiiiiiiiiii((iiiiiiiiiiiiiiiiii((iiiiiiiiiiiiiiiiii((iiiiiiiiiiiiiiiiii((iiiiiiiiiiiiiiiiii((iiiiiiiiiiiiiiiiii((iiiiiiiiiiiiiiiiii((iiiiiiiiiiiiiiiiii((iiiiiiiiiiiiiiiiii((iiiiiiiiiiiiiiiiii((iiiiiiiiiiiiiiiiii((iiiiiiiiiiiiiiiiii((iiiiiiiiiiiiiiiiii((iiiiiiiiiiiiiiiiii((iiiiiiiiiiiiiiiiii((iiiiiiiiiiiiiiiiii((iiiiiiiiiiiiiiiiii((iiiiiiiiiiiiiiiiii((iiiiiiiiiiiiiiiiii((iiiiiiiiiiiiiiiiii((iiiiiiiiiiiiiiiiii((iiiiiiiiiiiiiiiiii((iiiiiiiiiiiiiiiiii((iiiiiiiiiiiiiiiiii((iiiiiiiiiiiiiiiiii((iiiiiiiiiiiiiiiiii((iiiiiiiiiiiiiiiiii((iiiiiiiiiiiiiiiiii((iiiiiiiiiiiiiiiiii((iiiiiiiiiiiiiiiiii((iiiiiiiiiiiiiiiiii((iiiiiiiiiiiiiiiiii((iiiiiiiiiiiiiiiiii((iiiiiiiiiiiiiiiiii((iiiiiiiiiiiiiiiiii((iiiiiiiiiiiiiiiiii((iiiiiiiiiiiiiiiiii((iiiiiiiiiiiiiiiiii((iiiiiiiiiiiiiiiiii((iiiiiiiiiiiiiiiiii((iiiiiiiiiiiiiiiiii((iiiiiiiiiiiiiiiiii((iiiiiiiiiiiiiiiiii((iiiiiiiiiiiiiiiiii((iiiiiiiiiiiiiiiiii((iiiiiiiiiiiiiiiiii((iiiiiiiiiiiiiiiiii((iiiiiiiiiiiiiiiiii((iiiiiiiiiiiiiiiiii((iiiiiiiiiiiiiiiiii((iiiiiiiiiiiiiiiiii((iiiiiiiiiiiiiiiiii((iiiiiiiiiiiiiiiiii((iiiiiiiiiiiiiiiiii((iiiiiiiiiiiiiia[VQGIKKLNQV[aiiiiiiiiii((iiiiiiiiiiiiiiiiii((iiiiiiiiiiiiiiiiii((iiiiiiiiiiiiiiiiii((iiiiiiiiiiiiiia[VQGIKKLNQV[aiiiiiiiiii((iiiiiiiiiiiiiiiiii((iiiiiiiiiiiiiiiiii((iiiiiiiiiiiiiiiiii((iiiiiiiiiii^ULKKKKKKKKKKKKKKLU^iiiiiii((iiiiiiiiiiiiiiiiii((iiiiiiiiiiiiiiiiii((iiiiiiiiiiiiiiiiii((iiiiiiiiiii^ULKKKKKKKKKKKKKKLU^iiiiiii((iiiiiiiiiiiiiiiiii((iiiiiiiiiiiiiiiiii((iiiiiiiiiiiiiiiiii((iiiiiiiifYMKKKPW]b,)iigeb]WPKKKMYfiiii((iiiiiiiiiiiiiiiiii((iiiiiiiiiiiiiiiiii((iiiiiiiiiiiiiiiiii((iiiiiiiifYMKKKPW]b,)iigeb]WPKKKMYfiiii((iiiiiiiiiiiiiiiiii((iiiiiiiiiiiiiiiiii((iiiiiiiiiiiiiiiiii((iiiiiihYKKKQ\eiiii((iiiiiiiie\QKKKYhii((iiiiiiiiiiiiiiiiii((iiiiiiiiiiiiiiiiii((iiiiiiiiiiiiiiiiii((iiiiiihYKKKQ\eiiii((iiiiiiiie\QKKKYhii((iiiiiiiiiiiiiiiiii((iiiiiiiiiiiiii(((((((((((((((((((((((((((((((4GKK?0((((((((((((((((((((0?KKG4((((((((((((((((((((((((((((((((((((((((((((((((((((((((((((((((((((4GKK?0((((((((((((((((((((0?KKG4(((((((((((((((((((((((((((((((((((((((((((((((((((((((((((((((((((=KKB0((((((((((((((((((((((((0BKK=((((((((((((((((((((((((((((((((((((((((((((((((((((((((((((((((((=KKB0((((((((((((((((((((((((0BKK=((((((((((((((((((((((((((((((((((((iiii((iiiiiiiiiiiiiiiiii((iieQKK\iiiiiiiiiii((iiiiiiiiiiiiiii\KKC-iiiiiiiiiiiiiiiiii((iiiiiiiiiiiiiiiiii((iiiiiiiiiiiiiiiiii((iieQKK\iiiiiiiiiii((iiiiiiiiiiiiiii\KKC-iiiiiiiiiiiiiiiiii((iiiiiiiiiiiiiiiiii((iiiiiiiiiiiiiiiiii((icNKPciiiiiiiiiiii((iiiiiiiiiiiiiiiicPKGciiiiiiiiiiiiiiiii((iiiiiiiiiiiiiiiiii((iiiiiiiiiiiiiiiiii((icNKPciiiiiiiiiiii((iiiiiiiiiiiiiiiicPKGciiiiiiiiiiiiiiiii((iiiiiiiiiiiiiiiiii((iiiiiiiiiiiiiiiiii((cMKTgiiiiiiiiiiiii((iiiiiiiiiiiiiiiiig@KMciiiiiiiiiiiiiiii((iiiiiiiiiiiiiiiiii((iiiiiiiiiiiiiiiiii((cMKTgiiiiiiiiiiiii((iiiiiiiiiiiiiiiiig@KMciiiiiiiiiiiiiiii((iiiiiiiiiiiiiiiiii((iiiiiiiiiiiiiiiiii(-NKUiiiiiiiiiiiiiii((iiiiiiiiiiiiiiiiii(?KNeiiiiiiiiiiiiiii((iiiiiiiiiiiiiiiiii((iiiiiiiiiiiiiiiiii(-NKUiiiiiiiiiiiiiii((iiiiiiiiiiiiiiiiii(?KNeiiiiiiiiiiiiiii((iiiiiiiiiiiiiiiiii((iiiiiiiiiiiiiiiiii(CKTiiiiiiiiiiiiiiii((iiiiiiiiiiiiiiiiii((TKQiiiiiiiiiiiiiii((iiiiiiiiiiiiiiiiii((iiiiiiiiiiiiiiiiii(CKTiiiiiiiiiiiiiiii((iiiiiiiiiiiiiiiiii((TKQiiiiiiiiiiiiiii((iiiiiiiiiiiiiiiiii((iiiiiiiiiiiiiiiiii=KPgiiiiiiiiiiiiiiii((iiiiiiiiiiiiiiiiii((gPKWiiiiiiiiiiiiii((iiiiiiiiiiiiiiiiii((iiiiiiiiiiiiiiiiii=KPgiiiiiiiiiiiiiiii((iiiiiiiiiiiiiiiiii((gPKWiiiiiiiiiiiiii((iiiiiiiiiiiiiiiiii((iiiiiiiiiiiiiiiii^KKciiiiiiiiiiiiiiiii((iiiiiiiiiiiiiiiiii((icKK^iiiiiiiiiiiii((iiiiiiiiiiiiiiiiii((iiiiiiiiiiiiiiiii^KKciiiiiiiiiiiiiiiii((iiiiiiiiiiiiiiiiii((icKK^iiiiiiiiiiiii((iiiiiiiiiiiiiiiiii((iiiiiiiiiiiiiiiihNK7iiiiiiiiiiiiiiiiii((iiiiiiiiiiiiiiiiii((ii\KNhiiiiiiiiiiii((iiiiiiiiiiiiiiiiii((iiiiiiiiiiiiiiiihNK7iiiiiiiiiiiiiiiiii((iiiiiiiiiiiiiiiiii((ii\KNhiiiiiiiiiiii((iiiiiiiiiiiiiiiiii((iiiiiiiiiiiiiiiiYKB(iiiiiiiiiiiiiiiiii((iiiiiiiiiiiiiiiiii((iiiSKYiiiiiiiiiiii((iiiiiiiiiiiiiiiiii((iiiiiiiiiiiiiiiiYKB(iiiiiiiiiiiiiiiiii((iiiiiiiiiiiiiiiiii((iiiSKYiiiiiiiiiiii((iiiiiiiiiiiiiiiiii((iiiiiiiiiiiiiiifKK0(iiiiiiiiiiiiiiiiii((iiiiiiiiiiiiiiiiii((iiibKKfiiiiiiiiiii((iiiiiiiiiiiiiiiiii((iiiiiiiiiiiiiiifKK0(iiiiiiiiiiiiiiiiii((iiiiiiiiiiiiiiiiii((iiibKKfiiiiiiiiiii((iiiiiiiiiiiiiiiiii((iiiiiiiiiiiiiiiYKU((iiiiiiiiiiiiiiiiii((iiiiiiiiiiiiiiiiii((iiiiUKYiiiiiiiiiii((iiiiiiiiiiiiiiiiii((iiiiiiiiiiiiiiiYKU((iiiiiiiiiiiiiiiiii((iiiiiiiiiiiiiiiiii((iiiiUKYiiiiiiiiiii((iiiiiiiiiiiiiiiiii((iiiiiiiiiiiiiiiMKb((iiiiiiiiiiiiiiiiii((iiiiiiiiiiiiiiiiii((iiiibKMiiiiiiiiiii((iiiiiiiiiiiiiiiiii((iiiiiiiiiiiiiiiMKb((iiiiiiiiiiiiiiiiii((iiiiiiiiiiiiiiiiii((iiiibKMiiiiiiiiiii((iiiiiiiiiiiiiiiiii((iiiiiiiiiiiiii^KQi((iiiiiiiiiiiiiiiiii((iiiiiiiiiiiiiiiiii((iiiiiQK^iiiiiiiiii((iiiiiiiiiiiiiiiiii((iiiiiiiiiiiiii^KQi((iiiiiiiiiiiiiiiiii((iiiiiiiiiiiiiiiiii((iiiiiQK^iiiiiiiiii((iiiiiiiiiiiiiiiiii((iiiiiiiiiiiiiiUK\i((iiiiiiiiiiiiiiiiii((iiiiiiiiiiiiiiiiii((iiiii\KUiiiiiiiiii((iiiiiiiiiiiiiiiiii((iiiiiiiiiiiiiiUK\i((iiiiiiiiiiiiiiiiii((iiiiiiiiiiiiiiiiii((iiiii\KUiiiiiiiiii((iiiiiiiiiiiiiiiiii((iiiiiiiiiiiiiiLKei((iiiiiiiiiiiiiiiiii((iiiiiiiiiiiiiiiiii((iiiiieKLiiiiiiiiii((iiiiiiiiiiiiiiiiii((iiiiiiiiiiiiiiLKei((iiiiiiiiiiiiiiiiii((iiiiiiiiiiiiiiiiii((iiiiieKLiiiiiiiiii((iiiiiiiiiiiiiiiiii((iiiiiiiiiiiiiaKPii((iiiiiiiiiiiiiiiiii((iiiiiiiiiiiiiiiiii((iiiiiiPKaiiiiiiiii((iiiiiiiiiiiiiiiiii((iiiiiiiiiiiiiaKPii((iiiiiiiiiiiiiiiiii((iiiiiiiiiiiiiiiiii((iiiiiiPKaiiiiiiiii((iiiiiiiiiiiiiiiiii((iiiiiiiiiiiii[KWii((iiiiiiiiiiiiiiiiii((iiiiiiiiiiiiiiiiii((iiiiiiWK[iiiiiiiii((iiiiiiiiiiiiiiiiii((iiiiiiiiiiiii[KWii((iiiiiiiiiiiiiiiiii((iiiiiiiiiiiiiiiiii((iiiiiiWK[iiiiiiiii((iiiiiiiiiiiiiiiiii((iiiiiiiiiiiiiVK]ii((iiiiiiiiiiiiiiiiii((iiiiiiiiiiiiiiiiii((iiiiii]KViiiiiiiii((iiiiiiiiiiiiiiiiii((iiiiiiiiiiiiiVK]ii((iiiiiiiiiiiiiiiiii((iiiiiiiiiiiiiiiiii((iiiiii]KViiiiiiiii((iiiiiiiiiiiiii(((((((((((((((((((CK0((((((((((((((((((((((((((((((((((((((((((((((((((0KC((((((((((((((((((((((((((((((((((((((((((((CK0((((((((((((((((((((((((((((((((((((((((((((((((((0KC((((((((((((((((((((((((((((((((((((((((((((GK,((((((((((((((((((((((((((((((((((((((((((((((((((,KG((((((((((((((((((((((((((((((((((((((((((((GK,((((((((((((((((((((((((((((((((((((((((((((((((((,KG(((((((((((((((((((((((((iiii((iiiiiiiiiiiiiLKgii((iiiiiiiiiiiiiiiiii((iiiiiiiiiiiiiiiiii((iiiiiigKLiiiiiiiii((iiiiiiiiiiiiiiiiii((iiiiiiiiiiiiiLKgii((iiiiiiiiiiiiiiiiii((iiiiiiiiiiiiiiiiii((iiiiiigKLiiiiiiiii((iiiiiiiiiiiiiiiiii((iiiiiiiiiiiiiKKiii((iiiiiiiiiiiiiiiiii((iiiiiiiiiiiiiiiiii((iiiiiiiKKiiiiiiiii((iiiiiiiiiiiiiiiiii((iiiiiiiiiiiiiKKiii((iiiiiiiiiiiiiiiiii((iiiiiiiiiiiiiiiiii((iiiiiiiKKiiiiiiiii((iiiiiiiiiiiiiiiiii((iiiiiiiiiiiiiKKiii((iiiiiiiiiiiiiiiiii((iiiiiiiiiiiiiiiiii((iiiiiiiKKiiiiiiiii((iiiiiiiiiiiiiiiiii((iiiiiiiiiiiiiKKiii((iiiiiiiiiiiiiiiiii((iiiiiiiiiiiiiiiiii((iiiiiiiKKiiiiiiiii((iiiiiiiiiiiiiiiiii((iiiiiiiiiiiiiLKgii((iiiiiiiiiiiiiiiiii((iiiiiiiiiiiiiiiiii((iiiiiigKLiiiiiiiii((iiiiiiiiiiiiiiiiii((iiiiiiiiiiiiiLKgii((iiiiiiiiiiiiiiiiii((iiiiiiiiiiiiiiiiii((iiiiiigKLiiiiiiiii((iiiiiiiiiiiiiiiiii((iiiiiiiiiiiiiNKeii((iiiiiiiiiiiiiiiiii((iiiiiiiiiiiiiiiiii((iiiiiieKNiiiiiiiii((iiiiiiiiiiiiiiiiii((iiiiiiiiiiiiiNKeii((iiiiiiiiiiiiiiiiii((iiiiiiiiiiiiiiiiii((iiiiiieKNiiiiiiiii((iiiiiiiiiiiiiiiiii((iiiiiiiiiiiiiQKbii((iiiiiiiiiiiiiiiiii((iiiiiiiiiiiiiiiiii((iiiiiibKQiiiiiiiii((iiiiiiiiiiiiiiiiii((iiiiiiiiiiiiiQKbii((iiiiiiiiiiiiiiiiii((iiiiiiiiiiiiiiiiii((iiiiiibKQiiiiiiiii((iiiiiiiiiiiiiiiiii((iiiiiiiiiiiiiVK]ii((iiiiiiiiiiiiiiiiii((iiiiiiiiiiiiiiiiii((iiiiii]KViiiiiiiii((iiiiiiiiiiiiiiiiii((iiiiiiiiiiiiiVK]ii((iiiiiiiiiiiiiiiiii((iiiiiiiiiiiiiiiiii((iiiiii]KViiiiiiiii((iiiiiiiiiiiiiiiiii((iiiiiiiiiiiii[KWii((iiiiiiiiiiiiiiiiii((iiiiiiiiiiiiiiiiii((iiiiiiWK[iiiiiiiii((iiiiiiiiiiiiiiiiii((iiiiiiiiiiiii[KWii((iiiiiiiiiiiiiiiiii((iiiiiiiiiiiiiiiiii((iiiiiiWK[iiiiiiiii((iiiiiiiiiiiiiiiiii((iiiiiiiiiiiiiaKPii((iiiiiiiiiiiiiiiiii((iiiiiiiiiiiiiiiiii((iiiiiiPKaiiiiiiiii((iiiiiiiiiiiiiiiiii((iiiiiiiiiiiiiaKPii((iiiiiiiiiiiiiiiiii((iiiiiiiiiiiiiiiiii((iiiiiiPKaiiiiiiiii((iiiiiiiiiiiiiiiiii((iiiiiiiiiiiiiiLKei((iiiiiiiiiiiiiiiiii((iiiiiiiiiiiiiiiiii((iiiiieKLiiiiiiiiii((iiiiiiiiiiiiiiiiii((iiiiiiiiiiiiiiLKei((iiiiiiiiiiiiiiiiii((iiiiiiiiiiiiiiiiii((iiiiieKLiiiiiiiiii((iiiiiiiiiiiiiiiiii((iiiiiiiiiiiiiiUK\i((iiiiiiiiiiiiiiiiii((iiiiiiiiiiiiiiiiii((iiiii\KUiiiiiiiiii((iiiiiiiiiiiiiiiiii((iiiiiiiiiiiiiiUK\i((iiiiiiiiiiiiiiiiii((iiiiiiiiiiiiiiiiii((iiiii\KUiiiiiiiiii((iiiiiiiiiiiiiiiiii((iiiiiiiiiiiiii^KQi((iiiiiiiiiiiiiiiiii((iiiiiiiiiiiiiiiiii((iiiiiQK^iiiiiiiiii((iiiiiiiiiiiiiiiiii((iiiiiiiiiiiiii^KQi((iiiiiiiiiiiiiiiiii((iiiiiiiiiiiiiiiiii((iiiiiQK^iiiiiiiiii((iiiiiiiiiiiiiiiiii((iiiiiiiiiiiiiiiMKb((iiiiiiiiiiiiiiiiii((iiiiiiiiiiiiiiiiii((iiiibKMiiiiiiiiiii((iiiiiiiiiiiiiiiiii((iiiiiiiiiiiiiiiMKb((iiiiiiiiiiiiiiiiii((iiiiiiiiiiiiiiiiii((iiiibKMiiiiiiiiiii((iiiiiiiiiiiiiiiiii((iiiiiiiiiiiiiiiYKU((iiiiiiiiiiiiiiiiii((iiiiiiiiiiiiiiiiii((iiiiUKYiiiiiiiiiii((iiiiiiiiiiiiiiiiii((iiiiiiiiiiiiiiiYKU((iiiiiiiiiiiiiiiiii((iiiiiiiiiiiiiiiiii((iiiiUKYiiiiiiiiiii((iiiiiiiiiiiiiiiiii((iiiiiiiiiiiiiiifKK0(iiiiiiiiiiiiiiiiii((iiiiiiiiiiiiiiiiii((iiibKKfiiiiiiiiiii((iiiiiiiiiiiiiiiiii((iiiiiiiiiiiiiiifKK0(iiiiiiiiiiiiiiiiii((iiiiiiiiiiiiiiiiii((iiibKKfiiiiiiiiiii((iiiiiiiiiiiiiiiiii((iiiiiiiiiiiiiiiiYKB(iiiiiiiiiiiiiiiiii((iiiiiiiiiiiiiiiiii((iiiSKYiiiiiiiiiiii((iiiiiiiiiiiiiiiiii((iiiiiiiiiiiiiiiiYKB(iiiiiiiiiiiiiiiiii((iiiiiiiiiiiiiiiiii((iiiSKYiiiiiiiiiiii((iiiiiiiiiiiiiiiiii((iiiiiiiiiiiiiiiihNK7iiiiiiiiiiiiiiiiii((iiiiiiiiiiiiiiiiii((ii\KNhiiiiiiiiiiii((iiiiiiiiiiiiiiiiii((iiiiiiiiiiiiiiiihNK7iiiiiiiiiiiiiiiiii((iiiiiiiiiiiiiiiiii((ii\KNhiiiiiiiiiiii((iiiiiiiiiiiiiiiiii((iiiiiiiiiiiiiiiii^KKciiiiiiiiiiiiiiiii((iiiiiiiiiiiiiiiiii((icKK^iiiiiiiiiiiii((iiiiiiiiiiiiiiiiii((iiiiiiiiiiiiiiiii^KKciiiiiiiiiiiiiiiii((iiiiiiiiiiiiiiiiii((icKK^iiiiiiiiiiiii((iiiiiiiiiiiiii((((((((((((((((((((((((=KD)(((((((((((((((((((((((((((((((((((((()DK=((((((((((((((((((((((((((((((((((((((((((((((((((((((=KD)(((((((((((((((((((((((((((((((((((((()DK=(((((((((((((((((((((((((((((((((((((((((((((((((((((((CK@((((((((((((((((((((((((((((((((((((((@KC((((((((((((((((((((((((((((((((((((((((((((((((((((((((CK@((((((((((((((((((((((((((((((((((((((@KC(((((((((((((((((((((((((((((((iiii((iiiiiiiiiiiiiiiiii(-NKUiiiiiiiiiiiiiii((iiiiiiiiiiiiiiiiii(?KNeiiiiiiiiiiiiiii((iiiiiiiiiiiiiiiiii((iiiiiiiiiiiiiiiiii(-NKUiiiiiiiiiiiiiii((iiiiiiiiiiiiiiiiii(?KNeiiiiiiiiiiiiiii((iiiiiiiiiiiiiiiiii((iiiiiiiiiiiiiiiiii((cMKTgiiiiiiiiiiiii((iiiiiiiiiiiiiiiiig@KMciiiiiiiiiiiiiiii((iiiiiiiiiiiiiiiiii((iiiiiiiiiiiiiiiiii((cMKTgiiiiiiiiiiiii((iiiiiiiiiiiiiiiiig@KMciiiiiiiiiiiiiiii((iiiiiiiiiiiiiiiiii((iiiiiiiiiiiiiiiiii((icNKPciiiiiiiiiiii((iiiiiiiiiiiiiiiicPKGciiiiiiiiiiiiiiiii((iiiiiiiiiiiiiiiiii((iiiiiiiiiiiiiiiiii((icNKPciiiiiiiiiiii((iiiiiiiiiiiiiiiicPKGciiiiiiiiiiiiiiiii((iiiiiiiiiiiiiiiiii((iiiiiiiiiiiiiiiiii((iieQKK\iiiiiiiiiii((iiiiiiiiiiiiiii\KKC-iiiiiiiiiiiiiiiiii((iiiiiiiiiiiiiiiiii((iiiiiiiiiiiiiiiiii((iieQKK\iiiiiiiiiii((iiiiiiiiiiiiiii\KKC-iiiiiiiiiiiiiiiiii((iiiiiiiiiiiiiiiiii((iiiiiiiiiiiiiiiiii((iiiiWKKSbiiiiiiiii((iiiiiiiiiiiiibSKKW((iiiiiiiiiiiiiiiiii((iiiiiiiiiiiiiiiiii((iiiiiiiiiiiiiiiiii((iiiiWKKSbiiiiiiiii((iiiiiiiiiiiiibSKKW((iiiiiiiiiiiiiiiiii((iiiiiiiiiiiiiiiiii((iiiiiiiiiiiiiiiiii((iiiii^NKKUbiiiiiii((iiiiiiiiiiibUKKN^i((iiiiiiiiiiiiiiiiii((iiiiiiiiiiiiiiiiii((iiiiiiiiiiiiiiiiii((iiiii^NKKUbiiiiiii((iiiiiiiiiiibUKKN^i((iiiiiiiiiiiiiiiiii((iiiiiiiiiiiiiiiiii((iiiiiiiiiiiiiiiiii((iiiiiihYKKKQ\eiiii((iiiiiiiie\QKKKYhii((iiiiiiiiiiiiiiiiii((iiiiiiiiiiiiiiiiii((iiiiiiiiiiiiiiiiii((iiiiiihYKKKQ\eiiii((iiiiiiiie\QKKKYhii((iiiiiiiiiiiiiiiiii((iiiiiiiiiiiiiiiiii((iiiiiiiiiiiiiiiiii((iiiiiiiifYMKKKPW]b,)iigeb]WPKKKMYfiiii((iiiiiiiiiiiiiiiiii((iiiiiiiiiiiiiiiiii((iiiiiiiiiiiiiiiiii((iiiiiiiifYMKKKPW]b,)iigeb]WPKKKMYfiiii((iiiiiiiiiiiiiiiiii((iiiiiiiiiiiiiiiiii((iiiiiiiiiiiiiiiiii((iiiiiiiiiii^ULKKKKKKKKKKKKKKLU^iiiiiii((iiiiiiiiiiiiiiiiii((iiiiiiiiiiiiiiiiii((iiiiiiiiiiiiiiiiii((iiiiiiiiiii^ULKKKKKKKKKKKKKKLU^iiiiiii((iiiiiiiiiiiiiiiiii((iiiiiiiiiiiiiiiiii((iiiiiiiiiiiiiiiiii((iiiiiiiiiiiiiia[VQGIKKLNQV[aiiiiiiiiii((iiiiiiiiiiiiiiiiii((iiiiiiiiiiiiiiiiii((iiiiiiiiiiiiiiiiii((iiiiiiiiiiiiiia[VQGIKKLNQV[aiiiiiiiiii((iiiiiiiiiiiiiiiiii((iiiiiiiiiiiiiiiiii((iiiiiiiiiiiiiiiiii((iiiiiiiiiiiiiiiiii((iiiiiiiiiiiiiiiiii((iiiiiiiiiiiiiiiiii((iiiiiiiiiiiiiiiiii((iiiiiiiiiiiiiiiiii((iiiiiiiiiiiiiiiiii((iiiiiiiiiiiiiiiiii((iiiiiiiiiiiiiiiiii((iiiiiiiiiiiiiiiiii((iiiiiiiiiiiiiiiiii((iiiiiiiiiiiiiiiiii((iiiiiiiiiiiiiiiiii((iiiiiiiiiiiiiiiiii((iiiiiiiiiiiiiiiiii((iiiiiiiiiiiiiiiiii((iiiiiiiiiiiiiiiiii((iiiiiiiiiiiiiiiiii((iiiiiiiiiiiiiiiiii((iiiiiiiiiiiiiiiiii((iiiiiiiiiiiiiiiiii((iiiiiiiiiiiiiiiiii((iiiiiiiiiiiiiiiiii((iiiiiiiiiiiiiiiiii((iiiiiiiiiiiiiiiiii((iiiiiiiiiiiiiiiiii((iiiiiiiiiiiiiiiiii((iiiiiiiiiiiiiiiiii((iiiiiiiiiiiiiiiiii((iiiiiiiiiiiiiiiiii((iiiiiiiiiiiiiiiiii((iiiiiiiiiiiiiiiiii((iiiiiiiiiiiiiiiiii((iiiiiiiiiiiiiiiiii((iiiiiiiiiiiiiiiiii((iiiiiiiiiiiiiiiiii((iiiiiiiiiiiiiiiiii((iiiiiiiiiiiiiiiiii((iiiiiiiiiiiiiiiiii((iiiiiiiiiiiiiiiiii((iiiiiiiiiiiiiiiiii((iiiiiiiiiiiiiiiiii((iiiiiiiiiiiiiiiiii((iiiiiiiiiiiiiiiiii((iiiiiiiiiiiiiiiiii((iiiiiiiiiiiiiiiiii((iiiiiiiiiiiiiiiiii((iiiiiiiiiiiiiiiiii((iiiiiiiiiiiiiiiiii((iiiiiiiiiiiiiiiiii((iiiiiiiiiiiiiiiiii((iiiiiiiiiiiiiiiiii((iiiiiiiiiiiiiiiiii((iiiiiiiiiiiiiiiiii((iiiiiiiiiiiiiiiiii((iiiiiiiiiiiiiiiiii((iiiiiiiiiiiiiiiiii((iiiiiiiiiiiiiiiiii((iiiiiiiiiiiiiiiiii((iiiiiiiiiiiiiiiiii((iiiiiiiiiiiiiiiiii((iiiiiiiiiiiiiiiiii((iiiiiiiiiiiiiiiiii((iiiiiiiiiiiiiiiiii((iiiiiiiiiiiiiiiiii((iiiiiiiiiiiiiiiiii((iiiiiiiiiiiiiiiiii((iiiiiiiiiiiiiiiiii((iiiiiiiiiiiiiiiiii((iiiiiiiiiiiiiiiiii((iiiiiiiiiiiiiiiiii((iiiiiiiiiiiiiiiiii((iiiiiiiiiiiiiiiiii((iiiiiiiiiiiiiiiiii((iiiiiiiiiiiiiiiiii((iiiiiiiiiiiiiiiiii((iiiiiiiiiiiiiiiiii((iiiiiiiiiiiiiiiiii((iiiiiiiiiiiiiiiiii((iiiiiiiiiiiiii((((((((((((((((((((((((((((((((((((((((((((((((((((((((((((((((((((((((((((((((((((((((((((((((((((((((((((((((((((((((((((((((((((((((((((((((((((((((((((((((((((((((((((((((((((((((((((((((((((((((((((((((((((((((((((((((((((((((((((((((((((((((((((((((((((((((((((((((((((((((((((((((((((((((((((((((((((((((((((((((((((((((((((((((((((((((((((((((((((((((((((((((((((((((((((((((((((((((((((((((iiii((iiiiiiiiiiiiiiiiii((iiiiiiiiiiiiiiiiii((iiiiiiiiiiiiiiiiii((iiiiiiiiiiiiiiiiii((iiiiiiiiiiiiiiiiii((iiiiiiiiiiiiiiiiii((iiiiiiiiiiiiiiiiii((iiiiiiiiiiiiiiiiii((iiiiiiiiiiiiiiiiii((iiiiiiiiiiiiiiiiii((iiiiiiiiiiiiiiiiii((iiiiiiiiiiiiiiiiii((iiiiiiiiiiiiiiiiii((iiiiiiiiiiiiiiiiii((iiiiiiiiiiiiiiiiii((iiiiiiiiiiiiiiiiii((iiiiiiiiiiiiiiiiii((iiiiiiiiiiiiiiiiii((iiiiiiiiiiiiiiiiii((iiiiiiiiiiiiiiiiii((iiiiiiiiiiiiiiiiii((iiiiiiiiiiiiiiiiii((iiiiiiiiiiiiiiiiii((iiiiiiiiiiiiiiiiii((iiiiiiiiiiiiiiiiii((iiiiiiiiiiiiiiiiii((iiiiiiiiiiiiiiiiii((iiiiiiiiiiiiiiiiii((iiiiiiiiiiiiiiiiii((iiiiiiiiiiiiiiiiii((iiiiiiiiiiiiiiiiii((iiiiiiiiiiiiiiiiii((iiiiiiiiiiiiiiiiii((iiiiiiiiiiiiiiiiii((iiiiiiiiiiiiiiiiii((iiiiiiiiiiiiiiiiii((iiiiiiiiiiiiiiiiii((iiiiiiiiiiiiiiiiii((iiiiiiiiiiiiiiiiii((iiiiiiiiiiiiiiiiii((iiiiiiiiiiiiiiiiii((iiiiiiiiiiiiiiiiii((iiiiiiiiiiiiiiiiii((iiiiiiiiiiiiiiiiii((iiiiiiiiiiiiiiiiii((iiiiiiiiiiiiiiiiii((iiiiiiiiiiiiiiiiii((iiiiiiiiiiiiiiiiii((iiiiiiiiiiiiiiiiii((iiiiiiiiiiiiiiiiii((iiiiiiiiiiiiiiiiii((iiiiiiiiiiiiiiiiii((iiiiiiiiiiiiiiiiii((iiiiiiiiiiiiiiiiii((iiiiiiiiiiiiiiiiii((iiiiiiiiiiiiiiiiii((iiiiiiiiiiiiiiiiii((iiiiiiiiiiiiiiiiii((iiiiiiiiiiiiiiiiii((iiiiiiiiiiiiiiiiii((iiiiiiiiiiiiiiiiii((iiiiiiiiiiiiiiiiii((iiiiiiiiiiiiiiiiii((iiiiiiiiiiiiiiiiii((iiiiiiiiiiiiiiiiii((iiiiiiiiiiiiiiiiii((iiiiiiiiiiiiiiiiii((iiiiiiiiiiiiiiiiii((iiiiiiiiiiiiiiiiii((iiiiiiiiiiiiiiiiii((iiiiiiiiiiiiiiiiii((iiiiiiiiiiiiiiiiii((iiiiiiiiiiiiiiiiii((iiiiiiiiiiiiiiiiii((iiiiiiiiiiiiiiiiii((iiiiiiiiiiiiiiiiii((iiiiiiiiiiiiiiiiii((iiiiiiiiiiiiiiiiii((iiiiiiiiiiiiiiiiii((iiiiiiiiiiiiiiiiii((iiiiiiiiiiiiiiiiii((iiiiiiiiiiiiiiiiii((iiiiiiiiiiiiiiiiii((iiiiiiiiiiiiiiiiii((iiiiiiiiiiiiiiiiii((iiiiiiiiiiiiiiiiii((iiiiiiiiiiiiiiiiii((iiiiiiiiiiiiiiiiii((iiiiiiiiiiiiiiiiii((iiiiiiiiiiiiiiiiii((iiiiiiiiiiiiiiiiii((iiiiiiiiiiiiiiiiii((iiiiiiiiiiiiiiiiii((iiiiiiiiiiiiiiiiii((iiiiiiiiiiiiiiiiii((iiiiiiiiiiiiiiiiii((iiiiiiiiiiiiiiiiii((iiiiiiiiiiiiiiiiii((iiiiiiiiiiiiiiiiii((iiiiiiiiiiiiii