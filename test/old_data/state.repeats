¤qћњя2ЫХЫа)ђоїРЬ8.hќШ­ЬХwhФ'D