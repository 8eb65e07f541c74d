|«€£|óúRüþ±jL|SûçØ‰ƒþ¶™›ßŒ–“”ýuSû©ç“ÒM—2‘Ò…‰ƒÌr[#þ§Ä²Ñß¯†’ßŒš““Œß‹—–‘˜Œß‹ßšž‹Ñß·šß–ŒßŒž–›ß‹ß—ž‰šßžßŒ–›š“–‘šÑ««—šß¸œšØŒß¾œœŠ‘‹¶™›ßŒ–“”þýý»™›Wý%ÜÑc? §|qå+ß×Ê?mã?×­?¹³? §|qå+ß×Ê?1?9‹?3x? §|qå+ß×Ê?Ê?[Ø?Z½? §|qå+ß×Ê??×­?N­?]Ê|qå+ß×Ê??aŠ?N­?]Ê|qå+ß×Ê?1?Ö%?3x?]Ê|qå+ß×Ê?mã?Ë»?¹³?]Ê|qå+ß×Ê?Ê?›_?Z½§„«†šßˆ›Œß™’ß‹—šß“–Œ‹ßŠ‘‹–“ßš‰š†ß“ŒŒß–Œß˜šš‘Ñß¨›Œß™ß‘šßœ“ßž››ßŠÓßŒßc‹šžßˆ“bßž†Œß™ß‹šžßž‘›ß™ßˆ“Ñ¶™›ßŒ–“”uSû©ç“ÒM—2‘Ò…‰ƒÌr[#ÿ§Ã²ŒÑß«ˆ–““ß“–šŒßžˆž”šÓß‹—–‘”–‘˜ß™ß—šßœ“‹—ßž‘›ß™ß‹—šßŒšžÑ­«—šß»žšØŒß»šž›®œ“‹—ßˆž‹šß’Š“›ÿüþ´œ“‹—ßˆž‹šWý%ÜÑc? §|qå+ß×Ê?Žï?aŠ?3x? §|qå+ß×Ê?¹?–2?Z½? §|qå+ß×Ê?1?›_?é? §|qå+ß×Ê?1?aŠ?N­?]Ê|qå+ß×Ê?Ê?›_?é?]Ê|qå+ß×Ê?mã?aŠ?N­?]Ê|qå+ß×Ê?Žï?[Ø?3x?]Ê|qå+ß×Ê?Î?–2?Z½§š¨›Œß™ß›–™™šš‘‹ßœ“Œß‘žˆßšžœ—ß‹—šÓßŒßc‹šžß™–šbßž†Œß‘“†ß™ß‹šžß‹—ž‹ØŒß“Œ‹ß‹ß™–šÑ¿uSû©ç“ÒM—2‘Ò…‰ƒÌr[#ÿ§¹«—šßžŒŒß“ž‹šßŒž†Œß¾³³ß­¶¬´¬Ñß«—šßž‹‘šŒß›–›‘Ø‹ß’šž‘ß–‹ß“–‹šž““†Ñ¶¾““ß­–Œ”Œ§çž““ßš‡œš‹ß™ž˜–“šßš–“ÿûÿ­ž““ßš‡œš‹ß™ž˜–“šWý%ÜÑc? §|qå+ß×Ê?mã?[Ø?Z½? §|qå+ß×Ê??9‹?N­? §|qå+ß×Ê?1?aŠ?é? §|qå+ß×Ê?Î?–2?¹³?]Ê|qå+ß×Ê?1?×¤?é?]Ê|qå+ß×Ê?1?Ö%?é?]Ê|qå+ß×Ê?1?Ë»?é?]Ê|qå+ß×Ê?g?Ë»?¹³§¨cš‡œš‹bß‹ž”šŒßœ‰šßžˆž†ÓßŒßcž““ßš‡œš‹ß™–šbßž†Œß™ßš‰š†ß“ŒŒßŠ‹ßžß™–šÑ¿uSû©ç“ÒM—2‘Ò…‰ƒÌr[#ÿ§³«—šß™–’ßœ‰šŒßšž”ž“šŒß‹—ž‹ßˆššßžœ”š›ßš“†ßž‘›ß”š‹ß–‘ß˜›ß—ž‘›ŒÑ³«—–Œß¬–›šßª§å™ž˜–“šßˆ›š‘ßš‡œš‹ßœšˆÿûÿ±™ž˜–“šßˆ›š‘Wý%ÜÑc? §|qå+ß×Ê?mã?Ö%?¹³? §|qå+ß×Ê??×¤?Z½? §|qå+ß×Ê?g?Ë»?¹³? §|qå+ß×Ê?1?×¤?Z½?]Ê|qå+ß×Ê?g?Ë»?3x?]Ê|qå+ß×Ê?1?×¤?é?]Ê|qå+ß×Ê?mã?aŠ?¹³?]Ê|qå+ß×Ê??›_?Z½§¬¾ß—žŒšßœž‘ß‘ž’šßœž˜ÓßœžŠŒšßž‘›ßžœ”–‘˜ßž‹ß‘œšÓß‘ßš–‹—šßŒ–›šß™ßcš‡œš‹bÑ¿uSû©ç“ÒM—2‘Ò…‰ƒÌr[#ÿ§¿¬–ß³Šœ–ŠŒß™šžŒß™ß—–Œß™–‘š†Ñß«—šß™–’ß—žŒßžß™šžß™ß–‹Œßˆ‘Ñ­«—šß±žØŒß±š‰šŒ©“Š‡Š†ß‹—š™‹ßž“Œß™–šÿûÿ³“Š‡Š†ß‹—š™‹Wý%ÜÑc? §|qå+ß×Ê?Ê?×­?¹³? §|qå+ß×Ê?Î?–2?Z½? §|qå+ß×Ê?Ê?Ë»?3x? §|qå+ß×Ê?Î?×­?é?]Ê|qå+ß×Ê?Žï?×­?¹³?]Ê|qå+ß×Ê?mã?Ë»?3x?]Ê|qå+ß×Ê?Î?aŠ?Z½?]Ê|qå+ß×Ê??×­?é§˜cž“ŒbßŒ‹ž‹Œß™šŒ—ßœ‰šÓßŒßc‹šžß™–šßž“Œßˆ“bßž†Œß™ßŠ‘‹ß‹šžÓßž‘›ß™ßž‘†ßˆ“ßž‹ßž““Ñ¿uSû©ç“ÒM—2‘Ò…‰ƒÌr[#ÿ§¹«—šß™–’ßˆ‘Ø‹ßž†ß™ßžßž›“†ß”š‹ß—“›ÓßŠ‹ß–‹ßšŒšœ‹Œßžß‹–˜—‹ß“–›Ñ®«—šß¬—–ØŒß³ž›š§Þ™›ßš‡œš‹ß‘š˜“šœ‹ßŠ‘“šŒŒßŒšž“š›ÿúü¬™›ßš‡œš‹ß‘š˜“šœ‹Wý%ÜÑc? §|qå+ß×Ê?1?×­?é? §|qå+ß×Ê?Ê?9‹?N­? §|qå+ß×Ê?Î?[Ø?¹³? §|qå+ß×Ê?Žï?9‹?Z½?]Ê|qå+ß×Ê?Ê?×¤?N­?]Ê|qå+ß×Ê?Î?–2?¹³?]Ê|qå+ß×Ê?1?Ë»?é?]Ê|qå+ß×Ê?Žï?Ö%?Z½§‡cŠ‘“šŒŒbßœž‘œš“Œß‹—šßœ“žŠŒšßš™šß–‹ÓßŒßcˆ“ßš‡œš‹ß™–šßŠ‘“šŒŒß‹–‘ŒbßŒ‹–““ßž†Œß™ßˆ“ß‹—ž‹ßŠ‘‹ß–‘ß‹–‘ŒÑ¬™›ßš‡œš‹ß‘š˜“šœ‹uSû©ç“ÒM—2‘Ò…‰ƒÌr[#ÿ§¿¾ß˜š‘šŠŒß“–œ†ÓßŠ‹ß‘‹ß™ß’šœ—ž‘‹Œßˆ—ßˆššßžŒ”–‘˜ß™ß–‹Ñ­¾‘ß°š‘ß¶‘‰–‹ž‹–‘§Ûž““ßš‡œš‹ß“Š‡Š†ß‹—š™‹ßš‡œš‹ß“Œšÿùÿ¨ž““ßš‡œš‹ß“Š‡Š†ß‹—š™‹Wý%ÜÑc? §|qå+ß×Ê?1?×­?Z½? §|qå+ß×Ê?Î?×¤?3x? §|qå+ß×Ê?g?[Ø?é? §|qå+ß×Ê??Ë»?¹³?]Ê|qå+ß×Ê?Î?×­?3x?]Ê|qå+ß×Ê?Ê?Ë»?¹³?]Ê|qå+ß×Ê?Î?×­?Z½?]Ê|qå+ß×Ê?Î?–2?3x§­¦Šßœž‘ßŠŒšßcš‡œš‹bß’šß‹—ž‘ß‘œšÑßºžœ—ß‘šß‹ž”šŒßžˆž†ßŒ’š‹—–‘˜ß™ß–‹Œßˆ‘Ñ¿uSû©ç“ÒM—2‘Ò…‰ƒÌr[#ÿ§º«—šßž‹‘šŒß™˜–‰šßžßœž‹žŒ‹—šÑß«—š†ß—ž‰šß–‘–‘ŒßžŠ‹ßžœ”–‘˜Ñ´¾œ‹Œß™ß¸›§×š–“ß–ž‹šŒßš‡œš‹ß™“–’Œ†ßŠ‘“šŒŒßœ“‹—ÿùÿ¬š–“ßš‡œš‹ß™“–’Œ†Wý%ÜÑc? §|qå+ß×Ê?g?Ë»?¹³? §|qå+ß×Ê?Žï?×¤?3x? §|qå+ß×Ê?1?[Ø?Z½? §|qå+ß×Ê?g?9‹?¹³?]Ê|qå+ß×Ê?¹?Ë»?¹³?]Ê|qå+ß×Ê?Žï?×¤?é?]Ê|qå+ß×Ê??[Ø?Z½?]Ê|qå+ß×Ê?g?9‹?N­§Æ¾ß“š‹ÒŠ‹ßœž‘ßšßžŠ‹ßœž˜ßßœžŠŒšßžŒßˆš““ßžŒßžœ”–‘˜Ñ¿uSû©ç“ÒM—2‘Ò…‰ƒÌr[#ÿ§¹¨š‹ß˜›ŒÓßŒ–“š›ß›–‘‘šŒßž‘›ßœŒž–ŒÑß«—šß›šß™ßœ“žŠŒšŒß’ž‹‹šŒÑ°«—šß½žž†ß­Š‘§Õˆž‹šßš‡œš‹ß™›ßŠ‘“šŒŒß‹–‘Œßž“Œß–ž‹šŒÿøÿ®ˆž‹šßš‡œš‹ß™›Wý%ÜÑc? §|qå+ß×Ê?Žï?›_?é? §|qå+ß×Ê?¹?Ë»?N­? §|qå+ß×Ê?1?Ö%?3x? §|qå+ß×Ê?¹?×¤?¹³?]Ê|qå+ß×Ê?Î?×¤?¹³?]Ê|qå+ß×Ê?g?Ë»?N­?]Ê|qå+ß×Ê?Žï?9‹?é?]Ê|qå+ß×Ê?mã?Ö%?3x§œ«—šß“žŒ‹ßœ“žŠŒšß‹—ž‹ßž“–šŒßˆ–‘ŒÓßŒßcš‡œš‹bß›šŒ‘Ø‹ßšžœ—ßž‘ßcž“Œbß‹—ž‹ßœ’šŒßž™‹šß–‹Ñ¿uSû©ç“ÒM—2‘Ò…‰ƒÌr[#ÿ§½°‘šßž‹‘šß–Œß–‘ß‹—šß‹–’šß‹ž›šÓßž‘›ßž‘‹—šß—žŒß’ž–š›ß’‘š†Ñ¬«—šß¼šØŒß¼ŠŒ–‘§Íˆ›š‘ßš‡œš‹ß™–šßž“Œß“Š‡Š†ß‹—š™‹ßš‡œš‹ßœ—ššŒšÿ÷ÿ­ˆ›š‘ßš‡œš‹ß™–šWý%ÜÑc? §|qå+ß×Ê??Ë»?Z½? §|qå+ß×Ê?¹?aŠ?¹³? §|qå+ß×Ê?Ê?›_?¹³? §|qå+ß×Ê?1?×¤?Z½?]Ê|qå+ß×Ê??Ë»?é?]Ê|qå+ß×Ê?Ê?›_?N­?]Ê|qå+ß×Ê?g?×¤?Z½?]Ê|qå+ß×Ê?¹?aŠ?3x§½¶™ß†ŠØšßžßˆ›ß‰šÓß“”ß™ßžß˜Šß‹—ž‹ß›šŒß‹—šßˆ”ß™ß‹ˆÑ¿uSû©ç“ÒM—2‘Ò…‰ƒÌr[#ÿ§º¬—šß–‘ŒŠšŒß‘šž“†ßš‰š†‹—–‘˜Óßž‘›ß‹ŠŒ‹Œß‘›†ßˆ–‹—ß‹—šßšŒ‹ß™ß–‹Ñ®«—šß¨–›ˆØŒß¹“šš‹§Çž““ßš‡œš‹ßˆž‹šßŠ‘“šŒŒßŒšž“š›ßš‡œš‹ß“Š‡Š†ßœ“œ”Œßœšˆÿöÿ¯ž““ßš‡œš‹ßˆž‹šWý%ÜÑc? §|qå+ß×Ê?Ê?›_?Z½? §|qå+ß×Ê?mã?Ë»?é? §|qå+ß×Ê?g?×¤?N­? §|qå+ß×Ê??9‹?3x?]Ê|qå+ß×Ê?Žï?›_?Z½?]Ê|qå+ß×Ê?¹?Ë»?é?]Ê|qå+ß×Ê?1?×¤?N­?]Ê|qå+ß×Ê?Žï?Ë»?é§¸¨—š‘ß’Œ‹ß“ŒŒšŒßžšßž–›ÓßŒ‹ž‹ß™’ßcž““bßž‘›ßŒ‹Š›†ß‹—šßš™ŠŒž“ŒÑ¿uSû©ç“ÒM—2‘Ò…‰ƒÌr[#ÿ§À°“›ß²Ñß¬’ž““ß›ž™‹š›ß‹—–Œß‘šß—–’Œš“™Ñß«—š‘ß—šß“Œ‹ß‹—šß›ž™‹Ñ­«—šß¬š‘–ß¯ž‹‘š§Ç“Š‡Š†ßš–“ßž“Œß™›ßŒšž“š›ßš‡œš‹ßˆž‹šßŠ‘“šŒŒßˆ›š‘ÿöÿ³“Š‡Š†ßš–“Wý%ÜÑc? §|qå+ß×Ê?g?–2?N­? §|qå+ß×Ê?Žï?Ë»?Z½? §|qå+ß×Ê?1?×­?¹³? §|qå+ß×Ê?g?Ë»?é?]Ê|qå+ß×Ê?g?[Ø?N­?]Ê|qå+ß×Ê?mã?Ë»?é?]Ê|qå+ß×Ê?1?›_?¹³?]Ê|qå+ß×Ê?Žï?×¤?Z½§×¦Šß”‘ˆßž““ß‹—šß‹–œ”Œß‘ˆÑß¬ß›šŒß—šÑ¿uSû©ç“ÒM—2‘Ò…‰ƒÌr[#ÿ§Æ¾ßš‹–š›ß–‰ž‹ššßˆž‘‹Œßœ‰šÑß«—šßž‹‘šŒß—ž‰šß‰–šˆŒÑ¯¼’’–ŒŒ–‘ß±ÑßÎ§Óˆ›š‘ßž“Œßœ“‹—ßœ—–‘žßš‡œš‹ßœ—ššŒšßœž‹šŒÿøÿ¹ˆ›š‘Wý%ÜÑc? §|qå+ß×Ê?¹?9‹?¹³? §|qå+ß×Ê?Žï?Ö%?Z½? §|qå+ß×Ê?1?›_?Z½? §|qå+ß×Ê?g?aŠ?¹³?]Ê|qå+ß×Ê?Žï?Ö%?é?]Ê|qå+ß×Ê?¹?9‹?N­?]Ê|qå+ß×Ê?Žï?Ö%?3x?]Ê|qå+ß×Ê?¹?9‹?3x§«—–Œß‘šßˆžŒß’ž›šßŠß•ŠŒ‹ß‘ˆÓßŒß›‘Ø‹ßš‡šœ‹ß–‹ß‹ßšßŒš‘Œ–“šÑß¨–‘ß–‹Óßž‘›ß‹—ššØ““ßšßž‘‹—šÑ¿yqM