// How wide Latin, Greek and Cyrillic letters are, in hundredths of the font's size, rounded up to
// an even number. They were measured in a browser, in Liberation Sans, which has Arial's widths.
pub const widths: List<(Int, Text)> = [
  (20, "'"),
  (24, "ijlįĵĺļłſΐίιϊіј‘’"),
  (26, "|¦"),
  (28, " !,./:;I[\\]ft·ÌÍÎÏìíîïĨĩĪīĬĭĮİıţŧΙΪІЇї"),
  (30, "ľ"),
  (34, "()-`r\{}¡¨²³´¸¹ŀŕŗř“”"),
  (36, "\""),
  (38, "ªºťгѓ"),
  (40, "*°Ίτ"),
  (44, "кќ"),
  (46, "ĳέεζξзт"),
  (48, "^"),
  (50, "JcksvxyzçýÿćĉċčĴķĸśŝşšŷźżžγκλνςЈсухѕў"),
  (52, "эє"),
  (54, "¶χвчь"),
  (56, "#$0123456789?L_abdeghnopqu¢£¤¥§«¯±»àáâãäåèéêëðñòóôõö÷ùúûüþāăąđēĕėęěĝğġģĥħĹĻĽĿŁńņ"),
  (56, "ňŋōŏőũūŭůűųΓήΰδηθουϋόύЃГаеийнопряѐёђћѝџ–"),
  (58, "µάαβμρбц"),
  (60, "+<=>~¬×ЌКдл"),
  (62, "FTZ¿ßøďŉŢŤŦŹŻŽΖΣΤσЗТ"),
  (64, "ЎУъ"),
  (66, "ΞφБЛЬ"),
  (68, "&ABEKPSVXYÀÁÂÃÄÅÈÉÊËÝÞĀĂĄĒĔĖĘĚĶŚŜŞŠŶŸΆΑΒΔΕΚΛΡΥΧΫЀЁЅАВДЕРХЧж"),
  (70, "πм"),
  (72, "ψЄЏИЙПЭы"),
  (74, "CDHNRUw©®ÇÐÑÙÚÛÜĆĈĊČĎĐĤĦĲŃŅŇŊŔŖŘŨŪŬŮŰŲŵΗΝΠЍНСЦЯ"),
  (76, "ΏΩФю"),
  (78, "GOQÒÓÔÕÖØĜĞĠĢŌŎŐΌΘΟО"),
  (80, "ΈΦωώЪ"),
  (82, "шњ"),
  (84, "Mm¼½¾ΉΜΨМфщ"),
  (86, "ΎЋ"),
  (88, "Ђ"),
  (90, "%æЫ"),
  (92, "Шљ"),
  (94, "ЖЩ"),
  (96, "WœŴ"),
  (100, "ÆŒ—…"),
  (102, "@ЊЮ"),
  (106, "Љ"),
]
