// Latin, Greek and Cyrillic characters, by the ems that they take in bold Liberation Sans, rounded
// down to a twentieth. These were measured in a browser. The font has Helvetica's widths.
const measured_widths: List<(F64, Text)> = [
  (0.25, " ,./Iijl·ÌÍÎÏìíîïıłΙίιІЇіїј‘’"),
  (0.3, "!()-:;[]ft"),
  (0.35, "*rľŕř"),
  (0.45, "zźżžεζз"),
  (0.55, "#$+0123456789<=>J^_aceksvxy~µ×àáâãäåçèéêëýÿąćčęěśšγκλνυχГаесухчэяё–"),
  (0.6, "?FLTZbdghnopquðñòóôõöøßùúûüþđğŁńňőůűŹŻŽΓΖΞΣΤαβδημορЗКТУбвдийлнопрць"),
  (0.65, "EPSVXYÈÉÊËÝÞĘĚŚŞŠΕΛΡΥΧσЁЕРХ"),
  (0.7, "&ABCDHKNRU©®ÀÁÂÃÄÅÇÐÑÙÚÛÜĄĆČĎďĐŃŇŘŮŰΑΒΔΗΚΝΠφЄЏАБВДИЙЛНПСЦЧЬЭЯжмъ"),
  (0.75, "GOQwÒÓÔÕÖØĞŐŵΘΟπψО"),
  (0.8, "M¼½¾ΌΏΜΦΨΩωώМшщ"),
  (0.85, "%mæΈЂЋФЪфыю"),
  (0.9, "WœŴΉΎЖњ"),
  (0.95, "@ÆŒЫљ—…‰"),
  (1.0, "ШЩЮ"),
  (1.05, "ЉЊ"),
]

test "every character is given the room that it takes" {
  for (ems, chars) in measured_widths {
    expect chars.char_list().filter(char => text_width("{char}", 1.0) < ems).is_empty()
  }
}
