// The bright stars that can be given by name, with their J2000 coordinates.
import unicode
import ./sexagesimal
import ./sky { Position }

pub table Star    | title: Str        | right_ascension: Str | declination: Str {
  achernar        | "Achernar"        | "01h 37m 42.8s"      | "-57d 14m 12s"
  acrux           | "Acrux"           | "12h 26m 35.9s"      | "-63d 05m 57s"
  adhara          | "Adhara"          | "06h 58m 37.5s"      | "-28d 58m 20s"
  albireo         | "Albireo"         | "19h 30m 43.3s"      | "+27d 57m 35s"
  aldebaran       | "Aldebaran"       | "04h 35m 55.2s"      | "+16d 30m 33s"
  alioth          | "Alioth"          | "12h 54m 01.7s"      | "+55d 57m 35s"
  alkaid          | "Alkaid"          | "13h 47m 32.4s"      | "+49d 18m 48s"
  alnair          | "Alnair"          | "22h 08m 14s"        | "-46d 57m 40s"
  alnilam         | "Alnilam"         | "05h 36m 12.8s"      | "-01d 12m 07s"
  alphard         | "Alphard"         | "09h 27m 35.2s"      | "-08d 39m 31s"
  alphecca        | "Alphecca"        | "15h 34m 41.3s"      | "+26d 42m 53s"
  alpheratz       | "Alpheratz"       | "00h 08m 23.3s"      | "+29d 05m 26s"
  altair          | "Altair"          | "19h 50m 47s"        | "+08d 52m 06s"
  antares         | "Antares"         | "16h 29m 24.5s"      | "-26d 25m 55s"
  arcturus        | "Arcturus"        | "14h 15m 39.7s"      | "+19d 10m 57s"
  atria           | "Atria"           | "16h 48m 39.9s"      | "-69d 01m 40s"
  bellatrix       | "Bellatrix"       | "05h 25m 07.9s"      | "+06d 20m 59s"
  betelgeuse      | "Betelgeuse"      | "05h 55m 10.3s"      | "+07d 24m 25s"
  canopus         | "Canopus"         | "06h 23m 57.1s"      | "-52d 41m 44s"
  capella         | "Capella"         | "05h 16m 41.4s"      | "+45d 59m 53s"
  castor          | "Castor"          | "07h 34m 35.9s"      | "+31d 53m 18s"
  deneb           | "Deneb"           | "20h 41m 25.9s"      | "+45d 16m 49s"
  denebola        | "Denebola"        | "11h 49m 03.6s"      | "+14d 34m 19s"
  diphda          | "Diphda"          | "00h 43m 35.4s"      | "-17d 59m 12s"
  dubhe           | "Dubhe"           | "11h 03m 43.7s"      | "+61d 45m 04s"
  enif            | "Enif"            | "21h 44m 11.2s"      | "+09d 52m 30s"
  fomalhaut       | "Fomalhaut"       | "22h 57m 39s"        | "-29d 37m 20s"
  hadar           | "Hadar"           | "14h 03m 49.4s"      | "-60d 22m 23s"
  hamal           | "Hamal"           | "02h 07m 10.4s"      | "+23d 27m 45s"
  kaus_australis  | "Kaus Australis"  | "18h 24m 10.3s"      | "-34d 23m 05s"
  kochab          | "Kochab"          | "14h 50m 42.3s"      | "+74d 09m 20s"
  markab          | "Markab"          | "23h 04m 45.7s"      | "+15d 12m 19s"
  miaplacidus     | "Miaplacidus"     | "09h 13m 12s"        | "-69d 43m 02s"
  mimosa          | "Mimosa"          | "12h 47m 43.3s"      | "-59d 41m 20s"
  mirfak          | "Mirfak"          | "03h 24m 19.4s"      | "+49d 51m 40s"
  mizar           | "Mizar"           | "13h 23m 55.5s"      | "+54d 55m 31s"
  nunki           | "Nunki"           | "18h 55m 15.9s"      | "-26d 17m 48s"
  peacock         | "Peacock"         | "20h 25m 38.9s"      | "-56d 44m 06s"
  polaris         | "Polaris"         | "02h 31m 49.1s"      | "+89d 15m 51s"
  pollux          | "Pollux"          | "07h 45m 18.9s"      | "+28d 01m 34s"
  procyon         | "Procyon"         | "07h 39m 18.1s"      | "+05d 13m 30s"
  rasalhague      | "Rasalhague"      | "17h 34m 56.1s"      | "+12d 33m 36s"
  regulus         | "Regulus"         | "10h 08m 22.3s"      | "+11d 58m 02s"
  rigel           | "Rigel"           | "05h 14m 32.3s"      | "-08d 12m 06s"
  rigil_kentaurus | "Rigil Kentaurus" | "14h 39m 36.5s"      | "-60d 50m 02s"
  schedar         | "Schedar"         | "00h 40m 30.4s"      | "+56d 32m 14s"
  shaula          | "Shaula"          | "17h 33m 36.5s"      | "-37d 06m 14s"
  sirius          | "Sirius"          | "06h 45m 08.9s"      | "-16d 42m 58s"
  spica           | "Spica"           | "13h 25m 11.6s"      | "-11d 09m 41s"
  vega            | "Vega"            | "18h 36m 56.3s"      | "+38d 47m 01s"
}

pub fn find(name: Str) -> Star? {
  Star.all.first_where(star => star.title.equals_no_case_ascii(name))
}

pub fn Star.position(self) -> Position {
  Position(sexagesimal.parse(@right_ascension), sexagesimal.parse(@declination)) catch _ {
    panic("the catalog's coordinates are valid")
  }
}

fn Star.row(self) -> List<Text> { [@title, @right_ascension, @declination] }

pub fn listing() -> Text {
  rows = Star.all.map(star => star.row())
  unicode.format_table(rows, [])
}
