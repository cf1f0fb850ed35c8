# A small network to try. The places are real, but the numbers and lengths are made up.

area Kromme Rijn
junction utrecht     12 Utrecht
junction amelisweerd 34 Amelisweerd
junction bunnik      56 Bunnik
junction odijk       78 Odijk
junction werkhoven   90 Werkhoven
junction cothen      21 Cothen
junction wijk        45 Wijk bij Duurstede
junction rijswijk    46 Rijswijk
junction uithof      35 De Uithof
junction lunetten    33 Lunetten
junction vechten     55 Fort Vechten
junction houten      77 Houten
junction goy         64 't Goy

area Heuvelrug
junction zeist       57 Zeist
junction driebergen  79 Driebergen
junction doorn       12 Doorn
junction leersum     34 Leersum
junction amerongen   56 Amerongen
junction austerlitz  77 Austerlitz
junction maarn       08 Maarn

path utrecht     amelisweerd 2900
path amelisweerd bunnik      3150
path bunnik      odijk       2600
path odijk       werkhoven   3300
path werkhoven   cothen      5400 closed
path cothen      wijk        3700
path utrecht     uithof      3800
path uithof      bunnik      3050
path uithof      zeist       4700
path bunnik      zeist       3900
path zeist       driebergen  4800
path odijk       driebergen  3500
path utrecht     lunetten    2400
path lunetten    vechten     2200
path vechten     amelisweerd 1300
path vechten     houten      3600
path houten      odijk       5100
path houten      goy         5200
path werkhoven   goy         3400
path goy         cothen      6100
path driebergen  doorn       4900
path doorn       leersum     6300
path leersum     amerongen   2700
path amerongen   wijk        9200
path zeist       austerlitz  5600
path austerlitz  maarn       4500
path maarn       doorn       4100

# The ferry is the only way to Rijswijk.
path wijk        rijswijk    900 closed
