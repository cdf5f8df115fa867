[
  {"id": "berg-tides", "type": "book", "title": "Tides of the North Sea", "title-short": "Tides",
   "author": [{"family": "Berg", "given": "Nils"}], "issued": {"date-parts": [[2001]]},
   "publisher": "Fjord Press", "publisher-place": "Oslo"},
  {"id": "berg-dikes", "type": "article-journal", "title": "Do Dikes Hold?",
   "author": [{"family": "Berg", "given": "Nils"}], "issued": {"date-parts": [[2001, 5]]},
   "container-title": "Coastal History", "volume": 12, "issue": 3, "page": "41-60",
   "DOI": "10.5555/ch.12.3"},
  {"id": "ulla", "type": "book", "title": "Tides",
   "author": [{"family": "Berg", "given": "Ulla"}], "issued": {"date-parts": [[2001]]}},
  {"id": "salt", "type": "article-journal", "title": "Salt in the Polders",
   "author": [{"family": "Okafor", "given": "Ada"}, {"family": "Lund", "given": "Bo"},
              {"family": "Roe", "given": "Jean-Paul"}],
   "issued": {"date-parts": [[2015]]}, "container-title": "Soil", "volume": 8},
  {"id": "silt", "type": "chapter", "title": "Silt",
   "author": [{"family": "Okafor", "given": "Ada"}, {"family": "Çelik", "given": "Emre"},
              {"family": "Roe", "given": "Jean-Paul"}],
   "editor": [{"family": "Dam", "given": "Els", "non-dropping-particle": "van"}],
   "issued": {"date-parts": [[2015]]}, "container-title": "Low Lands", "page": "7-30",
   "publisher": "Delta"},
  {"id": "almanac", "type": "book", "title": "Harbour Almanac"}
]
