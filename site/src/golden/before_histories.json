{"game":{"rival":"dex","hand":{"yours":{"slots":[{"rank":12,"suit":"clubs"},{"rank":8,"suit":"clubs"},{"rank":7,"suit":"clubs"},{"rank":3,"suit":"clubs"},{"rank":2,"suit":"clubs"},{"rank":11,"suit":"diamonds"},{"rank":9,"suit":"diamonds"},{"rank":8,"suit":"diamonds"},{"rank":4,"suit":"diamonds"},{"rank":3,"suit":"diamonds"},{"rank":6,"suit":"spades"},{"rank":6,"suit":"diamonds"},{"rank":10,"suit":"spades"},{"rank":3,"suit":"hearts"},null],"gap":14,"exposed":1},"rivals":{"slots":[{"rank":9,"suit":"clubs"},{"rank":13,"suit":"hearts"},{"rank":8,"suit":"hearts"},{"rank":13,"suit":"diamonds"},{"rank":9,"suit":"hearts"},null,{"rank":4,"suit":"clubs"},{"rank":7,"suit":"spades"},{"rank":4,"suit":"hearts"},{"rank":4,"suit":"spades"},{"rank":3,"suit":"spades"},{"rank":12,"suit":"spades"},{"rank":5,"suit":"clubs"},{"rank":12,"suit":"hearts"},{"rank":7,"suit":"diamonds"}],"gap":5,"exposed":1},"pots":{"rows":[{"stake":5,"your_bet":0,"rival_bet":0,"standing":"level"},{"stake":3,"your_bet":0,"rival_bet":0,"standing":"level"},{"stake":2,"your_bet":0,"rival_bet":0,"standing":"level"}],"your_start":78},"phase":"betting"},"earlier_hands":[[{"winner":"you","is_by_fold":false,"stake":13},{"winner":"rival","is_by_fold":false,"stake":23},{"winner":"rival","is_by_fold":false,"stake":12}]]},"records":[["odile",{"won":0,"lost":1,"drawn":0}]]}
