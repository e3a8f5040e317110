{"sea":"lagoon","voyages":[{"round":{"crossing":{"sea":"lagoon","seed":13,"lineage":{"versions":[[{"moan":"fall","clicks":1,"is_repeated":false},{"moan":"trill","clicks":2,"is_repeated":false},{"moan":"growl","clicks":2,"is_repeated":false}],[{"moan":"fall","clicks":1,"is_repeated":false},{"moan":"trill","clicks":1,"is_repeated":false},{"moan":"growl","clicks":2,"is_repeated":false}],[{"moan":"fall","clicks":1,"is_repeated":false},{"moan":"trill","clicks":1,"is_repeated":true},{"moan":"growl","clicks":2,"is_repeated":false}],[{"moan":"fall","clicks":1,"is_repeated":false},{"moan":"trill","clicks":1,"is_repeated":true},{"moan":"rise","clicks":2,"is_repeated":false}]],"edits":[{"phrase":1,"change":"drop_click"},{"phrase":1,"change":"repeat_phrase"},{"phrase":2,"change":{"alter_moan":"rise"}}]},"route":["elder","ember","alba","coral"]},"heard":["elder"],"guess":["elder","ember",null,null],"is_revealed":false},"notes":[["alba","two trills"]],"finished":0,"solved":0,"played":[]},{"round":{"crossing":{"sea":"strait","seed":1,"lineage":{"versions":[[{"moan":"arch","clicks":3,"is_repeated":false},{"moan":"dip","clicks":1,"is_repeated":false},{"moan":"trill","clicks":2,"is_repeated":false}],[{"moan":"arch","clicks":3,"is_repeated":true},{"moan":"dip","clicks":1,"is_repeated":false},{"moan":"trill","clicks":2,"is_repeated":false}],[{"moan":"arch","clicks":3,"is_repeated":true},{"moan":"dip","clicks":1,"is_repeated":true},{"moan":"trill","clicks":2,"is_repeated":false}],[{"moan":"arch","clicks":3,"is_repeated":true},{"moan":"dip","clicks":1,"is_repeated":true},{"moan":"trill","clicks":1,"is_repeated":false}],[{"moan":"arch","clicks":3,"is_repeated":true},{"moan":"dip","clicks":1,"is_repeated":true},{"moan":"growl","clicks":1,"is_repeated":false}]],"edits":[{"phrase":0,"change":"repeat_phrase"},{"phrase":1,"change":"repeat_phrase"},{"phrase":2,"change":"drop_click"},{"phrase":2,"change":{"alter_moan":"growl"}}]},"route":["elder","brine","drift","fathom","gale"]},"heard":[],"guess":["elder",null,null,null,null],"is_revealed":false},"notes":[],"finished":1,"solved":1,"played":[13]},{"round":{"crossing":{"sea":"deep","seed":359800,"lineage":{"versions":[[{"moan":"trill","clicks":2,"is_repeated":false},{"moan":"fall","clicks":2,"is_repeated":false},{"moan":"arch","clicks":1,"is_repeated":false},{"moan":"growl","clicks":1,"is_repeated":false}],[{"moan":"trill","clicks":2,"is_repeated":false},{"moan":"dip","clicks":2,"is_repeated":false},{"moan":"arch","clicks":1,"is_repeated":false},{"moan":"growl","clicks":1,"is_repeated":false}],[{"moan":"trill","clicks":1,"is_repeated":false},{"moan":"dip","clicks":2,"is_repeated":false},{"moan":"arch","clicks":1,"is_repeated":false},{"moan":"growl","clicks":1,"is_repeated":false}],[{"moan":"trill","clicks":1,"is_repeated":true},{"moan":"dip","clicks":2,"is_repeated":false},{"moan":"arch","clicks":1,"is_repeated":false},{"moan":"growl","clicks":1,"is_repeated":false}],[{"moan":"trill","clicks":1,"is_repeated":true},{"moan":"dip","clicks":2,"is_repeated":false},{"moan":"arch","clicks":1,"is_repeated":false},{"moan":"rise","clicks":1,"is_repeated":false}],[{"moan":"trill","clicks":1,"is_repeated":true},{"moan":"dip","clicks":2,"is_repeated":false},{"moan":"arch","clicks":1,"is_repeated":true},{"moan":"rise","clicks":1,"is_repeated":false}]],"edits":[{"phrase":1,"change":{"alter_moan":"dip"}},{"phrase":0,"change":"drop_click"},{"phrase":0,"change":"repeat_phrase"},{"phrase":3,"change":{"alter_moan":"rise"}},{"phrase":2,"change":"repeat_phrase"}]},"route":["elder","gale","fathom","brine","alba","ember"]},"heard":[],"guess":["elder",null,null,null,null,null],"is_revealed":false},"notes":[],"finished":0,"solved":0,"played":[]},{"round":{"crossing":{"sea":"ice","seed":359800,"lineage":{"versions":[[{"moan":"trill","clicks":1,"is_repeated":false},{"moan":"arch","clicks":3,"is_repeated":false},{"moan":"rise","clicks":3,"is_repeated":false},{"moan":"dip","clicks":1,"is_repeated":false}],[{"moan":"trill","clicks":1,"is_repeated":false},{"moan":"arch","clicks":2,"is_repeated":false},{"moan":"rise","clicks":3,"is_repeated":false},{"moan":"dip","clicks":1,"is_repeated":false}],[{"moan":"trill","clicks":1,"is_repeated":true},{"moan":"arch","clicks":2,"is_repeated":false},{"moan":"rise","clicks":3,"is_repeated":false},{"moan":"dip","clicks":1,"is_repeated":false}],[{"moan":"trill","clicks":1,"is_repeated":true},{"moan":"arch","clicks":2,"is_repeated":false},{"moan":"rise","clicks":2,"is_repeated":false},{"moan":"dip","clicks":1,"is_repeated":false}],[{"moan":"trill","clicks":1,"is_repeated":true},{"moan":"growl","clicks":2,"is_repeated":false},{"moan":"rise","clicks":2,"is_repeated":false},{"moan":"dip","clicks":1,"is_repeated":false}],[{"moan":"trill","clicks":1,"is_repeated":true},{"moan":"growl","clicks":2,"is_repeated":false},{"moan":"hum","clicks":2,"is_repeated":false},{"moan":"dip","clicks":1,"is_repeated":false}],[{"moan":"trill","clicks":1,"is_repeated":true},{"moan":"growl","clicks":2,"is_repeated":false},{"moan":"hum","clicks":2,"is_repeated":true},{"moan":"dip","clicks":1,"is_repeated":false}]],"edits":[{"phrase":1,"change":"drop_click"},{"phrase":0,"change":"repeat_phrase"},{"phrase":2,"change":"drop_click"},{"phrase":1,"change":{"alter_moan":"growl"}},{"phrase":2,"change":{"alter_moan":"hum"}},{"phrase":2,"change":"repeat_phrase"}]},"route":["elder","alba","gale","ember","drift","brine","coral"]},"heard":[],"guess":["elder",null,null,null,null,null,null],"is_revealed":false},"notes":[],"finished":0,"solved":0,"played":[]}]}