{"sea":"lagoon","voyages":[{"round":{"crossing":{"sea":"lagoon","seed":13,"lineage":{"versions":[[{"moan":"fall","clicks":1,"is_repeated":false},{"moan":"trill","clicks":2,"is_repeated":false},{"moan":"growl","clicks":2,"is_repeated":false}],[{"moan":"fall","clicks":1,"is_repeated":false},{"moan":"trill","clicks":1,"is_repeated":false},{"moan":"growl","clicks":2,"is_repeated":false}],[{"moan":"fall","clicks":1,"is_repeated":false},{"moan":"trill","clicks":1,"is_repeated":true},{"moan":"growl","clicks":2,"is_repeated":false}],[{"moan":"fall","clicks":1,"is_repeated":false},{"moan":"trill","clicks":1,"is_repeated":true},{"moan":"rise","clicks":2,"is_repeated":false}]],"edits":[{"phrase":1,"change":"drop_click"},{"phrase":1,"change":"repeat_phrase"},{"phrase":2,"change":{"alter_moan":"rise"}}]},"route":["elder","ember","alba","coral"]},"heard":[],"guess":["elder","ember","alba","coral"],"is_revealed":true},"notes":[["alba","two trills"]],"finished":1,"solved":1},{"round":{"crossing":{"sea":"strait","seed":13,"lineage":{"versions":[[{"moan":"dip","clicks":1,"is_repeated":false},{"moan":"arch","clicks":3,"is_repeated":false},{"moan":"hum","clicks":3,"is_repeated":false}],[{"moan":"dip","clicks":1,"is_repeated":false},{"moan":"arch","clicks":3,"is_repeated":true},{"moan":"hum","clicks":3,"is_repeated":false}],[{"moan":"dip","clicks":1,"is_repeated":true},{"moan":"arch","clicks":3,"is_repeated":true},{"moan":"hum","clicks":3,"is_repeated":false}],[{"moan":"dip","clicks":1,"is_repeated":true},{"moan":"arch","clicks":3,"is_repeated":true},{"moan":"hum","clicks":2,"is_repeated":false}],[{"moan":"dip","clicks":1,"is_repeated":true},{"moan":"arch","clicks":3,"is_repeated":true},{"moan":"rise","clicks":2,"is_repeated":false}]],"edits":[{"phrase":1,"change":"repeat_phrase"},{"phrase":0,"change":"repeat_phrase"},{"phrase":2,"change":"drop_click"},{"phrase":2,"change":{"alter_moan":"rise"}}]},"route":["elder","coral","ember","drift","gale"]},"heard":["elder"],"guess":["elder",null,null,null,null],"is_revealed":false},"notes":[["elder","dip, arch, hum"]],"finished":0,"solved":0},{"round":{"crossing":{"sea":"deep","seed":13,"lineage":{"versions":[[{"moan":"trill","clicks":2,"is_repeated":false},{"moan":"growl","clicks":3,"is_repeated":false},{"moan":"dip","clicks":3,"is_repeated":false},{"moan":"arch","clicks":2,"is_repeated":false}],[{"moan":"trill","clicks":1,"is_repeated":false},{"moan":"growl","clicks":3,"is_repeated":false},{"moan":"dip","clicks":3,"is_repeated":false},{"moan":"arch","clicks":2,"is_repeated":false}],[{"moan":"trill","clicks":1,"is_repeated":false},{"moan":"growl","clicks":3,"is_repeated":false},{"moan":"hum","clicks":3,"is_repeated":false},{"moan":"arch","clicks":2,"is_repeated":false}],[{"moan":"trill","clicks":1,"is_repeated":false},{"moan":"fall","clicks":3,"is_repeated":false},{"moan":"hum","clicks":3,"is_repeated":false},{"moan":"arch","clicks":2,"is_repeated":false}],[{"moan":"trill","clicks":1,"is_repeated":false},{"moan":"fall","clicks":3,"is_repeated":false},{"moan":"hum","clicks":3,"is_repeated":false},{"moan":"arch","clicks":2,"is_repeated":true}],[{"moan":"trill","clicks":1,"is_repeated":false},{"moan":"fall","clicks":2,"is_repeated":false},{"moan":"hum","clicks":3,"is_repeated":false},{"moan":"arch","clicks":2,"is_repeated":true}]],"edits":[{"phrase":0,"change":"drop_click"},{"phrase":2,"change":{"alter_moan":"hum"}},{"phrase":1,"change":{"alter_moan":"fall"}},{"phrase":3,"change":"repeat_phrase"},{"phrase":1,"change":"drop_click"}]},"route":["elder","drift","ember","fathom","alba","coral"]},"heard":[],"guess":["elder",null,null,null,null,null],"is_revealed":false},"notes":[["elder","not heard yet"]],"finished":0,"solved":0},{"round":{"crossing":{"sea":"ice","seed":13,"lineage":{"versions":[[{"moan":"hum","clicks":1,"is_repeated":false},{"moan":"arch","clicks":1,"is_repeated":false},{"moan":"rise","clicks":1,"is_repeated":false},{"moan":"fall","clicks":2,"is_repeated":false}],[{"moan":"hum","clicks":1,"is_repeated":false},{"moan":"arch","clicks":1,"is_repeated":false},{"moan":"growl","clicks":1,"is_repeated":false},{"moan":"fall","clicks":2,"is_repeated":false}],[{"moan":"trill","clicks":1,"is_repeated":false},{"moan":"arch","clicks":1,"is_repeated":false},{"moan":"growl","clicks":1,"is_repeated":false},{"moan":"fall","clicks":2,"is_repeated":false}],[{"moan":"trill","clicks":1,"is_repeated":false},{"moan":"arch","clicks":1,"is_repeated":false},{"moan":"growl","clicks":1,"is_repeated":false},{"moan":"fall","clicks":1,"is_repeated":false}],[{"moan":"trill","clicks":1,"is_repeated":false},{"moan":"arch","clicks":0,"is_repeated":false},{"moan":"growl","clicks":1,"is_repeated":false},{"moan":"fall","clicks":1,"is_repeated":false}],[{"moan":"trill","clicks":1,"is_repeated":true},{"moan":"arch","clicks":0,"is_repeated":false},{"moan":"growl","clicks":1,"is_repeated":false},{"moan":"fall","clicks":1,"is_repeated":false}],[{"moan":"trill","clicks":1,"is_repeated":true},{"moan":"arch","clicks":0,"is_repeated":true},{"moan":"growl","clicks":1,"is_repeated":false},{"moan":"fall","clicks":1,"is_repeated":false}]],"edits":[{"phrase":2,"change":{"alter_moan":"growl"}},{"phrase":0,"change":{"alter_moan":"trill"}},{"phrase":3,"change":"drop_click"},{"phrase":1,"change":"drop_click"},{"phrase":0,"change":"repeat_phrase"},{"phrase":1,"change":"repeat_phrase"}]},"route":["elder","brine","drift","fathom","alba","ember","coral"]},"heard":[],"guess":["elder",null,null,null,null,null,null],"is_revealed":false},"notes":[],"finished":0,"solved":0}]}