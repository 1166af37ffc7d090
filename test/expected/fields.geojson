{"type":"FeatureCollection","features":[
{"type":"Feature","id":"amina-1","properties":{"field":"amina-1","farmer":"amina","walk":"w3","walked_at":"2026-01-03T08:00:00Z","area_m2":2190.4,"area_acres":0.541,"corners":4,"is_rough":false,"surveys":2,"change_since_previous_pct":10.0,"overlaps":["otieno-1"],"disputes":[],"change":"same"},"geometry":{"type":"Polygon","coordinates":[[[36.0699991,-0.3000001],[36.0704924,-0.2999997],[36.0704940,-0.2996391],[36.0700021,-0.2996382],[36.0699991,-0.3000001]]]}},
{"type":"Feature","id":"otieno-1","properties":{"field":"otieno-1","farmer":"otieno","walk":"w2","walked_at":"2026-01-02T08:00:00Z","area_m2":1591.2,"area_acres":0.393,"corners":4,"is_rough":false,"surveys":1,"change_since_previous_pct":null,"overlaps":["amina-1"],"disputes":[],"change":null},"geometry":{"type":"Polygon","coordinates":[[[36.0704487,-0.3000006],[36.0708079,-0.2999988],[36.0708079,-0.2996390],[36.0704504,-0.2996389],[36.0704487,-0.3000006]]]}}
]}
