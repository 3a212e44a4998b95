{"title":"","scans":{"all":[
{"name":"1a","side":"recto","opening":"p1a","catchword":"p1b","sheets":2},
{"name":"1b","side":"verso","opening":"p1b","catchword":"p2a"},
{"name":"3a","side":"recto","opening":"p3a","catchword":"p3b"},
{"name":"3b","side":"verso","opening":"p3b","catchword":"p4a"},
{"name":"4a","side":"recto","opening":"p4a","catchword":"p4b"},
{"name":"4b","side":"verso","opening":"p4b","catchword":"p5a"},
{"name":"2a","side":"recto","opening":"p2a","catchword":"p2b"},
{"name":"2b","side":"verso","opening":"p2b","catchword":"p3a"}
]},"judgments":[
{"ruling":{"declined":{"fault":"misplaced","steps":[{"move":["2a","2a","1a"]}]}},"note":""},
{"ruling":{"settled":{"gap":{"kind":"between_leaves","from":"1b","to":"3a"},"verdict":"lost"}},"note":""},
{"ruling":{"settled":{"gap":{"kind":"between_leaves","from":"4b","to":"2a"},"verdict":"no_fault"}},"note":""}
]}
