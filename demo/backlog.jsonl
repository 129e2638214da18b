{"seq":1,"changes":[{"table":"users","after":{"id":1,"email":"ann@example.org","name":"Ann"}}]}
{"seq":2,"changes":[{"table":"users","after":{"id":2,"email":"bo@example.org","name":"Bo"}}]}
{"seq":3,"changes":[{"table":"users","before":{"id":1,"email":"ann@example.org","name":"Ann"},"after":{"id":1,"email":"lee@example.org","name":"Ann"}}]}
{"seq":4,"changes":[{"table":"orders","after":{"id":10,"user":2,"item":"lamp"}}]}
{"seq":5,"changes":[{"table":"users","after":{"id":3,"email":"ann@example.org","name":"Anna"}}]}
{"seq":6,"changes":[{"table":"orders","after":{"id":11,"user":1,"item":"desk"}}]}
{"seq":7,"changes":[{"table":"orders","after":{"id":12,"user":3,"item":"rug"}}]}
{"seq":8,"changes":[{"table":"orders","before":{"id":10,"user":2,"item":"lamp"}},{"table":"users","before":{"id":2,"email":"bo@example.org","name":"Bo"}}]}
