/nights/1 {"night":1,"ran_at":"2027-03-02T00:02:26.910Z","networks":["dear","cheap","home","flix"],"crowded":[{"from":"dear","to":"home","to_is":"customer","capacity_gb":20000,"offered_gb":71272,"carried_gb":19999,"is_crowded":true}]}
/nights/1/links/dear {"night":1,"links":[{"from":"dear","to":"home","to_is":"customer","capacity_gb":20000,"offered_gb":71272,"carried_gb":19999,"is_crowded":true},{"from":"flix","to":"dear","to_is":"provider","capacity_gb":100000,"offered_gb":80000,"carried_gb":33959,"is_crowded":false},{"from":"home","to":"dear","to_is":"provider","capacity_gb":20000,"offered_gb":15000,"carried_gb":15000,"is_crowded":false},{"from":"dear","to":"flix","to_is":"customer","capacity_gb":100000,"offered_gb":13636,"carried_gb":13636,"is_crowded":false},{"from":"dear","to":"cheap","to_is":"peer","capacity_gb":100000,"offered_gb":8909,"carried_gb":8909,"is_crowded":false},{"from":"cheap","to":"dear","to_is":"peer","capacity_gb":100000,"offered_gb":2727,"carried_gb":2727,"is_crowded":false}]}
/nights/1/routes/dear {"night":1,"routes":[{"to":"cheap","path":["dear","cheap"],"wanted_gb":909,"delivered_gb":909,"why":"dear chose its peer cheap, the only neighbor that offered a way to cheap."},{"to":"home","path":["dear","home"],"wanted_gb":7272,"delivered_gb":2040,"why":"dear chose its customer home over cheap: cheap is a peer, and a customer comes first."},{"to":"flix","path":["dear","flix"],"wanted_gb":1818,"delivered_gb":1818,"why":"dear chose its customer flix, the only neighbor that offered a way to flix."}]}
/nights/1/routes/dear/cheap {"night":1,"route":{"to":"cheap","path":["dear","cheap"],"wanted_gb":909,"delivered_gb":909,"why":"dear chose its peer cheap, the only neighbor that offered a way to cheap."},"steps":[{"network":"dear","why":"dear chose its peer cheap, the only neighbor that offered a way to cheap.","paid_by":[],"link":{"from":"dear","to":"cheap","to_is":"peer","capacity_gb":100000,"offered_gb":8909,"carried_gb":8909,"is_crowded":false},"options":[{"neighbor":"cheap","role":"peer","verdict":"chosen","reason":"cheap announced a route of 1 hop"},{"neighbor":"home","role":"customer","verdict":"not_announced","reason":"home has a route from a provider, but only shares that with its customers, since nobody would pay it to carry dear's traffic"},{"neighbor":"flix","role":"customer","verdict":"leads_back","reason":"flix's own path goes through dear"}]}]}
/nights/1/routes/dear/home {"night":1,"route":{"to":"home","path":["dear","home"],"wanted_gb":7272,"delivered_gb":2040,"why":"dear chose its customer home over cheap: cheap is a peer, and a customer comes first."},"steps":[{"network":"dear","why":"dear chose its customer home over cheap: cheap is a peer, and a customer comes first.","paid_by":[],"link":{"from":"dear","to":"home","to_is":"customer","capacity_gb":20000,"offered_gb":71272,"carried_gb":19999,"is_crowded":true},"options":[{"neighbor":"home","role":"customer","verdict":"chosen","reason":"home announced a route of 1 hop"},{"neighbor":"cheap","role":"peer","verdict":"less_preferred","reason":"cheap is a peer, and a customer comes first"},{"neighbor":"flix","role":"customer","verdict":"leads_back","reason":"flix's own path goes through dear"}]}]}
/nights/1/routes/dear/flix {"night":1,"route":{"to":"flix","path":["dear","flix"],"wanted_gb":1818,"delivered_gb":1818,"why":"dear chose its customer flix, the only neighbor that offered a way to flix."},"steps":[{"network":"dear","why":"dear chose its customer flix, the only neighbor that offered a way to flix.","paid_by":[],"link":{"from":"dear","to":"flix","to_is":"customer","capacity_gb":100000,"offered_gb":13636,"carried_gb":13636,"is_crowded":false},"options":[{"neighbor":"flix","role":"customer","verdict":"chosen","reason":"flix announced a route of 1 hop"},{"neighbor":"cheap","role":"peer","verdict":"leads_back","reason":"cheap's own path goes through dear"},{"neighbor":"home","role":"customer","verdict":"leads_back","reason":"home's own path goes through dear"}]}]}
/nights/1/links/cheap {"night":1,"links":[{"from":"dear","to":"cheap","to_is":"peer","capacity_gb":100000,"offered_gb":8909,"carried_gb":8909,"is_crowded":false},{"from":"cheap","to":"home","to_is":"customer","capacity_gb":100000,"offered_gb":7272,"carried_gb":7272,"is_crowded":false},{"from":"home","to":"cheap","to_is":"provider","capacity_gb":100000,"offered_gb":5000,"carried_gb":5000,"is_crowded":false},{"from":"cheap","to":"dear","to_is":"peer","capacity_gb":100000,"offered_gb":2727,"carried_gb":2727,"is_crowded":false}]}
/nights/1/routes/cheap {"night":1,"routes":[{"to":"dear","path":["cheap","dear"],"wanted_gb":909,"delivered_gb":909,"why":"cheap chose its peer dear, the only neighbor that offered a way to dear."},{"to":"home","path":["cheap","home"],"wanted_gb":7272,"delivered_gb":7272,"why":"cheap chose its customer home over dear: dear is a peer, and a customer comes first."},{"to":"flix","path":["cheap","dear","flix"],"wanted_gb":1818,"delivered_gb":1818,"why":"cheap chose its peer dear, the only neighbor that offered a way to flix."}]}
/nights/1/routes/cheap/dear {"night":1,"route":{"to":"dear","path":["cheap","dear"],"wanted_gb":909,"delivered_gb":909,"why":"cheap chose its peer dear, the only neighbor that offered a way to dear."},"steps":[{"network":"cheap","why":"cheap chose its peer dear, the only neighbor that offered a way to dear.","paid_by":[],"link":{"from":"cheap","to":"dear","to_is":"peer","capacity_gb":100000,"offered_gb":2727,"carried_gb":2727,"is_crowded":false},"options":[{"neighbor":"dear","role":"peer","verdict":"chosen","reason":"dear announced a route of 1 hop"},{"neighbor":"home","role":"customer","verdict":"not_announced","reason":"home has a route from a provider, but only shares that with its customers, since nobody would pay it to carry cheap's traffic"}]}]}
/nights/1/routes/cheap/home {"night":1,"route":{"to":"home","path":["cheap","home"],"wanted_gb":7272,"delivered_gb":7272,"why":"cheap chose its customer home over dear: dear is a peer, and a customer comes first."},"steps":[{"network":"cheap","why":"cheap chose its customer home over dear: dear is a peer, and a customer comes first.","paid_by":[],"link":{"from":"cheap","to":"home","to_is":"customer","capacity_gb":100000,"offered_gb":7272,"carried_gb":7272,"is_crowded":false},"options":[{"neighbor":"home","role":"customer","verdict":"chosen","reason":"home announced a route of 1 hop"},{"neighbor":"dear","role":"peer","verdict":"less_preferred","reason":"dear is a peer, and a customer comes first"}]}]}
/nights/1/routes/cheap/flix {"night":1,"route":{"to":"flix","path":["cheap","dear","flix"],"wanted_gb":1818,"delivered_gb":1818,"why":"cheap chose its peer dear, the only neighbor that offered a way to flix."},"steps":[{"network":"cheap","why":"cheap chose its peer dear, the only neighbor that offered a way to flix.","paid_by":[],"link":{"from":"cheap","to":"dear","to_is":"peer","capacity_gb":100000,"offered_gb":2727,"carried_gb":2727,"is_crowded":false},"options":[{"neighbor":"dear","role":"peer","verdict":"chosen","reason":"dear announced a route of 2 hops"},{"neighbor":"home","role":"customer","verdict":"not_announced","reason":"home has a route from a provider, but only shares that with its customers, since nobody would pay it to carry cheap's traffic"}]},{"network":"dear","why":"dear chose its customer flix, the only neighbor that offered a way to flix.","paid_by":["flix"],"link":{"from":"dear","to":"flix","to_is":"customer","capacity_gb":100000,"offered_gb":13636,"carried_gb":13636,"is_crowded":false},"options":[{"neighbor":"flix","role":"customer","verdict":"chosen","reason":"flix announced a route of 1 hop"},{"neighbor":"cheap","role":"peer","verdict":"leads_back","reason":"cheap's own path goes through dear"},{"neighbor":"home","role":"customer","verdict":"leads_back","reason":"home's own path goes through dear"}]}]}
/nights/1/links/home {"night":1,"links":[{"from":"dear","to":"home","to_is":"customer","capacity_gb":20000,"offered_gb":71272,"carried_gb":19999,"is_crowded":true},{"from":"home","to":"dear","to_is":"provider","capacity_gb":20000,"offered_gb":15000,"carried_gb":15000,"is_crowded":false},{"from":"cheap","to":"home","to_is":"customer","capacity_gb":100000,"offered_gb":7272,"carried_gb":7272,"is_crowded":false},{"from":"home","to":"cheap","to_is":"provider","capacity_gb":100000,"offered_gb":5000,"carried_gb":5000,"is_crowded":false}]}
/nights/1/routes/home {"night":1,"routes":[{"to":"dear","path":["home","dear"],"wanted_gb":5000,"delivered_gb":5000,"why":"home chose its provider dear over cheap: the way through cheap takes 2 hops instead of 1."},{"to":"cheap","path":["home","cheap"],"wanted_gb":5000,"delivered_gb":5000,"why":"home chose its provider cheap over dear: the way through dear takes 2 hops instead of 1."},{"to":"flix","path":["home","dear","flix"],"wanted_gb":10000,"delivered_gb":10000,"why":"home chose its provider dear over cheap: the way through cheap takes 3 hops instead of 2."}]}
/nights/1/routes/home/dear {"night":1,"route":{"to":"dear","path":["home","dear"],"wanted_gb":5000,"delivered_gb":5000,"why":"home chose its provider dear over cheap: the way through cheap takes 2 hops instead of 1."},"steps":[{"network":"home","why":"home chose its provider dear over cheap: the way through cheap takes 2 hops instead of 1.","paid_by":[],"link":{"from":"home","to":"dear","to_is":"provider","capacity_gb":20000,"offered_gb":15000,"carried_gb":15000,"is_crowded":false},"options":[{"neighbor":"dear","role":"provider","verdict":"chosen","reason":"dear announced a route of 1 hop"},{"neighbor":"cheap","role":"provider","verdict":"longer","reason":"the way through cheap takes 2 hops instead of 1"}]}]}
/nights/1/routes/home/cheap {"night":1,"route":{"to":"cheap","path":["home","cheap"],"wanted_gb":5000,"delivered_gb":5000,"why":"home chose its provider cheap over dear: the way through dear takes 2 hops instead of 1."},"steps":[{"network":"home","why":"home chose its provider cheap over dear: the way through dear takes 2 hops instead of 1.","paid_by":[],"link":{"from":"home","to":"cheap","to_is":"provider","capacity_gb":100000,"offered_gb":5000,"carried_gb":5000,"is_crowded":false},"options":[{"neighbor":"cheap","role":"provider","verdict":"chosen","reason":"cheap announced a route of 1 hop"},{"neighbor":"dear","role":"provider","verdict":"longer","reason":"the way through dear takes 2 hops instead of 1"}]}]}
/nights/1/routes/home/flix {"night":1,"route":{"to":"flix","path":["home","dear","flix"],"wanted_gb":10000,"delivered_gb":10000,"why":"home chose its provider dear over cheap: the way through cheap takes 3 hops instead of 2."},"steps":[{"network":"home","why":"home chose its provider dear over cheap: the way through cheap takes 3 hops instead of 2.","paid_by":[],"link":{"from":"home","to":"dear","to_is":"provider","capacity_gb":20000,"offered_gb":15000,"carried_gb":15000,"is_crowded":false},"options":[{"neighbor":"dear","role":"provider","verdict":"chosen","reason":"dear announced a route of 2 hops"},{"neighbor":"cheap","role":"provider","verdict":"longer","reason":"the way through cheap takes 3 hops instead of 2"}]},{"network":"dear","why":"dear chose its customer flix, the only neighbor that offered a way to flix.","paid_by":["home","flix"],"link":{"from":"dear","to":"flix","to_is":"customer","capacity_gb":100000,"offered_gb":13636,"carried_gb":13636,"is_crowded":false},"options":[{"neighbor":"flix","role":"customer","verdict":"chosen","reason":"flix announced a route of 1 hop"},{"neighbor":"cheap","role":"peer","verdict":"leads_back","reason":"cheap's own path goes through dear"},{"neighbor":"home","role":"customer","verdict":"leads_back","reason":"home's own path goes through dear"}]}]}
/nights/1/links/flix {"night":1,"links":[{"from":"flix","to":"dear","to_is":"provider","capacity_gb":100000,"offered_gb":80000,"carried_gb":33959,"is_crowded":false},{"from":"dear","to":"flix","to_is":"customer","capacity_gb":100000,"offered_gb":13636,"carried_gb":13636,"is_crowded":false}]}
/nights/1/routes/flix {"night":1,"routes":[{"to":"dear","path":["flix","dear"],"wanted_gb":8000,"delivered_gb":8000,"why":"flix chose its provider dear, the only neighbor that offered a way to dear."},{"to":"cheap","path":["flix","dear","cheap"],"wanted_gb":8000,"delivered_gb":8000,"why":"flix chose its provider dear, the only neighbor that offered a way to cheap."},{"to":"home","path":["flix","dear","home"],"wanted_gb":64000,"delivered_gb":17959,"why":"flix chose its provider dear, the only neighbor that offered a way to home."}]}
/nights/1/routes/flix/dear {"night":1,"route":{"to":"dear","path":["flix","dear"],"wanted_gb":8000,"delivered_gb":8000,"why":"flix chose its provider dear, the only neighbor that offered a way to dear."},"steps":[{"network":"flix","why":"flix chose its provider dear, the only neighbor that offered a way to dear.","paid_by":[],"link":{"from":"flix","to":"dear","to_is":"provider","capacity_gb":100000,"offered_gb":80000,"carried_gb":33959,"is_crowded":false},"options":[{"neighbor":"dear","role":"provider","verdict":"chosen","reason":"dear announced a route of 1 hop"}]}]}
/nights/1/routes/flix/cheap {"night":1,"route":{"to":"cheap","path":["flix","dear","cheap"],"wanted_gb":8000,"delivered_gb":8000,"why":"flix chose its provider dear, the only neighbor that offered a way to cheap."},"steps":[{"network":"flix","why":"flix chose its provider dear, the only neighbor that offered a way to cheap.","paid_by":[],"link":{"from":"flix","to":"dear","to_is":"provider","capacity_gb":100000,"offered_gb":80000,"carried_gb":33959,"is_crowded":false},"options":[{"neighbor":"dear","role":"provider","verdict":"chosen","reason":"dear announced a route of 2 hops"}]},{"network":"dear","why":"dear chose its peer cheap, the only neighbor that offered a way to cheap.","paid_by":["flix"],"link":{"from":"dear","to":"cheap","to_is":"peer","capacity_gb":100000,"offered_gb":8909,"carried_gb":8909,"is_crowded":false},"options":[{"neighbor":"cheap","role":"peer","verdict":"chosen","reason":"cheap announced a route of 1 hop"},{"neighbor":"home","role":"customer","verdict":"not_announced","reason":"home has a route from a provider, but only shares that with its customers, since nobody would pay it to carry dear's traffic"},{"neighbor":"flix","role":"customer","verdict":"leads_back","reason":"flix's own path goes through dear"}]}]}
/nights/1/routes/flix/home {"night":1,"route":{"to":"home","path":["flix","dear","home"],"wanted_gb":64000,"delivered_gb":17959,"why":"flix chose its provider dear, the only neighbor that offered a way to home."},"steps":[{"network":"flix","why":"flix chose its provider dear, the only neighbor that offered a way to home.","paid_by":[],"link":{"from":"flix","to":"dear","to_is":"provider","capacity_gb":100000,"offered_gb":80000,"carried_gb":33959,"is_crowded":false},"options":[{"neighbor":"dear","role":"provider","verdict":"chosen","reason":"dear announced a route of 2 hops"}]},{"network":"dear","why":"dear chose its customer home over cheap: cheap is a peer, and a customer comes first.","paid_by":["flix","home"],"link":{"from":"dear","to":"home","to_is":"customer","capacity_gb":20000,"offered_gb":71272,"carried_gb":19999,"is_crowded":true},"options":[{"neighbor":"home","role":"customer","verdict":"chosen","reason":"home announced a route of 1 hop"},{"neighbor":"cheap","role":"peer","verdict":"less_preferred","reason":"cheap is a peer, and a customer comes first"},{"neighbor":"flix","role":"customer","verdict":"leads_back","reason":"flix's own path goes through dear"}]}]}
