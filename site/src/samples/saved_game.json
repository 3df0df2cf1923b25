{"seed":5,"moves":[
{"plan":[{"pair":{"mother":0,"father":5},"pups":3,"has_cheese":false},{"pair":{"mother":6,"father":4},"pups":2,"has_cheese":false}]},
"welcome_litters",
{"end_generation":[]},
{"plan":[{"pair":{"mother":13,"father":7},"pups":4,"has_cheese":false},{"pair":{"mother":3,"father":4},"pups":1,"has_cheese":false},{"pair":{"mother":6,"father":1},"pups":1,"has_cheese":false},{"pair":{"mother":9,"father":14},"pups":1,"has_cheese":false}]},
"welcome_litters",
{"move_away":[[8,16],[{"family":"violet","position":0},{"family":"violet","position":1},{"family":"violet","position":2},{"family":"violet","position":3},{"family":"violet","position":4},{"family":"violet","position":5},{"family":"violet","position":6},{"family":"violet","position":7},{"family":"violet","position":8},{"family":"violet","position":9},{"family":"violet","position":10},{"family":"violet","position":11},{"family":"violet","position":12},{"family":"violet","position":13},{"family":"violet","position":14},{"family":"violet","position":15},{"family":"violet","position":16},{"family":"violet","position":17}]]},
{"move_away":[[11,19],[]]},
{"move_away":[[1,3],[]]},
{"move_away":[[14],[]]},
{"end_generation":[]},
{"plan":[{"pair":{"mother":13,"father":10},"pups":3,"has_cheese":false},{"pair":{"mother":21,"father":4},"pups":2,"has_cheese":false},{"pair":{"mother":15,"father":5},"pups":2,"has_cheese":false},{"pair":{"mother":17,"father":22},"pups":2,"has_cheese":false}]},
"welcome_litters",
{"serve_supper":0},
{"move_away":[[25],[]]},
{"move_away":[[31,13],[]]},
{"end_generation":[{"family":"primrose","position":0},{"family":"primrose","position":1},{"family":"primrose","position":2},{"family":"primrose","position":3},{"family":"primrose","position":4},{"family":"primrose","position":5},{"family":"primrose","position":6},{"family":"primrose","position":7},{"family":"primrose","position":8},{"family":"primrose","position":9},{"family":"primrose","position":10},{"family":"primrose","position":11},{"family":"primrose","position":12},{"family":"primrose","position":13},{"family":"primrose","position":14},{"family":"primrose","position":15},{"family":"primrose","position":16},{"family":"primrose","position":17}]},
{"plan":[{"pair":{"mother":24,"father":12},"pups":1,"has_cheese":false},{"pair":{"mother":0,"father":27},"pups":1,"has_cheese":true},{"pair":{"mother":28,"father":18},"pups":1,"has_cheese":false}]},
"welcome_litters",
{"end_generation":[]},
{"plan":[{"pair":{"mother":17,"father":20},"pups":2,"has_cheese":false},{"pair":{"mother":24,"father":22},"pups":4,"has_cheese":false}]},
"welcome_litters",
{"serve_supper":18},
{"move_away":[[34,32],[]]},
{"end_generation":[{"family":"rowan","position":6},{"family":"rowan","position":17},{"family":"fern","position":6},{"family":"fern","position":12},{"family":"fern","position":13},{"family":"fern","position":14},{"family":"clover","position":7},{"family":"clover","position":13},{"family":"clover","position":14},{"family":"clover","position":15}]},
{"plan":[{"pair":{"mother":33,"father":29},"pups":2,"has_cheese":false},{"pair":{"mother":28,"father":37},"pups":1,"has_cheese":false},{"pair":{"mother":36,"father":18},"pups":2,"has_cheese":false},{"pair":{"mother":24,"father":35},"pups":1,"has_cheese":true}]},
"welcome_litters",
{"serve_supper":24},
{"serve_supper":26},
{"end_generation":[{"family":"clover","position":12}]},
{"plan":[{"pair":{"mother":44,"father":43},"pups":3,"has_cheese":false},{"pair":{"mother":36,"father":39},"pups":4,"has_cheese":false},{"pair":{"mother":38,"father":45},"pups":1,"has_cheese":false}]},
"welcome_litters",
{"move_away":[[52,44],[]]},
{"move_away":[[41],[{"family":"rowan","position":13},{"family":"yew","position":7},{"family":"yew","position":8},{"family":"bluebell","position":17}]]},
{"end_generation":[{"family":"rowan","position":3},{"family":"rowan","position":4},{"family":"rowan","position":5},{"family":"rowan","position":7},{"family":"rowan","position":8},{"family":"rowan","position":9},{"family":"rowan","position":10},{"family":"rowan","position":11},{"family":"rowan","position":13},{"family":"rowan","position":14},{"family":"rowan","position":15},{"family":"rowan","position":16},{"family":"yew","position":2},{"family":"yew","position":7},{"family":"yew","position":8},{"family":"yew","position":9},{"family":"bluebell","position":17}]},
{"plan":[{"pair":{"mother":42,"father":51},"pups":1,"has_cheese":true},{"pair":{"mother":46,"father":53},"pups":2,"has_cheese":false}]},
"welcome_litters",
{"end_generation":[{"family":"fern","position":3},{"family":"fern","position":4},{"family":"yew","position":5},{"family":"bluebell","position":4},{"family":"bluebell","position":5},{"family":"bluebell","position":8},{"family":"bluebell","position":9},{"family":"clover","position":0},{"family":"clover","position":1},{"family":"clover","position":6},{"family":"clover","position":16},{"family":"burdock","position":1},{"family":"burdock","position":2},{"family":"burdock","position":3},{"family":"burdock","position":4}]},
{"plan":[{"pair":{"mother":42,"father":56},"pups":1,"has_cheese":true}]},
"welcome_litters",
{"serve_supper":42},
{"move_away":[[56],[{"family":"poppy","position":0}]]},
{"end_generation":[{"family":"poppy","position":0},{"family":"poppy","position":12},{"family":"fern","position":0},{"family":"fern","position":8},{"family":"yew","position":1},{"family":"yew","position":3},{"family":"yew","position":4},{"family":"bluebell","position":2},{"family":"clover","position":2},{"family":"burdock","position":6},{"family":"burdock","position":17}]},
{"plan":[{"pair":{"mother":42,"father":51},"pups":4,"has_cheese":false},{"pair":{"mother":55,"father":49},"pups":2,"has_cheese":false},{"pair":{"mother":48,"father":58},"pups":1,"has_cheese":false}]},
"welcome_litters",
{"serve_supper":51},
{"end_generation":[{"family":"fern","position":5},{"family":"fern","position":9},{"family":"fern","position":10},{"family":"fern","position":11},{"family":"yew","position":10},{"family":"yew","position":16},{"family":"yew","position":17},{"family":"teasel","position":0},{"family":"teasel","position":12},{"family":"teasel","position":13},{"family":"teasel","position":14},{"family":"teasel","position":15},{"family":"sloe","position":12},{"family":"clover","position":3},{"family":"clover","position":8},{"family":"burdock","position":11},{"family":"burdock","position":14}]},
{"plan":[{"pair":{"mother":61,"father":64},"pups":1,"has_cheese":false},{"pair":{"mother":65,"father":60},"pups":1,"has_cheese":false},{"pair":{"mother":63,"father":62},"pups":1,"has_cheese":false}]},
"welcome_litters",
{"serve_supper":55},
{"serve_supper":65},
{"end_generation":[]},
{"plan":[{"pair":{"mother":59,"father":67},"pups":2,"has_cheese":false},{"pair":{"mother":66,"father":62},"pups":4,"has_cheese":false},{"pair":{"mother":61,"father":64},"pups":3,"has_cheese":false},{"pair":{"mother":68,"father":58},"pups":2,"has_cheese":false}]},
"welcome_litters",
{"move_away":[[73,76],[]]},
{"move_away":[[64,67],[{"family":"sloe","position":2},{"family":"sloe","position":13},{"family":"burdock","position":12}]]},
{"end_generation":[{"family":"rowan","position":12},{"family":"bluebell","position":0},{"family":"sloe","position":13},{"family":"burdock","position":5},{"family":"burdock","position":10},{"family":"burdock","position":12}]},
{"plan":[{"pair":{"mother":70,"father":62},"pups":2,"has_cheese":true},{"pair":{"mother":68,"father":69},"pups":1,"has_cheese":true},{"pair":{"mother":72,"father":75},"pups":4,"has_cheese":false}]},
"welcome_litters",
{"move_away":[[81,85],[]]},
{"end_generation":[{"family":"rowan","position":0},{"family":"rowan","position":1},{"family":"fern","position":15},{"family":"fern","position":16},{"family":"fern","position":17},{"family":"yew","position":6},{"family":"yew","position":11},{"family":"teasel","position":10},{"family":"bluebell","position":6},{"family":"sloe","position":7},{"family":"sloe","position":14},{"family":"sloe","position":15},{"family":"burdock","position":15}]},
{"plan":[{"pair":{"mother":72,"father":79},"pups":4,"has_cheese":false},{"pair":{"mother":80,"father":83},"pups":2,"has_cheese":false}]},
"welcome_litters",
{"serve_supper":83},
{"move_away":[[79],[]]},
{"end_generation":[{"family":"poppy","position":8},{"family":"bluebell","position":1},{"family":"bluebell","position":3},{"family":"bluebell","position":7},{"family":"sloe","position":1},{"family":"sloe","position":16},{"family":"clover","position":4},{"family":"clover","position":11}]},
{"plan":[{"pair":{"mother":74,"father":87},"pups":2,"has_cheese":false},{"pair":{"mother":90,"father":91},"pups":4,"has_cheese":true},{"pair":{"mother":92,"father":89},"pups":1,"has_cheese":false}]},
"welcome_litters",
{"serve_supper":74},
{"end_generation":[{"family":"poppy","position":7},{"family":"sloe","position":17},{"family":"burdock","position":13}]},
{"plan":[{"pair":{"mother":74,"father":97},"pups":1,"has_cheese":true}]},
"welcome_litters",
{"serve_supper":94},
{"end_generation":[{"family":"poppy","position":2},{"family":"teasel","position":3},{"family":"sloe","position":5},{"family":"sloe","position":10},{"family":"sloe","position":11}]},
{"plan":[{"pair":{"mother":94,"father":95},"pups":4,"has_cheese":false}]},
"welcome_litters",
{"serve_supper":87},
{"end_generation":[]},
{"plan":[{"pair":{"mother":98,"father":103},"pups":3,"has_cheese":false},{"pair":{"mother":104,"father":97},"pups":3,"has_cheese":true}]},
"welcome_litters",
{"serve_supper":95},
{"end_generation":[{"family":"yew","position":14},{"family":"yew","position":15},{"family":"burdock","position":9}]},
{"plan":[{"pair":{"mother":107,"father":108},"pups":2,"has_cheese":true},{"pair":{"mother":105,"father":110},"pups":4,"has_cheese":false}]},
"welcome_litters",
{"end_generation":[{"family":"teasel","position":9},{"family":"bluebell","position":12},{"family":"sloe","position":8}]},
{"plan":[{"pair":{"mother":111,"father":114},"pups":3,"has_cheese":false},{"pair":{"mother":113,"father":112},"pups":2,"has_cheese":true}]},
"welcome_litters",
{"serve_supper":113},
{"serve_supper":114},
{"end_generation":[{"family":"bluebell","position":10},{"family":"bluebell","position":11}]}
]}
