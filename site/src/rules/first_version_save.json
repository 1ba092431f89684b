{"district":"veenhoek","polder":{"plots":[{"kind":"gate_basin","first_ground":-20,"first_peat":0,"sunk":0,"water":355,"growth":0},{"kind":"field","first_ground":-78,"first_peat":282,"sunk":26,"water":59,"growth":202},{"kind":"field","first_ground":-84,"first_peat":276,"sunk":17,"water":58,"growth":198},{"kind":"field","first_ground":-90,"first_peat":270,"sunk":10,"water":59,"growth":198},{"kind":"field","first_ground":-142,"first_peat":218,"sunk":37,"water":54,"growth":198},{"kind":"field","first_ground":-146,"first_peat":214,"sunk":32,"water":55,"growth":198},{"kind":"basin","first_ground":-82,"first_peat":278,"sunk":0,"water":50,"growth":0},{"kind":"field","first_ground":-132,"first_peat":228,"sunk":59,"water":59,"growth":206},{"kind":"field","first_ground":-138,"first_peat":222,"sunk":47,"water":57,"growth":198},{"kind":"field","first_ground":-144,"first_peat":216,"sunk":37,"water":54,"growth":198},{"kind":"field","first_ground":-148,"first_peat":212,"sunk":31,"water":54,"growth":198},{"kind":"basin","first_ground":-86,"first_peat":274,"sunk":0,"water":52,"growth":0},{"kind":"field","first_ground":-150,"first_peat":210,"sunk":44,"water":59,"growth":206},{"kind":"field","first_ground":-156,"first_peat":204,"sunk":34,"water":57,"growth":198},{"kind":"town","first_ground":-166,"first_peat":194,"sunk":22,"water":56,"growth":0},{"kind":"field","first_ground":-160,"first_peat":200,"sunk":26,"water":56,"growth":198},{"kind":"basin","first_ground":-90,"first_peat":270,"sunk":0,"water":56,"growth":0},{"kind":"field","first_ground":-152,"first_peat":208,"sunk":42,"water":59,"growth":206},{"kind":"field","first_ground":-158,"first_peat":202,"sunk":32,"water":57,"growth":202},{"kind":"field","first_ground":-162,"first_peat":198,"sunk":25,"water":56,"growth":198},{"kind":"field","first_ground":-164,"first_peat":196,"sunk":22,"water":57,"growth":198}],"borders":[{"from":1,"to":0,"works":{"mill":{"facing":"north","aim":"north","setting":"full","has_miller":true}}},{"from":6,"to":0,"works":{"mill":{"facing":"north","aim":"north","setting":"full","has_miller":false}}},{"from":6,"to":1,"works":"bank"},{"from":11,"to":0,"works":{"mill":{"facing":"north","aim":"north","setting":"full","has_miller":false}}},{"from":11,"to":6,"works":"bank"},{"from":16,"to":0,"works":{"mill":{"facing":"north","aim":"north","setting":"full","has_miller":false}}},{"from":16,"to":11,"works":"bank"},{"from":2,"to":1,"works":"ditch"},{"from":7,"to":6,"works":{"mill":{"facing":"north","aim":"north","setting":"full","has_miller":true}}},{"from":7,"to":2,"works":"bank"},{"from":12,"to":11,"works":{"mill":{"facing":"north","aim":"north","setting":"full","has_miller":true}}},{"from":12,"to":7,"works":"bank"},{"from":17,"to":16,"works":{"mill":{"facing":"north","aim":"north","setting":"full","has_miller":true}}},{"from":17,"to":12,"works":"ditch"},{"from":3,"to":2,"works":"ditch"},{"from":8,"to":7,"works":"ditch"},{"from":8,"to":3,"works":"bank"},{"from":13,"to":12,"works":"ditch"},{"from":13,"to":8,"works":"bank"},{"from":18,"to":17,"works":"ditch"},{"from":18,"to":13,"works":"ditch"},{"from":4,"to":3,"works":"bank"},{"from":9,"to":8,"works":"ditch"},{"from":9,"to":4,"works":"ditch"},{"from":14,"to":13,"works":"ditch"},{"from":14,"to":9,"works":"bank"},{"from":19,"to":18,"works":"ditch"},{"from":19,"to":14,"works":"ditch"},{"from":5,"to":4,"works":"ditch"},{"from":10,"to":9,"works":"ditch"},{"from":10,"to":5,"works":"ditch"},{"from":15,"to":14,"works":"ditch"},{"from":15,"to":10,"works":"bank"},{"from":20,"to":19,"works":"ditch"},{"from":20,"to":15,"works":"ditch"}],"ledger":{"opening":1100,"rain":5664,"seepage":1007,"discharge":6292}},"guilders":592,"hour":450,"harvests":[{"sacks":[0,16,14,13,13,13,0,18,17,14,13,0,16,14,0,13,0,16,13,13,12],"sunk":[0,13,6,3,7,3,0,21,15,7,3,0,14,7,2,3,0,13,6,3,1],"flooded_hours":0},{"sacks":[0,14,14,13,16,16,0,18,17,16,16,0,17,16,0,15,0,16,16,15,15],"sunk":[0,21,14,8,22,17,0,40,30,22,17,0,29,21,12,14,0,27,19,13,11],"flooded_hours":0},{"sacks":[0,12,12,11,15,15,0,16,16,15,15,0,15,15,0,15,0,15,15,15,14],"sunk":[0,24,17,10,32,27,0,53,42,32,27,0,40,31,20,24,0,38,29,23,20],"flooded_hours":0},{"sacks":[0,11,11,10,13,13,0,12,13,13,13,0,12,11,0,11,0,12,11,11,11],"sunk":[0,25,17,10,37,32,0,58,47,37,31,0,43,34,22,26,0,41,31,25,22],"flooded_hours":0}],"flooded_hours":0}
