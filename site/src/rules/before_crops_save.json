{"district":"molenwaard","polder":{"plots":[{"kind":"gate_basin","first_ground":-20,"first_peat":0,"sunk":0,"water":313,"growth":0},{"kind":"field","first_ground":-58,"first_peat":302,"sunk":8,"water":15,"growth":20},{"kind":"town","first_ground":-62,"first_peat":298,"sunk":4,"water":16,"growth":0},{"kind":"field","first_ground":-66,"first_peat":294,"sunk":3,"water":21,"growth":20},{"kind":"field","first_ground":-133,"first_peat":227,"sunk":0,"water":31,"growth":12},{"kind":"field","first_ground":-137,"first_peat":223,"sunk":0,"water":37,"growth":12},{"kind":"basin","first_ground":-84,"first_peat":276,"sunk":0,"water":37,"growth":0},{"kind":"field","first_ground":-122,"first_peat":238,"sunk":12,"water":20,"growth":20},{"kind":"field","first_ground":-125,"first_peat":235,"sunk":5,"water":20,"growth":20},{"kind":"field","first_ground":-129,"first_peat":231,"sunk":1,"water":27,"growth":12},{"kind":"field","first_ground":-133,"first_peat":227,"sunk":0,"water":31,"growth":12},{"kind":"field","first_ground":-70,"first_peat":0,"sunk":0,"water":6,"growth":20},{"kind":"field","first_ground":-166,"first_peat":194,"sunk":0,"water":39,"growth":12},{"kind":"field","first_ground":-172,"first_peat":188,"sunk":0,"water":50,"growth":12},{"kind":"field","first_ground":-176,"first_peat":184,"sunk":0,"water":57,"growth":12},{"kind":"field","first_ground":-180,"first_peat":180,"sunk":0,"water":64,"growth":4},{"kind":"basin","first_ground":-88,"first_peat":272,"sunk":0,"water":55,"growth":0},{"kind":"field","first_ground":-164,"first_peat":196,"sunk":1,"water":36,"growth":12},{"kind":"field","first_ground":-170,"first_peat":190,"sunk":0,"water":47,"growth":12},{"kind":"field","first_ground":-178,"first_peat":182,"sunk":0,"water":58,"growth":12},{"kind":"field","first_ground":-184,"first_peat":176,"sunk":0,"water":66,"growth":4}],"borders":[{"from":1,"to":0,"works":{"mill":{"facing":"south","aim":"south","setting":"gentle","has_miller":false}}},{"from":6,"to":0,"works":{"mill":{"facing":"south","aim":"south","setting":"gentle","has_miller":false}}},{"from":6,"to":1,"works":"bank"},{"from":11,"to":0,"works":{"mill":{"facing":"south","aim":"south","setting":"gentle","has_miller":false}}},{"from":11,"to":6,"works":"bank"},{"from":16,"to":0,"works":{"mill":{"facing":"south","aim":"south","setting":"gentle","has_miller":false}}},{"from":16,"to":11,"works":"bank"},{"from":2,"to":1,"works":"ditch"},{"from":7,"to":6,"works":{"mill":{"facing":"south","aim":"south","setting":"gentle","has_miller":false}}},{"from":7,"to":2,"works":"bank"},{"from":12,"to":11,"works":"bank"},{"from":12,"to":7,"works":"bank"},{"from":17,"to":16,"works":{"mill":{"facing":"south","aim":"south","setting":"gentle","has_miller":false}}},{"from":17,"to":12,"works":"ditch"},{"from":3,"to":2,"works":"ditch"},{"from":8,"to":7,"works":"ditch"},{"from":8,"to":3,"works":"bank"},{"from":13,"to":12,"works":"ditch"},{"from":13,"to":8,"works":"bank"},{"from":18,"to":17,"works":"ditch"},{"from":18,"to":13,"works":"ditch"},{"from":4,"to":3,"works":"bank"},{"from":9,"to":8,"works":"ditch"},{"from":9,"to":4,"works":"ditch"},{"from":14,"to":13,"works":"ditch"},{"from":14,"to":9,"works":"bank"},{"from":19,"to":18,"works":"ditch"},{"from":19,"to":14,"works":"ditch"},{"from":5,"to":4,"works":"ditch"},{"from":10,"to":9,"works":"ditch"},{"from":10,"to":5,"works":"ditch"},{"from":15,"to":14,"works":"ditch"},{"from":15,"to":10,"works":"bank"},{"from":20,"to":19,"works":"ditch"},{"from":20,"to":15,"works":"ditch"}],"ledger":{"opening":1100,"rain":1176,"seepage":190,"discharge":1420}},"guilders":199,"hour":100,"harvests":[{"sacks":[0,14,0,12,12,11,0,15,13,12,12,14,12,10,9,8,0,12,11,9,8],"sunk":[0,7,3,2,0,0,0,11,4,1,0,0,0,0,0,0,0,1,0,0,0],"flooded_hours":0}],"flooded_hours":0,"last_stalls":[[1,99],[5,64],[3,99],[0,99],[12,64]]}
