{"entries":[{"grower":{"name":"Ayşe Demir","village":"Akçadağ","certificate":"ORG-2291"}},{"grower":{"name":"Mehmet Kaya","village":"Darende","certificate":""}},{"grower":{"name":"Hüseyin Aydın","village":"Hekimhan","certificate":""}},{"grower":{"name":"Zeynep Şahin","village":"Battalgazi","certificate":"ORG-3047"}},{"grower":{"name":"Ali Yıldırım","village":"Yazıhan","certificate":""}},{"grower":{"name":"Fatma Çelik","village":"Kale","certificate":""}},{"buyer":{"name":"Elbkai Früchte","place":"Hamburg","contact":"qs@elbkai.example"}},{"buyer":{"name":"Maison Soleil","place":"Lyon","contact":"qualite@soleil.example"}},{"buyer":{"name":"Harrow Foods","place":"Bristol","contact":"technical@harrow.example"}},{"buyer":{"name":"Kuzey Gıda","place":"İstanbul","contact":"kalite@kuzey.example"}},{"buyer":{"name":"Anzu Trading","place":"Kobe","contact":"import@anzu.example"}},{"delivery":{"date":"2026-08-03","grower":0,"grams":820000,"is_organic":true,"note":""}},{"delivery":{"date":"2026-08-04","grower":1,"grams":1240000,"is_organic":false,"note":""}},{"delivery":{"date":"2026-08-06","grower":2,"grams":960000,"is_organic":false,"note":"Dried after the rain of late July"}},{"delivery":{"date":"2026-08-07","grower":3,"grams":640000,"is_organic":true,"note":""}},{"step":{"date":"2026-08-10","kind":"sort","inputs":[{"lot":0,"grams":820000}],"outputs":[{"grade":"size_2","grams":510000},{"grade":"size_4","grams":296400}],"loss":13600,"is_organic":true,"note":"","despite_hold":false}},{"step":{"date":"2026-08-11","kind":"sort","inputs":[{"lot":1,"grams":1240000}],"outputs":[{"grade":"size_2","grams":700000},{"grade":"size_4","grams":515500}],"loss":24500,"is_organic":false,"note":"","despite_hold":false}},{"step":{"date":"2026-08-12","kind":"sort","inputs":[{"lot":2,"grams":960000}],"outputs":[{"grade":"size_2","grams":560000},{"grade":"size_4","grams":381250}],"loss":18750,"is_organic":false,"note":"","despite_hold":false}},{"step":{"date":"2026-08-13","kind":"sort","inputs":[{"lot":3,"grams":640000}],"outputs":[{"grade":"size_2","grams":400000},{"grade":"size_4","grams":231000}],"loss":9000,"is_organic":true,"note":"","despite_hold":false}},{"step":{"date":"2026-08-17","kind":"blend","inputs":[{"lot":4,"grams":510000},{"lot":10,"grams":400000}],"outputs":[{"grade":"size_2","grams":908000}],"loss":2000,"is_organic":true,"note":"","despite_hold":false}},{"step":{"date":"2026-08-18","kind":"box","inputs":[{"lot":12,"grams":908000}],"outputs":[{"grade":"size_2","grams":900000,"carton_grams":5000}],"loss":8000,"is_organic":true,"note":"","despite_hold":false}},{"step":{"date":"2026-08-20","kind":"blend","inputs":[{"lot":6,"grams":700000},{"lot":8,"grams":560000}],"outputs":[{"grade":"size_2","grams":1257500}],"loss":2500,"is_organic":false,"note":"","despite_hold":false}},{"step":{"date":"2026-08-21","kind":"box","inputs":[{"lot":14,"grams":1257500}],"outputs":[{"grade":"size_2","grams":1250000,"carton_grams":12500}],"loss":7500,"is_organic":false,"note":"","despite_hold":false}},{"shipment":{"date":"2026-08-26","buyer":0,"portions":[{"lot":15,"grams":750000}],"reference":"INV-101","despite_hold":false}},{"shipment":{"date":"2026-08-28","buyer":1,"portions":[{"lot":13,"grams":500000}],"reference":"INV-102","despite_hold":false}},{"shipment":{"date":"2026-09-01","buyer":4,"portions":[{"lot":15,"grams":300000}],"reference":"INV-103","despite_hold":false}},{"step":{"date":"2026-09-03","kind":"blend","inputs":[{"lot":9,"grams":381250},{"lot":5,"grams":296400}],"outputs":[{"grade":"size_4","grams":676000}],"loss":1650,"is_organic":false,"note":"","despite_hold":false}},{"step":{"date":"2026-09-04","kind":"box","inputs":[{"lot":16,"grams":676000}],"outputs":[{"grade":"size_4","grams":670000,"carton_grams":10000}],"loss":6000,"is_organic":false,"note":"","despite_hold":false}},{"shipment":{"date":"2026-09-08","buyer":3,"portions":[{"lot":17,"grams":400000}],"reference":"INV-104","despite_hold":false}},{"shipment":{"date":"2026-09-09","buyer":2,"portions":[{"lot":13,"grams":250000}],"reference":"INV-105","despite_hold":false}},{"delivery":{"date":"2026-09-14","grower":4,"grams":1500000,"is_organic":false,"note":""}},{"step":{"date":"2026-09-15","kind":"sort","inputs":[{"lot":18,"grams":1500000}],"outputs":[{"grade":"size_2","grams":1180000},{"grade":"size_4","grams":290000}],"loss":30000,"is_organic":false,"note":"","despite_hold":false}},{"step":{"date":"2026-09-17","kind":"tip_back","inputs":[{"lot":19,"grams":1180000},{"lot":15,"grams":12500}],"outputs":[{"grade":"size_2","grams":1190000}],"loss":2500,"is_organic":false,"note":"One carton split on the pallet","despite_hold":false}},{"step":{"date":"2026-09-18","kind":"box","inputs":[{"lot":21,"grams":1002000}],"outputs":[{"grade":"size_2","grams":1000000,"carton_grams":12500}],"loss":2000,"is_organic":false,"note":"","despite_hold":false}},{"shipment":{"date":"2026-09-23","buyer":2,"portions":[{"lot":22,"grams":400000}],"reference":"INV-106","despite_hold":false}},{"shipment":{"date":"2026-09-25","buyer":0,"portions":[{"lot":22,"grams":250000}],"reference":"INV-107","despite_hold":false}},{"delivery":{"date":"2026-09-28","grower":5,"grams":710000,"is_organic":false,"note":""}},{"lab_test":{"date":"2026-09-30","lot":13,"hazard":"pesticide","has_failed":false,"finding":"None detected"}},{"lab_test":{"date":"2026-10-02","lot":14,"hazard":"aflatoxin","has_failed":true,"finding":"B1 at 9.4 µg/kg in the kept sample"}},{"amend_grower":[5,{"name":"Fatma Çelik","village":"Kale","certificate":"ORG-4410"}]},{"marking":{"lot":23,"certificate":"ORG-4410","reason":{"date":"2027-03-01","text":"Came"},"spares_unlabeled":true}}],"struck":[{"place":39,"entry":{"shipment":{"date":"2027-03-01","buyer":3,"portions":[{"lot":15,"grams":12500}],"reference":"","despite_hold":true}},"with_point":"Shipped C-016 (1 carton, 12.5 kg) to Kuzey Gıda.","with_comma":"Shipped C-016 (1 carton, 12,5 kg) to Kuzey Gıda.","despite_hold":true,"reason":{"date":"2027-03-01","text":"A slip"}}],"is_sample":true,"edition":1}