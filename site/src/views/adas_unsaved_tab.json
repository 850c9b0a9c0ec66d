{
"backlog":{"changes":[[1,{"now":{"written":"2027-03-01T09:00:00.000252Z","customer":{"name":"Ada","phone":"555 0142","note":""},"job":{"garment":"trousers","entries":[["trouser_legs",{"direction":"take_in","quarters":6,"readings":[]}]],"answers":[["cloth","everyday_cloth"],["lining","unlined"],["leg_hems","plain_hems"]]},"prices":{"own":[["open_lining",12.00],["open_waistband",10.00],["center_back",18.00],["side_seams",28.00],["darts",20.00],["outer_sleeves",22.00],["inner_sleeves",24.00],["inseams",20.00],["sleeve_hems",24.00],["leg_hems",14.00],["hem",22.00],["face_hem",12.00],["zipper",16.00],["center_vent",15.00],["side_vents",26.00],["vent_lining",7.00],["hem_lining",10.00],["cuff_buttons",8.00],["buttonholes",14.00],["leg_cuffs",6.00],["press",5.00]]},"verdicts":["yes"],"total":14.00,"promised":{"outcomes":[{"zone":"trouser_legs","direction":"take_in","quarters":6,"verdict":"yes","reasons":[],"pins":[["leg_hem","left",24],["leg_hem","right",24]]}],"notices":[],"charges":[["leg_hems",14.00,["trouser_legs"]]],"extras":[]}},"is_new":true,"is_answer":false}]],"moves":[],"last_number":1},
"interview":{"job":{"garment":"trousers","entries":[["trouser_legs",{"direction":"take_in","quarters":6,"readings":[]}]],"answers":[["cloth","everyday_cloth"],["lining","unlined"],["leg_hems","plain_hems"]]},"customer":{"name":"Ada","phone":"555 0142","note":""},"original":{"number":1,"written":"2027-03-01T09:00:00.000252Z","prices":{"own":[["open_lining",12.00],["open_waistband",10.00],["center_back",18.00],["side_seams",28.00],["darts",20.00],["outer_sleeves",22.00],["inner_sleeves",24.00],["inseams",20.00],["sleeve_hems",24.00],["leg_hems",14.00],["hem",22.00],["face_hem",12.00],["zipper",16.00],["center_vent",15.00],["side_vents",26.00],["vent_lining",7.00],["hem_lining",10.00],["cuff_buttons",8.00],["buttonholes",14.00],["leg_cuffs",6.00],["press",5.00]]},"seen":{"written":"2027-03-01T09:00:00.000252Z","customer":{"name":"Ada","phone":"555 0142","note":""},"job":{"garment":"trousers","entries":[["trouser_legs",{"direction":"take_in","quarters":6,"readings":[]}]],"answers":[["cloth","everyday_cloth"],["lining","unlined"],["leg_hems","plain_hems"]]},"prices":{"own":[["open_lining",12.00],["open_waistband",10.00],["center_back",18.00],["side_seams",28.00],["darts",20.00],["outer_sleeves",22.00],["inner_sleeves",24.00],["inseams",20.00],["sleeve_hems",24.00],["leg_hems",14.00],["hem",22.00],["face_hem",12.00],["zipper",16.00],["center_vent",15.00],["side_vents",26.00],["vent_lining",7.00],["hem_lining",10.00],["cuff_buttons",8.00],["buttonholes",14.00],["leg_cuffs",6.00],["press",5.00]]},"verdicts":["yes"],"total":14.00,"promised":{"outcomes":[{"zone":"trouser_legs","direction":"take_in","quarters":6,"verdict":"yes","reasons":[],"pins":[["leg_hem","left",24],["leg_hem","right",24]]}],"notices":[],"charges":[["leg_hems",14.00,["trouser_legs"]]],"extras":[]}},"is_retry":true,"move_count":0}}
}
