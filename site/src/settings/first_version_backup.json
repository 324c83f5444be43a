{"register":{"house_address":"The Foundry, 12 Canal Street, Leeds LS1 4AB","directory":{"contacts":[{"name":"Fernwood Studio","role":{"company":{"plan":"resident","shelf":"A1"}},"aliases":[{"name":"Greenhouse Design","kind":"past"}],"instructions":[],"addresses":[],"collectors":[]},{"name":"Leo Marsh","role":"visitor","aliases":[],"instructions":[],"addresses":[],"collectors":[]},{"name":"Priya Nair","role":{"staff":0},"aliases":[{"name":"Priya Raman","kind":"past"}],"instructions":[],"addresses":[],"collectors":[{"period":{"from":"2027-01-30"},"value":1}]},{"name":"Samuel Okafor","role":{"staff":0},"aliases":[{"name":"Sam","kind":"nickname"},{"name":"Slow Loaf Bakery","kind":"trading"}],"instructions":[],"addresses":[],"collectors":[{"period":{"from":"2027-02-26","until":"2027-03-05"},"value":2}]},{"name":"Tomás Reyes","role":{"staff":0},"last_day":"2026-02-14","aliases":[],"instructions":[],"addresses":[],"collectors":[]},{"name":"Northlight Films","role":{"company":{"plan":"office","shelf":"A2"}},"aliases":[],"instructions":[],"addresses":[],"collectors":[]},{"name":"Alex Chen","role":{"staff":5},"aliases":[],"instructions":[],"addresses":[],"collectors":[]},{"name":"Margaret Doyle","role":{"staff":5},"aliases":[{"name":"Peggy","kind":"nickname"}],"instructions":[],"addresses":[],"collectors":[]},{"name":"Northlight Capital","role":{"company":{"plan":"virtual","shelf":"A3"}},"aliases":[],"instructions":[{"period":{"from":"2026-05-05"},"value":"forward"}],"addresses":[{"period":{"from":"2026-05-05"},"value":"4 Exchange Square, Manchester M3 1BD"},{"period":{"from":"2027-03-06"},"value":"88 Queen Street, Edinburgh EH2 4NH"}],"collectors":[]},{"name":"Kestrel Analytics","role":{"company":{"plan":"office","shelf":"A4"}},"aliases":[{"name":"DataHawk","kind":"past"}],"instructions":[],"addresses":[],"collectors":[]},{"name":"Alexandra Chen","role":{"staff":9},"aliases":[{"name":"Alex","kind":"nickname"}],"instructions":[],"addresses":[],"collectors":[]},{"name":"Ibrahim Sule","role":{"staff":9},"aliases":[{"name":"Ibby","kind":"nickname"}],"instructions":[{"period":{"from":"2027-01-05","until":"2027-03-21"},"value":"hold"}],"addresses":[],"collectors":[]},{"name":"Rosa Lindqvist","role":{"staff":9},"last_day":"2026-08-13","aliases":[],"instructions":[{"period":{"from":"2026-08-13"},"value":"forward"}],"addresses":[{"period":{"from":"2026-08-13"},"value":"17 Harbour View, Whitby YO21 3EX"}],"collectors":[]},{"name":"Dana Whitfield","role":{"individual":{"plan":"hot_desk","shelf":"B1"}},"aliases":[{"name":"Moth & Lamp","kind":"trading"}],"instructions":[],"addresses":[],"collectors":[]},{"name":"Yuki Tanaka","role":{"individual":{"plan":"resident","shelf":"B2"}},"aliases":[{"name":"Paper Crane Press","kind":"trading"}],"instructions":[{"period":{"from":"2027-02-19","until":"2027-03-26"},"value":"forward"}],"addresses":[{"period":{"from":"2027-02-19","until":"2027-03-26"},"value":"The Old Chapel, St Ives TR26 1HT"}],"collectors":[]},{"name":"Owen Pryce","role":{"individual":{"plan":"hot_desk","shelf":"B3"}},"aliases":[{"name":"Canal Bikes","kind":"trading"}],"instructions":[],"addresses":[],"collectors":[]},{"name":"Amara Diallo","role":{"individual":{"plan":"resident","shelf":"B4"}},"aliases":[{"name":"Tiny Giant Games","kind":"trading"}],"instructions":[],"addresses":[],"collectors":[]}]},"items":[{"label":"Northlight Capital","sender":"Companies House","kind":"letter","received":"2027-02-17","recipient":8,"was_chosen_by_hand":false,"fate":{"forwarded":0}},{"label":"Northlight Capital LLP","sender":"Aire Valley Bank","kind":"letter","received":"2027-02-20","recipient":8,"was_chosen_by_hand":false,"fate":{"forwarded":0}},{"label":"Tiny Giant Games","sender":"Meeple Works","kind":"parcel","received":"2027-02-21","recipient":16,"was_chosen_by_hand":false,"fate":{"collected":[16,"2027-02-22"]}},{"label":"Ibby Sule","sender":"Open University","kind":"packet","received":"2027-01-10","recipient":11,"was_chosen_by_hand":false,"fate":"waiting"},{"label":"Greenhouse Design","sender":"City Council","kind":"letter","received":"2027-01-26","recipient":0,"was_chosen_by_hand":false,"fate":"waiting"},{"label":"Moth and Lamp","sender":"Brass Fittings Direct","kind":"parcel","received":"2027-02-03","recipient":13,"was_chosen_by_hand":false,"fate":"waiting"},{"label":"Ms D Whitfield","sender":"HMRC","kind":"letter","received":"2027-02-10","recipient":13,"was_chosen_by_hand":false,"fate":"waiting"},{"label":"Canal Bikes","sender":"Spoke & Chain","kind":"packet","received":"2027-02-17","recipient":15,"was_chosen_by_hand":false,"fate":"waiting"},{"label":"Kestrel Analytics","sender":"Aire Valley Bank","kind":"letter","received":"2027-02-20","recipient":9,"was_chosen_by_hand":false,"fate":"waiting"},{"label":"Priya Raman","sender":"Alumni Office","kind":"letter","received":"2027-02-23","recipient":2,"was_chosen_by_hand":false,"fate":{"collected":[1,"2027-03-01"]}},{"label":"Northlight Films","sender":"Lens Hire North","kind":"parcel","received":"2027-02-24","recipient":5,"was_chosen_by_hand":false,"fate":"waiting"},{"label":"Paper Crane Press","sender":"Inkwell Printers","kind":"parcel","received":"2027-02-25","recipient":14,"was_chosen_by_hand":false,"fate":"waiting"},{"label":"Northlight Capital","sender":"HMRC","kind":"letter","received":"2027-02-25","recipient":8,"was_chosen_by_hand":false,"fate":"waiting"},{"label":"Yuki Tanaka","sender":"Arts Council","kind":"letter","received":"2027-02-26","recipient":14,"was_chosen_by_hand":false,"fate":{"forwarded":1}},{"label":"Rosa Lindqvist c/o Kestrel","sender":"Pension Service","kind":"letter","received":"2027-02-27","recipient":12,"was_chosen_by_hand":false,"fate":"waiting"},{"label":"Mr T Reyes, Fernwood Studio","sender":"Wine Society","kind":"letter","received":"2027-02-27","recipient":4,"was_chosen_by_hand":false,"fate":{"returned":"2027-03-01"}},{"label":"Northlight Capital","sender":"Hart & Vane Solicitors","kind":"packet","received":"2027-02-28","recipient":8,"was_chosen_by_hand":false,"fate":"waiting"},{"label":"Northlight","sender":"Chamber of Commerce","kind":"letter","received":"2027-02-28","recipient":5,"was_chosen_by_hand":true,"fate":"waiting"},{"label":"Slow Loaf Bakery","sender":"Stoneground Mills","kind":"packet","received":"2027-03-01","recipient":3,"was_chosen_by_hand":false,"fate":"waiting"},{"label":"Jo Bloggs, Kestrel Analytics","sender":"","kind":"letter","received":"2027-03-01","was_chosen_by_hand":false,"fate":{"returned":"2027-03-01"}},{"label":"Peggy Doyle","sender":"Film Festival Office","kind":"letter","received":"2027-03-01","recipient":7,"was_chosen_by_hand":false,"fate":"waiting"}],"sent":[{"bundle":{"recipient":8,"address":"4 Exchange Square, Manchester M3 1BD","items":[0,1]},"day":"2027-02-22"},{"bundle":{"recipient":14,"address":"The Old Chapel, St Ives TR26 1HT","items":[13]},"day":"2027-03-01"}]},"views":[],"is_sample":true}
