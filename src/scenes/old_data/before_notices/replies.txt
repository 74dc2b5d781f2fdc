/loads?limit=200 {"items":[{"id":"0676c63981e440a149ca99f7d5c645e8","hauler":"m0668a13e0ac3204a5b6f140024e7e41c","recorded_at":"2027-08-28T09:00:00.680Z","declared_liters":1000,"received_liters":1000,"standing":"confirmed","cleanings":[{"trap":"0668a13e0bdc602b49e70c356dbdc729","date":"2027-08-28","grease_mm":134,"solids_mm":66,"liters":1000}]},{"id":"066fb3bbc87690f0d15eab01f131dc01","hauler":"m0668a13e0ac3204a5b6f140024e7e41c","recorded_at":"2027-05-30T09:00:00.570Z","declared_liters":1000,"received_liters":1000,"standing":"confirmed","cleanings":[{"trap":"0668a13e0bdc602b49e70c356dbdc729","date":"2027-05-30","grease_mm":134,"solids_mm":66,"liters":1000}]},{"id":"0668a13e0e9b80dccd13a31bfdbc1e80","hauler":"m0668a13e0ac3204a5b6f140024e7e41c","recorded_at":"2027-03-01T09:00:00.432Z","declared_liters":1000,"received_liters":1000,"standing":"confirmed","cleanings":[{"trap":"0668a13e0bdc602b49e70c356dbdc729","date":"2027-03-01","grease_mm":50,"solids_mm":25,"liters":1000}]},{"id":"0668a13e0da9509aaf88554c92050f5c","hauler":"m0668a13e0ac3204a5b6f140024e7e41c","recorded_at":"2027-03-01T09:00:00.370Z","declared_liters":1000,"received_liters":1000,"standing":"confirmed","cleanings":[{"trap":"0668a13e0bdc602b49e70c356dbdc729","date":"2027-01-30","grease_mm":50,"solids_mm":25,"liters":1000}]},{"id":"0668a13e0cb33872a87015d1eecd3c5d","hauler":"m0668a13e0ac3204a5b6f140024e7e41c","recorded_at":"2027-03-01T09:00:00.307Z","declared_liters":1000,"received_liters":1000,"standing":"confirmed","cleanings":[{"trap":"0668a13e0bdc602b49e70c356dbdc729","date":"2026-12-31","grease_mm":50,"solids_mm":25,"liters":1000}]}],"next":null}
/traps/0668a13e0bdc602b49e70c356dbdc729/assessment {"interval_days":90,"exception":{"request":"0668a13e0eda000f81916e564c078026","days":90,"status":"confirmed","granted_on":"2027-03-01","trial_ends":"2027-11-26"},"supportable_days":100,"periods":[{"from":"2026-12-31","to":"2027-01-30","days":30,"layers_mm":75,"mm_per_day":2.500,"is_clear":true},{"from":"2027-01-30","to":"2027-03-01","days":30,"layers_mm":75,"mm_per_day":2.500,"is_clear":true},{"from":"2027-03-01","to":"2027-05-30","days":90,"layers_mm":200,"mm_per_day":2.222,"is_clear":true},{"from":"2027-05-30","to":"2027-08-28","days":90,"layers_mm":200,"mm_per_day":2.222,"is_clear":true}],"doubtful_cleanings":[],"recent_blockages":[]}
/traps/0668a13e0bdc602b49e70c356dbdc729/history {"items":[{"at":"2027-03-01T09:00:00.448Z","by":"m0668a13e0934b0867f9494acc6cb351a","request":"0668a13e0eda000f81916e564c078026","step":"requested","days":90,"blockages":[],"note":""},{"at":"2027-03-01T09:00:00.456Z","by":"m0668a13e09927050b1a00ec8d2fb1537","request":"0668a13e0eda000f81916e564c078026","step":"recommended","days":90,"blockages":[],"note":""},{"at":"2027-03-01T09:00:00.464Z","by":"m0668a13e0b8288c17fc3dcbe82601464","request":"0668a13e0eda000f81916e564c078026","step":"granted","days":90,"blockages":[],"note":""},{"at":"2027-08-28T09:00:00.688Z","by":"m0668a13e0b24c8ab2b4c32a5801a10fe","request":"0668a13e0eda000f81916e564c078026","step":"confirmed","blockages":[],"note":""}],"next":null}
