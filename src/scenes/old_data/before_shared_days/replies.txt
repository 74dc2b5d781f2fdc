/loads?limit=200 {"items":[{"id":"06778f63f9aa18493af321e4e1768c20","hauler":"m06778f63f890d8b1486794ec06f72afb","recorded_at":"2027-09-07T09:00:01.599Z","declared_liters":1000,"received_liters":0,"standing":"disputed","cleanings":[{"trap":"0676c6398a92e8f0af569eac31181c25","date":"2027-09-07","grease_mm":14,"solids_mm":6,"liters":1000}]},{"id":"0676c6398d55f09f8d8218d56d2d79b6","hauler":"m0668a13e0ac3204a5b6f140024e7e41c","recorded_at":"2027-08-28T09:00:01.430Z","declared_liters":1000,"received_liters":1000,"standing":"confirmed","cleanings":[{"trap":"0676c6398a92e8f0af569eac31181c25","date":"2027-08-28","grease_mm":50,"solids_mm":25,"liters":1000}]},{"id":"0676c6398c63c008d8dcfdea8003395b","hauler":"m0668a13e0ac3204a5b6f140024e7e41c","recorded_at":"2027-08-28T09:00:01.368Z","declared_liters":1000,"received_liters":1000,"standing":"confirmed","cleanings":[{"trap":"0676c6398a92e8f0af569eac31181c25","date":"2027-07-29","grease_mm":50,"solids_mm":25,"liters":1000}]},{"id":"0676c6398b69c037ab46609a94a5761a","hauler":"m0668a13e0ac3204a5b6f140024e7e41c","recorded_at":"2027-08-28T09:00:01.304Z","declared_liters":1000,"received_liters":1000,"standing":"confirmed","cleanings":[{"trap":"0676c6398a92e8f0af569eac31181c25","date":"2027-06-29","grease_mm":50,"solids_mm":25,"liters":1000}]},{"id":"0676c6398a4c98cca9dd38ee435457ef","hauler":"m0668a13e0ac3204a5b6f140024e7e41c","recorded_at":"2027-08-28T09:00:01.231Z","declared_liters":1000,"received_liters":1000,"standing":"confirmed","cleanings":[{"trap":"0668a13e0bdc602b49e70c356dbdc729","date":"2027-07-29","grease_mm":50,"solids_mm":25,"liters":1000}]},{"id":"0676c639894eb03723cc8f0c6e2dbd5e","hauler":"m0668a13e0ac3204a5b6f140024e7e41c","recorded_at":"2027-08-28T09:00:01.166Z","declared_liters":1000,"received_liters":1000,"standing":"confirmed","cleanings":[{"trap":"0668a13e0bdc602b49e70c356dbdc729","date":"2027-06-29","grease_mm":50,"solids_mm":25,"liters":1000}]},{"id":"0676c639885c80bb60e228b2fdeee2a7","hauler":"m0668a13e0ac3204a5b6f140024e7e41c","recorded_at":"2027-08-28T09:00:01.104Z","declared_liters":1000,"received_liters":1000,"standing":"confirmed","cleanings":[{"trap":"0668a13e0bdc602b49e70c356dbdc729","date":"2027-04-30","grease_mm":50,"solids_mm":25,"liters":1000}]},{"id":"0676c63987666824791d23d26ecb918b","hauler":"m0668a13e0ac3204a5b6f140024e7e41c","recorded_at":"2027-08-28T09:00:01.041Z","declared_liters":1000,"received_liters":1000,"standing":"confirmed","cleanings":[{"trap":"0668a13e0bdc602b49e70c356dbdc729","date":"2027-03-31","grease_mm":50,"solids_mm":25,"liters":1000}]},{"id":"0676c639867438b4f230f9b13d992ac5","hauler":"m0668a13e0ac3204a5b6f140024e7e41c","recorded_at":"2027-08-28T09:00:00.979Z","declared_liters":1000,"received_liters":1000,"standing":"confirmed","cleanings":[{"trap":"0668a13e0f37c02281deb4bb7c387efc","date":"2027-08-28","grease_mm":50,"solids_mm":25,"liters":1000}]},{"id":"0676c639857e20f053b845589fa579e8","hauler":"m0668a13e0ac3204a5b6f140024e7e41c","recorded_at":"2027-08-28T09:00:00.916Z","declared_liters":1000,"received_liters":1000,"standing":"confirmed","cleanings":[{"trap":"0668a13e0bdc602b49e70c356dbdc729","date":"2027-08-28","grease_mm":50,"solids_mm":25,"liters":1000}]},{"id":"0676c639848808ffb4155c6e785ac0db","hauler":"m0668a13e0ac3204a5b6f140024e7e41c","recorded_at":"2027-08-28T09:00:00.853Z","declared_liters":1000,"received_liters":1000,"standing":"confirmed","cleanings":[{"trap":"0668a13e0f37c02281deb4bb7c387efc","date":"2027-05-30","grease_mm":50,"solids_mm":25,"liters":1000}]},{"id":"0676c6398391f05c901f8f4b5014714c","hauler":"m0668a13e0ac3204a5b6f140024e7e41c","recorded_at":"2027-08-28T09:00:00.790Z","declared_liters":1000,"received_liters":1000,"standing":"confirmed","cleanings":[{"trap":"0668a13e0bdc602b49e70c356dbdc729","date":"2027-05-30","grease_mm":50,"solids_mm":25,"liters":1000}]},{"id":"0668a13e120298dcc5cddb779625fcc8","hauler":"m0668a13e0ac3204a5b6f140024e7e41c","recorded_at":"2027-03-01T09:00:00.655Z","declared_liters":1000,"received_liters":1000,"standing":"confirmed","cleanings":[{"trap":"0668a13e0f37c02281deb4bb7c387efc","date":"2027-03-01","grease_mm":50,"solids_mm":25,"liters":1000}]},{"id":"0668a13e1104b0a3b13939f20b8abacd","hauler":"m0668a13e0ac3204a5b6f140024e7e41c","recorded_at":"2027-03-01T09:00:00.590Z","declared_liters":1000,"received_liters":1000,"standing":"confirmed","cleanings":[{"trap":"0668a13e0f37c02281deb4bb7c387efc","date":"2027-01-30","grease_mm":50,"solids_mm":25,"liters":1000}]},{"id":"0668a13e100ab077c0826caabce92a2b","hauler":"m0668a13e0ac3204a5b6f140024e7e41c","recorded_at":"2027-03-01T09:00:00.526Z","declared_liters":1000,"received_liters":1000,"standing":"confirmed","cleanings":[{"trap":"0668a13e0f37c02281deb4bb7c387efc","date":"2026-12-31","grease_mm":50,"solids_mm":25,"liters":1000}]},{"id":"0668a13e0e9b80dccd13a31bfdbc1e80","hauler":"m0668a13e0ac3204a5b6f140024e7e41c","recorded_at":"2027-03-01T09:00:00.432Z","declared_liters":1000,"received_liters":1000,"standing":"confirmed","cleanings":[{"trap":"0668a13e0bdc602b49e70c356dbdc729","date":"2027-03-01","grease_mm":50,"solids_mm":25,"liters":1000}]},{"id":"0668a13e0da9509aaf88554c92050f5c","hauler":"m0668a13e0ac3204a5b6f140024e7e41c","recorded_at":"2027-03-01T09:00:00.370Z","declared_liters":1000,"received_liters":1000,"standing":"confirmed","cleanings":[{"trap":"0668a13e0bdc602b49e70c356dbdc729","date":"2027-01-30","grease_mm":50,"solids_mm":25,"liters":1000}]},{"id":"0668a13e0cb33872a87015d1eecd3c5d","hauler":"m0668a13e0ac3204a5b6f140024e7e41c","recorded_at":"2027-03-01T09:00:00.307Z","declared_liters":1000,"received_liters":1000,"standing":"confirmed","cleanings":[{"trap":"0668a13e0bdc602b49e70c356dbdc729","date":"2026-12-31","grease_mm":50,"solids_mm":25,"liters":1000}]}],"next":null}
/traps/0676c6398a92e8f0af569eac31181c25/assessment {"interval_days":90,"exception":{"request":"0676c6398d9088edea6224900985a313","days":90,"status":"trial","granted_on":"2027-08-28","trial_ends":"2028-05-24"},"supportable_days":100,"periods":[{"from":"2027-06-29","to":"2027-07-29","days":30,"layers_mm":75,"mm_per_day":2.500,"is_clear":true},{"from":"2027-07-29","to":"2027-08-28","days":30,"layers_mm":75,"mm_per_day":2.500,"is_clear":true}],"doubtful_cleanings":["2027-09-07"],"recent_blockages":[]}
/traps/0676c6398a92e8f0af569eac31181c25/history {"items":[{"at":"2027-08-28T09:00:01.445Z","by":"m0668a13e0934b0867f9494acc6cb351a","request":"0676c6398d9088edea6224900985a313","step":"requested","days":90,"blockages":[],"note":""},{"at":"2027-08-28T09:00:01.454Z","by":"m0668a13e09927050b1a00ec8d2fb1537","request":"0676c6398d9088edea6224900985a313","step":"recommended","days":90,"blockages":[],"note":""},{"at":"2027-08-28T09:00:01.463Z","by":"m0668a13e0b8288c17fc3dcbe82601464","request":"0676c6398d9088edea6224900985a313","step":"granted","days":90,"blockages":[],"note":""}],"next":null}
/traps/0668a13e0f37c02281deb4bb7c387efc/assessment {"interval_days":90,"exception":{"request":"0668a13e124118720b91d23617b9e2ad","days":90,"status":"confirmed","granted_on":"2027-03-01","trial_ends":"2027-11-26"},"supportable_days":100,"periods":[{"from":"2026-12-31","to":"2027-01-30","days":30,"layers_mm":75,"mm_per_day":2.500,"is_clear":true},{"from":"2027-01-30","to":"2027-03-01","days":30,"layers_mm":75,"mm_per_day":2.500,"is_clear":true},{"from":"2027-03-01","to":"2027-05-30","days":90,"layers_mm":75,"mm_per_day":0.833,"is_clear":true},{"from":"2027-05-30","to":"2027-08-28","days":90,"layers_mm":75,"mm_per_day":0.833,"is_clear":true}],"doubtful_cleanings":[],"recent_blockages":[]}
/traps/0668a13e0f37c02281deb4bb7c387efc/history {"items":[{"at":"2027-03-01T09:00:00.671Z","by":"m0668a13e0934b0867f9494acc6cb351a","request":"0668a13e124118720b91d23617b9e2ad","step":"requested","days":90,"blockages":[],"note":""},{"at":"2027-03-01T09:00:00.678Z","by":"m0668a13e09927050b1a00ec8d2fb1537","request":"0668a13e124118720b91d23617b9e2ad","step":"recommended","days":90,"blockages":[],"note":""},{"at":"2027-03-01T09:00:00.686Z","by":"m0668a13e0b8288c17fc3dcbe82601464","request":"0668a13e124118720b91d23617b9e2ad","step":"granted","days":90,"blockages":[],"note":""},{"at":"2027-08-28T09:00:00.986Z","by":"m0668a13e0b24c8ab2b4c32a5801a10fe","request":"0668a13e124118720b91d23617b9e2ad","step":"confirmed","blockages":[],"note":""}],"next":null}
