/traps/0668a13e0bdc602b49e70c356dbdc729/history {"items":[{"at":"2027-03-01T09:00:00.472Z","by":"m0668a13e0934b0867f9494acc6cb351a","request":"0668a13e0f37c02281deb4bb7c387efc","step":"requested","days":37,"blockages":[],"note":""},{"at":"2027-03-01T09:00:00.479Z","by":"m0668a13e09927050b1a00ec8d2fb1537","request":"0668a13e0f37c02281deb4bb7c387efc","step":"recommended","days":37,"blockages":[],"note":""},{"at":"2027-03-01T09:00:00.488Z","by":"m0668a13e0b8288c17fc3dcbe82601464","request":"0668a13e0f37c02281deb4bb7c387efc","step":"granted","days":37,"blockages":[],"note":""},{"at":"2027-04-30T09:00:00.924Z","by":"m0668a13e0b24c8ab2b4c32a5801a10fe","request":"0668a13e0f37c02281deb4bb7c387efc","step":"confirmed","blockages":[],"note":""}],"next":null}
/traps/0668a13e0bfba05c3a3fa2a0ba799300/history {"items":[{"at":"2027-03-01T09:00:00.686Z","by":"m0668a13e0934b0867f9494acc6cb351a","request":"0668a13e127bb0d92f6a765b3883bf92","step":"requested","days":90,"blockages":[],"note":""},{"at":"2027-03-01T09:00:00.695Z","by":"m0668a13e09927050b1a00ec8d2fb1537","request":"0668a13e127bb0d92f6a765b3883bf92","step":"recommended","days":90,"blockages":[],"note":""},{"at":"2027-03-01T09:00:00.703Z","by":"m0668a13e0b8288c17fc3dcbe82601464","request":"0668a13e127bb0d92f6a765b3883bf92","step":"granted","days":90,"blockages":[],"note":""},{"at":"2027-08-28T09:00:01.146Z","by":"m0668a13e0b24c8ab2b4c32a5801a10fe","request":"0668a13e127bb0d92f6a765b3883bf92","step":"confirmed","blockages":[],"note":""}],"next":null}
/traps/0668a13e0c1ae08022ccc65e2191978d/history {"items":[{"at":"2027-08-28T09:00:01.343Z","by":"m0668a13e0934b0867f9494acc6cb351a","request":"0676c6398c02185063ab72df6cfa7d18","step":"requested","days":91,"blockages":[],"note":""},{"at":"2027-08-28T09:00:01.351Z","by":"m0668a13e09927050b1a00ec8d2fb1537","request":"0676c6398c02185063ab72df6cfa7d18","step":"recommended","days":91,"blockages":[],"note":""},{"at":"2027-08-28T09:00:01.360Z","by":"m0668a13e0b8288c17fc3dcbe82601464","request":"0676c6398c02185063ab72df6cfa7d18","step":"granted","days":91,"blockages":[],"note":""}],"next":null}
/traps/0668a13e0c3a206021ee4af1e97252d4/history {"items":[{"at":"2027-08-28T09:00:01.556Z","by":"m0668a13e0934b0867f9494acc6cb351a","request":"0676c6398f4220dabea0c138239c352d","step":"requested","days":91,"blockages":[],"note":""},{"at":"2027-08-28T09:00:01.564Z","by":"m0668a13e09927050b1a00ec8d2fb1537","request":"0676c6398f4220dabea0c138239c352d","step":"recommended","days":91,"blockages":[],"note":""}],"next":null}
/loads {"items":[{"id":"0676c6398f03a0286bf7d293585ae7e9","hauler":"m0668a13e0ac3204a5b6f140024e7e41c","recorded_at":"2027-08-28T09:00:01.540Z","declared_liters":1000,"received_liters":1000,"standing":"confirmed","cleanings":[{"trap":"0668a13e0c3a206021ee4af1e97252d4","date":"2027-08-28","grease_mm":667,"solids_mm":333,"liters":1000}]},{"id":"0676c6398e09a020320bc29d309d899f","hauler":"m0668a13e0ac3204a5b6f140024e7e41c","recorded_at":"2027-08-28T09:00:01.476Z","declared_liters":1000,"received_liters":1000,"standing":"confirmed","cleanings":[{"trap":"0668a13e0c3a206021ee4af1e97252d4","date":"2026-08-28","grease_mm":667,"solids_mm":333,"liters":1000}]},{"id":"0676c6398d1b58a1d8c1f5fe3fbd1b83","hauler":"m0668a13e0ac3204a5b6f140024e7e41c","recorded_at":"2027-08-28T09:00:01.415Z","declared_liters":1000,"received_liters":1000,"standing":"confirmed","cleanings":[{"trap":"0668a13e0c3a206021ee4af1e97252d4","date":"2025-08-28","grease_mm":667,"solids_mm":333,"liters":1000}]},{"id":"0676c6398bc398b82c79a5aa4ee6edf8","hauler":"m0668a13e0ac3204a5b6f140024e7e41c","recorded_at":"2027-08-28T09:00:01.327Z","declared_liters":1000,"received_liters":1000,"standing":"confirmed","cleanings":[{"trap":"0668a13e0c1ae08022ccc65e2191978d","date":"2027-08-28","grease_mm":667,"solids_mm":333,"liters":1000}]},{"id":"0676c6398ac9989f84a4670e4a8377e6","hauler":"m0668a13e0ac3204a5b6f140024e7e41c","recorded_at":"2027-08-28T09:00:01.263Z","declared_liters":1000,"received_liters":1000,"standing":"confirmed","cleanings":[{"trap":"0668a13e0c1ae08022ccc65e2191978d","date":"2026-08-28","grease_mm":667,"solids_mm":333,"liters":1000}]},{"id":"0676c63989d380e186a703962c023f14","hauler":"m0668a13e0ac3204a5b6f140024e7e41c","recorded_at":"2027-08-28T09:00:01.200Z","declared_liters":1000,"received_liters":1000,"standing":"confirmed","cleanings":[{"trap":"0668a13e0c1ae08022ccc65e2191978d","date":"2025-08-28","grease_mm":667,"solids_mm":333,"liters":1000}]},{"id":"0676c63988e1506b8a829da42e6e9b25","hauler":"m0668a13e0ac3204a5b6f140024e7e41c","recorded_at":"2027-08-28T09:00:01.138Z","declared_liters":1000,"received_liters":1000,"standing":"confirmed","cleanings":[{"trap":"0668a13e0bfba05c3a3fa2a0ba799300","date":"2027-08-28","grease_mm":134,"solids_mm":66,"liters":1000}]},{"id":"066fb3bbcf6bd00c60f6cdc2f3d2edd8","hauler":"m0668a13e0ac3204a5b6f140024e7e41c","recorded_at":"2027-05-30T09:00:01.026Z","declared_liters":1000,"received_liters":1000,"standing":"confirmed","cleanings":[{"trap":"0668a13e0bfba05c3a3fa2a0ba799300","date":"2027-05-30","grease_mm":134,"solids_mm":66,"liters":1000}]},{"id":"066d583c907e20d7df33ce95eb0185a7","hauler":"m0668a13e0ac3204a5b6f140024e7e41c","recorded_at":"2027-04-30T09:00:00.916Z","declared_liters":1000,"received_liters":1000,"standing":"confirmed","cleanings":[{"trap":"0668a13e0bdc602b49e70c356dbdc729","date":"2027-04-30","grease_mm":50,"solids_mm":25,"liters":1000}]},{"id":"066afcbd5190706f6edc1b02bb929631","hauler":"m0668a13e0ac3204a5b6f140024e7e41c","recorded_at":"2027-03-31T09:00:00.806Z","declared_liters":1000,"received_liters":1000,"standing":"confirmed","cleanings":[{"trap":"0668a13e0bdc602b49e70c356dbdc729","date":"2027-03-31","grease_mm":50,"solids_mm":25,"liters":1000}]},{"id":"0668a13e124118720b91d23617b9e2ad","hauler":"m0668a13e0ac3204a5b6f140024e7e41c","recorded_at":"2027-03-01T09:00:00.671Z","declared_liters":1000,"received_liters":1000,"standing":"confirmed","cleanings":[{"trap":"0668a13e0bfba05c3a3fa2a0ba799300","date":"2027-03-01","grease_mm":50,"solids_mm":25,"liters":1000}]},{"id":"0668a13e114b0092677d7f23a1fa7494","hauler":"m0668a13e0ac3204a5b6f140024e7e41c","recorded_at":"2027-03-01T09:00:00.608Z","declared_liters":1000,"received_liters":1000,"standing":"confirmed","cleanings":[{"trap":"0668a13e0bfba05c3a3fa2a0ba799300","date":"2027-01-30","grease_mm":50,"solids_mm":25,"liters":1000}]},{"id":"0668a13e104d180f1fd04f17a41ba9da","hauler":"m0668a13e0ac3204a5b6f140024e7e41c","recorded_at":"2027-03-01T09:00:00.543Z","declared_liters":1000,"received_liters":1000,"standing":"confirmed","cleanings":[{"trap":"0668a13e0bfba05c3a3fa2a0ba799300","date":"2026-12-31","grease_mm":50,"solids_mm":25,"liters":1000}]},{"id":"0668a13e0ef94030d67a116caf25545f","hauler":"m0668a13e0ac3204a5b6f140024e7e41c","recorded_at":"2027-03-01T09:00:00.456Z","declared_liters":1000,"received_liters":1000,"standing":"confirmed","cleanings":[{"trap":"0668a13e0bdc602b49e70c356dbdc729","date":"2027-03-01","grease_mm":50,"solids_mm":25,"liters":1000}]},{"id":"0668a13e0e0328040e5d33d9459d25ef","hauler":"m0668a13e0ac3204a5b6f140024e7e41c","recorded_at":"2027-03-01T09:00:00.393Z","declared_liters":1000,"received_liters":1000,"standing":"confirmed","cleanings":[{"trap":"0668a13e0bdc602b49e70c356dbdc729","date":"2027-01-30","grease_mm":50,"solids_mm":25,"liters":1000}]},{"id":"0668a13e0d10f85fcf7b9dc25b787a54","hauler":"m0668a13e0ac3204a5b6f140024e7e41c","recorded_at":"2027-03-01T09:00:00.331Z","declared_liters":1000,"received_liters":1000,"standing":"confirmed","cleanings":[{"trap":"0668a13e0bdc602b49e70c356dbdc729","date":"2026-12-31","grease_mm":50,"solids_mm":25,"liters":1000}]}],"next":null}
/requests {"items":[{"id":"0668a13e0f37c02281deb4bb7c387efc","trap":"0668a13e0bdc602b49e70c356dbdc729","stage":"granted","asked_days":37,"recommended_days":37,"unreviewed_blockages":[]},{"id":"0668a13e127bb0d92f6a765b3883bf92","trap":"0668a13e0bfba05c3a3fa2a0ba799300","stage":"granted","asked_days":90,"recommended_days":90,"unreviewed_blockages":[]},{"id":"0676c6398c02185063ab72df6cfa7d18","trap":"0668a13e0c1ae08022ccc65e2191978d","stage":"granted","asked_days":91,"recommended_days":91,"unreviewed_blockages":[]},{"id":"0676c6398f4220dabea0c138239c352d","trap":"0668a13e0c3a206021ee4af1e97252d4","stage":"awaiting_supervisor","asked_days":91,"recommended_days":91,"unreviewed_blockages":[]}],"next":null}
