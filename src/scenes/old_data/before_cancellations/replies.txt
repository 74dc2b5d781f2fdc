/traps/067decd511fe405e606217d7fa20e379/notices {"items":[{"id":"06805c7227ee30ec2697cc2d1d909060","trap":"067decd511fe405e606217d7fa20e379","by":"m0668a13e09927050b1a00ec8d2fb1537","served_on":"2027-12-28","answer_by":"2028-01-27","status":"open","note":""}],"next":null}
/traps/067decd5121998007db55b929dc146cb/notices {"items":[{"id":"06805c72280d7057b2a3edad4fda434a","trap":"067decd5121998007db55b929dc146cb","by":"m0668a13e09927050b1a00ec8d2fb1537","served_on":"2027-12-28","answer_by":"2028-01-27","status":"answered","note":""}],"next":null}
/traps/067decd51238d802035b0145d585635f/notices {"items":[{"id":"067decd51277587f111f674fddb23ffc","trap":"067decd51238d802035b0145d585635f","by":"m0668a13e09927050b1a00ec8d2fb1537","served_on":"2027-11-27","answer_by":"2027-12-27","status":"missed","note":"Never cleaned."}],"next":null}
/traps/0668a13e0bdc602b49e70c356dbdc729/notices {"items":[{"id":"067decd51258189f92eba9de11339f6f","trap":"0668a13e0bdc602b49e70c356dbdc729","by":"m0668a13e09927050b1a00ec8d2fb1537","served_on":"2027-11-27","answer_by":"2027-12-27","status":"missed","note":""}],"next":null}
/schedule {"items":[{"trap":"067decd511fe405e606217d7fa20e379","name":"Diner","interval_days":30,"exception":null,"last_cleaned":null,"due_on":null,"state":"never_cleaned","days_overdue":0,"awaiting_receipt":false,"notice":"open"},{"trap":"067decd51238d802035b0145d585635f","name":"Diner","interval_days":30,"exception":null,"last_cleaned":null,"due_on":null,"state":"never_cleaned","days_overdue":0,"awaiting_receipt":false,"notice":"missed"},{"trap":"0668a13e0bdc602b49e70c356dbdc729","name":"Diner","interval_days":30,"exception":"revoked","last_cleaned":"2027-08-28","due_on":"2027-09-27","state":"overdue","days_overdue":92,"awaiting_receipt":false,"notice":"missed"},{"trap":"067decd5121998007db55b929dc146cb","name":"Diner","interval_days":30,"exception":null,"last_cleaned":"2027-12-28","due_on":"2028-01-27","state":"current","days_overdue":0,"awaiting_receipt":false,"notice":"answered"}],"next":null}
/traps/0668a13e0bdc602b49e70c356dbdc729/history {"items":[{"at":"2027-03-01T09:00:00.448Z","by":"m0668a13e0934b0867f9494acc6cb351a","request":"0668a13e0eda000f81916e564c078026","step":"requested","days":90,"blockages":[],"note":""},{"at":"2027-03-01T09:00:00.456Z","by":"m0668a13e09927050b1a00ec8d2fb1537","request":"0668a13e0eda000f81916e564c078026","step":"recommended","days":90,"blockages":[],"note":""},{"at":"2027-03-01T09:00:00.464Z","by":"m0668a13e0b8288c17fc3dcbe82601464","request":"0668a13e0eda000f81916e564c078026","step":"granted","days":90,"blockages":[],"note":""},{"at":"2027-08-28T09:00:00.688Z","by":"m0668a13e0b24c8ab2b4c32a5801a10fe","request":"0668a13e0eda000f81916e564c078026","step":"confirmed","blockages":[],"note":""}],"next":null}
