race {"rival":"pym","turns":[{"move":{"runner":"kettle","order":{"stride":3}},"slot":19},{"move":{"runner":"cinder","order":{"stride":3}},"slot":19},{"move":{"runner":"piston","order":{"stride":3}},"slot":0},{"move":{"runner":"cinder","order":{"stride":4}},"slot":19},{"move":{"runner":"kettle","order":{"stride":4}},"slot":19},{"move":{"runner":"cinder","order":{"stride":4}},"slot":0}],"id":"5862fc43-c5a2-49e0-99bc-8c1e6087254d"}
practice {"from_turn":9,"race":{"rival":"jack","turns":[{"move":{"runner":"kettle","order":{"stride":3}},"slot":19},{"move":{"runner":"cinder","order":{"stride":4}},"slot":0},{"move":{"runner":"kettle","order":{"stride":3}},"slot":19},{"move":{"runner":"rivet","order":{"stride":4}},"slot":19},{"move":{"runner":"kettle","order":{"stride":4}},"slot":19},{"move":{"runner":"cinder","order":{"stride":4}},"slot":19},{"move":{"runner":"piston","order":{"stride":4}},"slot":19},{"move":{"runner":"rivet","order":{"stride":4}},"slot":19}],"id":""}}
unentered {"entries":[]}
form-book/0.79b18059-1343-4d31-bdfd-f1478111abea.02192300021933190319231913193319031923001200240012192319111923191219 {"id":"79b18059-1343-4d31-bdfd-f1478111abea","rival":"jack","turns":[{"move":{"runner":"kettle","order":{"stride":3}},"slot":19},{"move":{"runner":"cinder","order":{"stride":4}},"slot":0},{"move":{"runner":"kettle","order":{"stride":3}},"slot":19},{"move":{"runner":"rivet","order":{"stride":4}},"slot":19},{"move":{"runner":"kettle","order":{"stride":4}},"slot":19},{"move":{"runner":"cinder","order":{"stride":4}},"slot":19},{"move":{"runner":"piston","order":{"stride":4}},"slot":19},{"move":{"runner":"rivet","order":{"stride":4}},"slot":19},{"move":{"runner":"kettle","order":{"stride":4}},"slot":19},{"move":{"runner":"cinder","order":{"stride":4}},"slot":0},{"move":{"runner":"piston","order":{"stride":3}},"slot":0},{"move":{"runner":"cinder","order":"vent"},"slot":19},{"move":{"runner":"piston","order":{"stride":3}},"slot":19},{"move":{"runner":"cinder","order":{"stride":4}},"slot":19},{"move":{"runner":"piston","order":{"stride":2}},"slot":19},{"move":{"runner":"cinder","order":{"stride":4}},"slot":19},{"move":{"runner":"piston","order":{"stride":3}},"slot":19}],"ended":"2027-01-09T08:38:23.084Z","volume":0,"findings":{"tally":{"wins":1,"losses":0,"judgment":53,"luck":108,"margin":170,"turns":9,"cost":49,"hiccups":1,"red_slots":81},"seal":383978628}}
form-book/0.7e15d0b5-f709-43ca-b7dc-e74f9c9981e3.111923000300311901193400 {"id":"7e15d0b5-f709-43ca-b7dc-e74f9c9981e3","rival":"pym","turns":[{"move":{"runner":"piston","order":{"stride":2}},"slot":19},{"move":{"runner":"cinder","order":{"stride":4}},"slot":0},{"move":{"runner":"kettle","order":{"stride":4}},"slot":0},{"move":{"runner":"rivet","order":{"stride":2}},"slot":19},{"move":{"runner":"kettle","order":{"stride":2}},"slot":19},{"move":{"runner":"rivet","order":"vent"},"slot":19}],"ended":"2027-01-09T08:38:23.476Z","volume":0,"findings":{"tally":{"wins":0,"losses":1,"judgment":-7,"luck":26,"margin":50,"turns":3,"cost":24,"hiccups":1,"red_slots":11},"seal":2637119245}}
form-book/0.d8d4e6e9-3168-4b30-8ccb-d6ad79aa0725.02192219120023190319230002002400120021191219331903003319011933191219221901193019 {"id":"d8d4e6e9-3168-4b30-8ccb-d6ad79aa0725","rival":"pym","turns":[{"move":{"runner":"kettle","order":{"stride":3}},"slot":19},{"move":{"runner":"cinder","order":{"stride":3}},"slot":19},{"move":{"runner":"piston","order":{"stride":3}},"slot":0},{"move":{"runner":"cinder","order":{"stride":4}},"slot":19},{"move":{"runner":"kettle","order":{"stride":4}},"slot":19},{"move":{"runner":"cinder","order":{"stride":4}},"slot":0},{"move":{"runner":"kettle","order":{"stride":3}},"slot":0},{"move":{"runner":"cinder","order":"vent"},"slot":19},{"move":{"runner":"piston","order":{"stride":3}},"slot":0},{"move":{"runner":"cinder","order":{"stride":2}},"slot":19},{"move":{"runner":"piston","order":{"stride":3}},"slot":19},{"move":{"runner":"rivet","order":{"stride":4}},"slot":19},{"move":{"runner":"kettle","order":{"stride":4}},"slot":0},{"move":{"runner":"rivet","order":{"stride":4}},"slot":19},{"move":{"runner":"kettle","order":{"stride":2}},"slot":19},{"move":{"runner":"rivet","order":{"stride":4}},"slot":19},{"move":{"runner":"piston","order":{"stride":3}},"slot":19},{"move":{"runner":"cinder","order":{"stride":3}},"slot":19},{"move":{"runner":"kettle","order":{"stride":2}},"slot":19},{"move":{"runner":"rivet","order":{"stride":1}},"slot":19}],"ended":"2027-01-09T08:38:23.269Z","volume":0,"findings":{"tally":{"wins":0,"losses":1,"judgment":-60,"luck":-114,"margin":-180,"turns":10,"cost":67,"hiccups":4,"red_slots":88},"seal":4254592125}}
