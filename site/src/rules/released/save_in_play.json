{"course":"waypoints","trips":{"waypoints":{"seed":1,"days":[{"west":"WASP","east":"WIN"},{"west":"ANY","east":"ATOP"}],"was_helped":true,"landed_before_help":false,"best":0,"hinted_days":[{"west":"WASP","east":"WIN"},{"west":"ANY","east":"ATOP"},{"west":"SNOWY","east":"SPAT"},{"west":"IS","east":"IOTA"},{"west":"NAP","east":"NOISY"},{"west":"OATS","east":"ON"},{"west":"TWINS","east":"TYPO"},{"west":"POINTS","east":"PAW"},{"west":"YIP","east":"YAWNS"},{"west":"SNOWY","east":"SPAT"}],"plans":[[4,{"west":"ON","east":"OATS"}]]}},"notebooks":{"waypoints":[{"west":"WASP","east":"WIN"},{"west":"ANY","east":"ATOP"},{"west":"ON","east":"OATS"}]},"hinted_ways":{"waypoints":[[{"west":"WASP","east":"WIN"},{"west":"ANY","east":"ATOP"},{"west":"SNOWY","east":"SPAT"},{"west":"IS","east":"IOTA"},{"west":"NAP","east":"NOISY"},{"west":"OATS","east":"ON"},{"west":"TWINS","east":"TYPO"},{"west":"POINTS","east":"PAW"},{"west":"YIP","east":"YAWNS"},{"west":"SNOWY","east":"SPAT"}]]}}
