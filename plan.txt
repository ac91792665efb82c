pins: 5
key Master: 35243
key Store: 37263
key Lost: 55443
key Office: 5????
lock Office: Master, Office
lock Store room: Master, Store
lock Front door: Master, Office, Store
