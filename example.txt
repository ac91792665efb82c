# A small shop
pins: 5

key Master: 35243
key Office: 55443
key Store: 37263
key Cleaner: 55263

lock Office: Master, Office
lock Store room: Master, Store
lock Front door: Master, Office, Store
lock Closet: Master, Cleaner
