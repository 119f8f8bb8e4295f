stet 55 sha384:26ddffcae810c9e652173bd82c143449b901fbec22662ef3d37be99e9c436ea6b13803723d2f2c6d0cbd96cded67af8a

// The curtain's code may import nothing from outside its folder, so all it knows is what it saw.
folder src/curtain trusted

// The engraver may import only from the curtain, so it can't draw what the curtain didn't see.
folder src/engraver trusted

// All that this program may access.
limits src/main.stet
  may edit $--out, $--plates
  only src/main may use ports
